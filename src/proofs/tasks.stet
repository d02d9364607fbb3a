// Proves that the list asks only for what has to be done.
part of task_list

// However the week is finished without a paradox, the traveler does that task before its deadline,
// in an hour that they have yet to record.
spec fn is_unavoidable(task: Task, week: History, who: Traveler) -> Bool {
  every finished: History {
    if finished.finishes(week) {
      is_done(task.kind, task.keepsake, task.deadline, week, finished, who)
    }
  }
}

spec fn is_done(
  kind: TaskKind,
  keepsake: Keepsake,
  deadline: Time,
  week: History,
  finished: History,
  who: Traveler,
) -> Bool {
  any time in 0..deadline {
    week.deed(time, who) is none and match (kind, finished.verb(time, who, keepsake)) {
      (:get, some(:find | :receive)) => true
      (:get_mended, some(:receive)) => finished.replay(keepsake, time) == :whole(who.partner())
      (:mend, some(:mend)) | (:use, some(:use)) | (:part_with, some(:give)) => true
      else => false
    }
  }
}

// What a recorded deed takes for granted. Each claim is one kind of task.
proof fn a_deed_has_its_causes(
  week: History,
  finished: History,
  who: Traveler,
  verb: Verb,
  keepsake: Keepsake,
  now: Time,
) {
  require finished.finishes(week), week.deed(now, who) == :handle(verb, keepsake)

  spec is_carried = week.says_carried(who, keepsake, now)

  claim if is_carried and verb is :find | :receive {
    is_done(:part_with, keepsake, now, week, finished, who)
  } by {
    it_changed_hands(week, finished, who, keepsake, now)
  }

  claim if not is_carried and verb.needs_it_in_hand() {
    is_done(:get, keepsake, now, week, finished, who)
  } by {
    it_changed_hands(week, finished, who, keepsake, now)
  }

  claim if not is_carried and verb is :use and keepsake.mender != who {
    is_done(:get_mended, keepsake, now, week, finished, who)
  } by {
    it_came_mended(week, finished, who, keepsake, now)
  }

  claim if verb is :use
      and keepsake.mender == who
      and last_of([:mend, :use], week, who, keepsake, now) != :mend {
    is_done(:mend, keepsake, now, week, finished, who)
  } by {
    it_was_mended(finished, keepsake, now)
    prove finished.replay(keepsake, now) == :whole(who)
    prove every mended in 0..now {
      if finished.verb(mended, who, keepsake) == :mend and every later in mended + 1..now {
        finished.verb(later, who, keepsake) is not some(:mend | :use)
      } {
        week.deed(mended, who) is none
      }
    } by {
      prove every later in mended + 1..now {
        week.verb(later, who, keepsake) is not some(:mend | :use)
      }

      prove week.verb(mended, who, keepsake) != :mend
    }
  }

  claim if verb is :mend
      and week.is_lived_in_order(who)
      and last_of(Verb.all, week, who, keepsake, now) == :mend {
    is_done(:use, keepsake, now, week, finished, who)
  } by {
    prove every mended in 0..now {
      if week.verb(mended, who, keepsake) == :mend
          and every time in mended + 1..now { week.verb(time, who, keepsake) is none } {
        is_done(:use, keepsake, now, week, finished, who)
      }
    } by {
      only_its_mender_wore_it_out(week, finished, who, keepsake, mended, now)
    }
  }
}

// A keepsake that isn't where a traveler's own deeds leave it has been moved in an unwritten hour.
proof fn it_changed_hands(
  week: History,
  finished: History,
  who: Traveler,
  keepsake: Keepsake,
  now: Time,
) {
  require finished.finishes(week)
  claim if week.says_carried(who, keepsake, now) {
    finished.replay(keepsake, now).holder() == who
      or is_done(:part_with, keepsake, now, week, finished, who)
  } else {
    finished.replay(keepsake, now).holder() != who
      or is_done(:get, keepsake, now, week, finished, who)
  }

  if now > 0 { it_changed_hands(week, finished, who, keepsake, now - 1) }
}

// A traveler who can't mend a keepsake has it whole only by receiving it so.
proof fn it_came_mended(
  week: History,
  finished: History,
  who: Traveler,
  keepsake: Keepsake,
  now: Time,
) {
  require finished.finishes(week), keepsake.mender != who
  require not week.says_carried(who, keepsake, now), finished.replay(keepsake, now) == :whole(who)
  claim is_done(:get_mended, keepsake, now, week, finished, who)

  if now > 0 and finished.replay(keepsake, now - 1) == :whole(who) {
    prove week.verb(now - 1, who, keepsake) is none
    it_came_mended(week, finished, who, keepsake, now - 1)
  }
}

// A whole keepsake has been mended since its mender last used it.
proof fn it_was_mended(week: History, keepsake: Keepsake, now: Time) {
  require week.is_consistent()
  claim if week.replay(keepsake, now) is :whole(_) {
    any time in 0..now {
      week.verb(time, keepsake.mender, keepsake) == :mend and every later in time + 1..now {
        week.verb(later, keepsake.mender, keepsake) is not some(:mend | :use)
      }
    }
  }

  if now > 0 { it_was_mended(week, keepsake, now - 1) }
}

// Between two of a traveler's deeds, at most the rest of one day is unwritten. That's too short to
// lend a mended keepsake to the partner, have them use it, and get it back.
proof fn only_its_mender_wore_it_out(
  week: History,
  finished: History,
  who: Traveler,
  keepsake: Keepsake,
  mended: Time,
  now: Time,
) {
  require finished.finishes(week), week.verb(mended, who, keepsake) == :mend, mended < now
  require every time in mended + 1..now {
    week.verb(time, who, keepsake) is none
      and (week.deed(time, who) is not none or time <= mended + 2)
  }

  claim is_done(:use, keepsake, now, week, finished, who) or match finished.replay(keepsake, now) {
    :hidden => false
    :whole(holder) => holder == who or now > mended + 1
    :broken(holder) => holder != who and now > mended + 2
  }

  if now > mended + 1 {
    only_its_mender_wore_it_out(week, finished, who, keepsake, mended, now - 1)
  }
}
