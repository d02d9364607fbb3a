// The list of what a player still has to do, for their own story to hold.
part proofs/tasks

import ./calendar { Time, Traveler }
import ./history { History }
import ./keepsakes { Keepsake, Verb }
import ./rooms { View }
import ./wording

// Something that a traveler's deed takes for granted, and that their earlier deeds don't yet
// explain.
data Task { kind: TaskKind, keepsake: Keepsake, deadline: Time }

type TaskKind = get | get_mended | mend | use | part_with

fn Task.line(self, partner: Str) -> Text {
  thing = "the {@keepsake.name}"
  deed: Text = match @kind {
    :get => "find or receive {thing}"
    :get_mended => "receive {thing} from {partner}, mended,"
    :mend => "mend {thing}"
    :use => "use {thing}"
    :part_with => "give away {thing}"
  }

  "  {deed} before {wording.when(@deadline)}\n"
}

fn open_tasks(week: History, who: Traveler) -> List<Task> {
  // **No needless task.**
  claim if week.is_lived_in_order(who) {
    every task in result { is_unavoidable(task, week, who) }
  }

  var listed = List<Task>()
  for deadline in 0..calendar.hours_per_week {
    some(:handle(verb, keepsake)) = week.deed(deadline, who) else continue
    spec earlier = listed
    is_carried = week.carries(who, keepsake, deadline)
    is_mender = keepsake.mender == who
    if is_carried and verb is :find | :receive {
      listed.push(Task { kind: :part_with, keepsake, deadline })
    }

    if not is_carried and verb.needs_it_in_hand() {
      kind: TaskKind = if verb is :use and not is_mender { :get_mended } else { :get }
      listed.push(Task { kind, keepsake, deadline })
    }

    if verb is :use
        and is_mender
        and last_of([:mend, :use], week, who, keepsake, deadline) != :mend {
      listed.push(Task { kind: :mend, keepsake, deadline })
    }

    // If it changed hands between two mends, the partner may be the one who used it.
    if verb is :mend and last_of(Verb.all, week, who, keepsake, deadline) == :mend {
      listed.push(Task { kind: :use, keepsake, deadline })
    }

    prove every task in listed[earlier.size..], finished: History {
      if finished.finishes(week) and week.is_lived_in_order(who) {
        is_done(task.kind, keepsake, deadline, week, finished, who)
      }
    } by {
      a_deed_has_its_causes(week, finished, who, verb, keepsake, deadline)
    }
  }

  listed
}

// Which of those verbs a traveler last did to a keepsake, before that hour of the calendar.
fn last_of(verbs: [Verb], week: History, who: Traveler, keepsake: Keepsake, now: Time) -> Verb? {
  decreases now
  claim every verb in verbs {
    (result == verb) == any time in 0..now {
      week.verb(time, who, keepsake) == verb and every later in time + 1..now {
        not (week.verb(later, who, keepsake) is some(other) and verbs.has(other))
      }
    }
  }

  if now == 0 { return none }
  if week.verb(now - 1, who, keepsake) is some(verb) and verbs.has(verb) { return verb }
  last_of(verbs, week, who, keepsake, now - 1)
}

pub fn tell(view: View) -> Text {
  listed = open_tasks(view.game.week, view.who)
  if listed.is_empty() { return "" }

  lines = listed.map(task => task.line(view.partner_name()))
  "For your own story to hold, you still have to:\n{lines.join("")}"
}
