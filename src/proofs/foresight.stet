// Why the search's answer is right. None of this runs.
part of foresight

// Some choice among the options gets from that world to the end of the week.
spec fn has_way_through(options: [Pair<List<Deed>>], at: Instant, now: World) -> Bool {
  decreases hours_per_week - at

  if at == hours_per_week { return true }
  hour = options.get(at) else return false
  any forward in hour.forward, backward in hour.backward {
    now.after(Pair { forward, backward }) is some(next) and has_way_through(options, at + 1, next)
  }
}

spec fn leads_on(options: [Pair<List<Deed>>], time: Time, now: World, deeds: Pair<Deed>) -> Bool {
  now.after(deeds) is some(next) and has_way_through(options, time + 1, next)
}

// Worlds at earlier hours may still be in the middle of their search.
spec fn are_dead_ends(
  tried: Set<(Time, World)>,
  options: [Pair<List<Deed>>],
  from: Instant,
) -> Bool {
  every entry in tried {
    entry.0 < from or not has_way_through(options, entry.0, entry.1)
  }
}

// Whatever has been tried since is a dead end, apart from the world that's being searched from.
spec fn adds_only_dead_ends(
  tried: Set<(Time, World)>,
  earlier: Set<(Time, World)>,
  options: [Pair<List<Deed>>],
  current: (Time, World),
) -> Bool {
  every entry in tried {
    entry == current or earlier.has(entry) or not has_way_through(options, entry.0, entry.1)
  }
}

spec fn are_options_for(options: [Pair<List<Deed>>], week: History) -> Bool {
  options.size == hours_per_week and every time: Time { are_options_at(options[time], week, time) }
}

spec fn are_options_at(options: Pair<List<Deed>>, week: History, time: Time) -> Bool {
  every who: Traveler {
    if week.deed(time, who) is some(deed) {
      options.of(who) == [deed]
    } else {
      options.of(who).has(:wait) and every verb: Verb, keepsake: Keepsake {
        if is_useful(week, time, verb, keepsake) { options.of(who).has(:handle(verb, keepsake)) }
      }
    }
  }
}

// That deed is recorded for that hour or a later one.
spec fn is_ahead(week: History, from: Instant, verb: Verb, keepsake: Keepsake) -> Bool {
  any time in from..hours_per_week, who: Traveler {
    week.deed(time, who) == :handle(verb, keepsake)
  }
}

spec fn is_wanted(week: History, from: Instant, keepsake: Keepsake) -> Bool {
  is_ahead(week, from, :mend, keepsake)
    or is_ahead(week, from, :use, keepsake)
    or is_ahead(week, from, :give, keepsake)
    or is_ahead(week, from, :receive, keepsake)
}

spec fn is_useful(week: History, time: Time, verb: Verb, keepsake: Keepsake) -> Bool {
  match verb {
    :mend => is_ahead(week, time, :use, keepsake)
    :use => is_ahead(week, time, :mend, keepsake)
    :find | :give | :receive => is_wanted(week, time, keepsake)
  }
}

// ## A way through the options finishes the week

// `past` is the week, filled in as far as the way has come.
proof fn a_way_through_saves(
  week: History,
  options: [Pair<List<Deed>>],
  at: Instant,
  now: World,
  past: History,
) {
  require are_options_for(options, week), past.preserves(week), now.is_reached_by(past, at)
  decreases hours_per_week - at
  claim if has_way_through(options, at, now) { is_savable(week) }

  if at == hours_per_week {
    prove past.finishes(week)
    return
  }

  prove every forward in options[at].forward, backward in options[at].backward {
    if now.after(Pair { forward, backward }) is some(next)
        and has_way_through(options, at + 1, next) {
      is_savable(week)
    }
  } by {
    deeds = Pair { forward, backward }
    world.keeps_step(now, past, at, deeds)
    prove are_options_at(options[at], week, at)
    if now.after(deeds) is some(then) {
      a_way_through_saves(week, options, at + 1, then, past.with_hour(at, deeds))
    }
  }
}

// ## If the week can be finished, there's a way through the options
//
// Follow the finished week, but wait in place of each unrecorded deed that's of no use, or is no
// longer needed. A keepsake may then stand differently, but never in a way that a later recorded
// event could notice.

spec fn is_as_good(
  week: History,
  at: Instant,
  keepsake: Keepsake,
  mine: Standing,
  theirs: Standing,
) -> Bool {
  (theirs != :hidden or mine == :hidden)
    and (mine.holder() == theirs.holder() or not is_wanted(week, at, keepsake))
    and not (mine is :whole(_) and theirs is :broken(_) and is_ahead(week, at, :mend, keepsake))
    and not (mine is :broken(_) and theirs is :whole(_) and is_ahead(week, at, :use, keepsake))
}

spec fn keeps_up(week: History, at: Instant, now: World, finished: History) -> Bool {
  every keepsake: Keepsake {
    is_as_good(week, at, keepsake, now.standing(keepsake), finished.replay(keepsake, at))
  }
}

spec fn thrifty_deed(
  week: History,
  time: Time,
  who: Traveler,
  now: World,
  finished: History,
) -> Deed {
  if week.deed(time, who) is some(recorded) { return recorded }
  some(:handle(verb, keepsake)) = finished.deed(time, who) else return :wait
  is_needless = (verb is :mend and now.standing(keepsake) is :whole(_))
    or (verb is :use and now.standing(keepsake) is :broken(_))
  if is_useful(week, time, verb, keepsake) and not is_needless {
    :handle(verb, keepsake)
  } else {
    :wait
  }
}

spec fn thrifty_deeds(week: History, time: Time, now: World, finished: History) -> Pair<Deed> {
  Pair {
    forward: thrifty_deed(week, time, :forward, now, finished),
    backward: thrifty_deed(week, time, :backward, now, finished),
  }
}

proof fn thrift_loses_nothing(
  week: History,
  time: Time,
  now: World,
  finished: History,
  keepsake: Keepsake,
) {
  require finished.finishes(week)
  require is_as_good(week, time, keepsake, now.standing(keepsake), finished.replay(keepsake, time))
  claim now.outcome(keepsake, thrifty_deeds(week, time, now, finished)) is some(after)
    and is_as_good(week, time + 1, keepsake, after, finished.replay(keepsake, time + 1))

  prove keepsake.outcome(finished.replay(keepsake, time), finished.handling(time, keepsake))
    == finished.replay(keepsake, time + 1)
  prove every verb: Verb {
    is_ahead(week, time, verb, keepsake)
      == (is_ahead(week, time + 1, verb, keepsake)
        or week.deed(time, :forward) == :handle(verb, keepsake)
        or week.deed(time, :backward) == :handle(verb, keepsake))
  }

  prove every who: Traveler {
    week.deed(time, who) is none or week.deed(time, who) == finished.deed(time, who)
  }
}

proof fn a_savable_week_has_a_way(
  week: History,
  options: [Pair<List<Deed>>],
  at: Instant,
  now: World,
  finished: History,
) {
  require are_options_for(options, week), finished.finishes(week), keeps_up(week, at, now, finished)
  decreases hours_per_week - at
  claim has_way_through(options, at, now)

  if at == hours_per_week { return }
  deeds = thrifty_deeds(week, at, now, finished)
  prove every keepsake: Keepsake {
    now.outcome(keepsake, deeds) is some(after)
      and is_as_good(week, at + 1, keepsake, after, finished.replay(keepsake, at + 1))
  } by {
    thrift_loses_nothing(week, at, now, finished, keepsake)
  }

  prove options[at].forward.has(deeds.forward) and options[at].backward.has(deeds.backward)
  if now.after(deeds) is some(next) {
    a_savable_week_has_a_way(week, options, at + 1, next, finished)
  }
}
