// Why the search's answer is right. None of this runs.
part of foresight

// Some choice among the options gets from that world to the end of the week.
spec fn has_way_through(options: [Pair<List<Deed>>], at: Instant, now: World) -> Bool {
  decreases hours_per_week - at

  if at == hours_per_week { return true }
  hour = options.get(at) else return false
  any forward in hour.forward, backward in hour.backward {
    now.after(Pair { forward, backward }) is some(next) and has_way_through(options, at + 1, next)
  }
}

spec fn are_options_for(options: [Pair<List<Deed>>], week: History) -> Bool {
  options.size == hours_per_week and every time: Time { are_options_at(options[time], week, time) }
}

spec fn are_options_at(options: Pair<List<Deed>>, week: History, time: Time) -> Bool {
  every who: Traveler {
    if week.deed(time, who) is some(deed) { options.of(who) == [deed] }
  }
}

// ## A way through the options finishes the week

// `past` is the week, filled in as far as the way has come.
proof fn a_way_through_saves(
  week: History,
  options: [Pair<List<Deed>>],
  at: Instant,
  now: World,
  past: History,
) {
  require are_options_for(options, week), past.preserves(week), now.is_reached_by(past, at)
  decreases hours_per_week - at
  claim if has_way_through(options, at, now) { is_savable(week) }

  if at == hours_per_week {
    prove past.finishes(week)
    return
  }

  prove every forward in options[at].forward, backward in options[at].backward {
    if now.after(Pair { forward, backward }) is some(next)
        and has_way_through(options, at + 1, next) {
      is_savable(week)
    }
  } by {
    deeds = Pair { forward, backward }
    world.keeps_step(now, past, at, deeds)
    prove are_options_at(options[at], week, at)
    if now.after(deeds) is some(then) {
      a_way_through_saves(week, options, at + 1, then, past.with_hour(at, deeds))
    }
  }
}
