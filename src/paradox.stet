// Decides whether recorded events can still happen, while some of the week is unwritten.
import ./calendar { Instant, Pair, Time, Traveler, hours_per_week }
import ./history { Event, History }
import ./keepsakes { Deed, Handling, Keepsake, Standing, Verb }

const all_standings: [Standing; 5] = [
  :hidden,
  :broken(:forward),
  :broken(:backward),
  :whole(:forward),
  :whole(:backward),
]

const any_verb: [Verb?; 6] = [none, :find, :mend, :use, :give, :receive]

// Returns the earliest recorded event that can't happen. Of two in one hour, it's the one that was
// written first.
pub fn find(week: History) -> Event? {
  // **No false paradox.**
  claim if result is some(event) { is_impossible(week, event) }

  // **No missed paradox,** however much of the week is still unwritten.
  claim if result is none {
    every event: Event { not is_impossible(week, event) }
  }

  claim if result is none and week.is_complete() { week.is_consistent() }

  // **The first one is named.** So it never takes the blame for an earlier event that can't happen.
  claim every other: Event {
    if result is some(event) and is_impossible(week, other) {
      event.time < other.time
        or (event.time == other.time
          and (event.who == other.who or event.who == calendar.leader(event.time)))
    }
  }

  for time in 0..hours_per_week {
    first = calendar.leader(time)
    if impossible_event(week, time, first) is some(event) { return event }
    if impossible_event(week, time, first.partner()) is some(event) { return event }
  }

  none
}

// The event is recorded, and however the unwritten hours are filled, it could only happen by
// undoing something that was done to its keepsake earlier.
pub spec fn is_impossible(week: History, event: Event) -> Bool {
  :handle(_, keepsake) = event.deed else return false
  week.deed(event.time, event.who) == event.deed and every later: History {
    if later.preserves(week) and later.is_sound(keepsake, event.time) { not later.happens(event) }
  }
}

// The harm that must never happen: a pair loses a week that they could still have made consistent.
pub proof fn a_savable_week_is_never_lost(week: History, finished: History) {
  require finished.preserves(week), finished.is_consistent()
  claim find(week) is none
}

spec fn is_kept(week: History, time: Time, who: Traveler) -> Bool {
  if week.deed(time, who) is some(deed) { week.happens(Event { time, who, deed }) } else { true }
}

// Returns what a traveler has recorded for an hour, if it can't happen.
pub fn impossible_event(week: History, time: Time, who: Traveler) -> Event? {
  claim if result is some(event) {
    event.time == time and event.who == who and is_impossible(week, event)
  }

  claim if result is none and week.deed(time, who) is some(deed) {
    not is_impossible(week, Event { time, who, deed })
  }

  claim if result is none and week.is_complete() { is_kept(week, time, who) }
  claim if week.deed(time, who) == :wait { result is none }

  deed = try week.deed(time, who)
  :handle(_, keepsake) = deed else return none
  outcomes = successors(week, keepsake, time, possible_standings(week, keepsake, time))
  prove if not outcomes.is_empty() { could_be(week, keepsake, time + 1, outcomes[0]) }
  if outcomes.is_empty() { Event { time, who, deed } } else { none }
}

// Every standing that the keepsake could have at that instant.
fn possible_standings(week: History, keepsake: Keepsake, at: Instant) -> List<Standing> {
  claim covers(result, week, keepsake, at)
  claim every standing in result { could_be(week, keepsake, at, standing) }

  var possible: List<Standing> = [:hidden]
  for time in 0..at { possible = successors(week, keepsake, time, possible) }

  possible
}

// Some way of filling the unwritten hours leaves the keepsake so at that instant.
spec fn could_be(week: History, keepsake: Keepsake, at: Instant, standing: Standing) -> Bool {
  any later: History {
    later.preserves(week)
      and later.is_sound(keepsake, at)
      and later.replay(keepsake, at) == standing
  }
}

// The list misses nothing, and has nothing extra once the week is complete.
spec fn covers(possible: [Standing], week: History, keepsake: Keepsake, at: Instant) -> Bool {
  misses_nothing = every later: History {
    if later.preserves(week) and later.is_sound(keepsake, at) {
      possible.has(later.replay(keepsake, at))
    }
  }

  is_exact = every standing in possible { standing == week.replay(keepsake, at) }
  misses_nothing and (is_exact or not week.is_complete())
}

// Every standing that an hour could lead to from one of these.
fn successors(
  week: History,
  keepsake: Keepsake,
  time: Time,
  possible: [Standing],
) -> List<Standing> {
  claim every later: History, before: Standing {
    if later.preserves(week)
        and possible.has(before)
        and keepsake.outcome(before, later.handling(time, keepsake)) is some(after) {
      result.has(after)
    }
  }

  claim if week.is_complete() {
    every after in result {
      any before in possible {
        keepsake.outcome(before, week.handling(time, keepsake)) == after
      }
    }
  }

  claim if every before in possible { could_be(week, keepsake, time, before) } {
    every after in result { could_be(week, keepsake, time + 1, after) }
  }

  all_standings.filter(
    after => possible.any(before => may_become(week, keepsake, time, before, after))
  )
}

// Tries each way of handling the keepsake in that hour that agrees with what's recorded.
fn may_become(
  week: History,
  keepsake: Keepsake,
  time: Time,
  before: Standing,
  after: Standing,
) -> Bool {
  claim every later: History {
    if later.preserves(week) and keepsake.outcome(before, later.handling(time, keepsake)) == after {
      result
    }
  }

  claim if result and week.is_complete() {
    keepsake.outcome(before, week.handling(time, keepsake)) == after
  }

  claim if result and could_be(week, keepsake, time, before) {
    could_be(week, keepsake, time + 1, after)
  }

  prove every earlier: History, handling: Handling {
    if earlier.preserves(week)
        and earlier.is_sound(keepsake, time)
        and may_do(week, keepsake, time, :forward, handling.forward)
        and may_do(week, keepsake, time, :backward, handling.backward)
        and keepsake.outcome(earlier.replay(keepsake, time), handling) == after {
      could_be(week, keepsake, time + 1, after)
    }
  } by {
    one_more_hour(week, keepsake, time, earlier, handling, after)
  }

  any_verb.any(forward => {
    may_do(week, keepsake, time, :forward, forward) and any_verb.any(backward => {
      may_do(week, keepsake, time, :backward, backward)
        and keepsake.outcome(before, Pair { forward, backward }) == after
    })
  })
}

fn may_do(week: History, keepsake: Keepsake, time: Time, who: Traveler, verb: Verb?) -> Bool {
  week.deed(time, who) is none or week.verb(time, who, keepsake) == verb
}

// A week that's been imagined up to an hour can go on with any handling that the record allows.
proof fn one_more_hour(
  week: History,
  keepsake: Keepsake,
  time: Time,
  earlier: History,
  handling: Handling,
  after: Standing,
) {
  require earlier.preserves(week), earlier.is_sound(keepsake, time)
  require may_do(week, keepsake, time, :forward, handling.forward)
  require may_do(week, keepsake, time, :backward, handling.backward)
  require keepsake.outcome(earlier.replay(keepsake, time), handling) == after
  claim could_be(week, keepsake, time + 1, after)

  deeds = Pair {
    forward: week.deed(time, :forward) else deed_of(handling.forward, keepsake),
    backward: week.deed(time, :backward) else deed_of(handling.backward, keepsake),
  }

  later = earlier.with_hour(time, deeds)
  history.the_past_stands(earlier, time, deeds, keepsake)
  prove later.handling(time, keepsake) == handling
}

spec fn deed_of(verb: Verb?, keepsake: Keepsake) -> Deed {
  if verb is some(done) { :handle(done, keepsake) } else { :wait }
}
