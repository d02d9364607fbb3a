// Decides whether recorded events can still happen, while some of the week is unwritten.
import ./calendar { Instant, Pair, Time, Traveler, hours_per_week }
import ./history { Event, History }
import ./keepsakes { Keepsake, Standing, Verb }

const all_standings: [Standing; 5] = [
  :hidden,
  :broken(:forward),
  :broken(:backward),
  :whole(:forward),
  :whole(:backward),
]

const any_verb: [Verb?; 6] = [none, :find, :mend, :use, :give, :receive]

// Returns the earliest recorded event that can't happen. Of two in one hour, it's the one that was
// written first.
pub fn find(week: History) -> Event? {
  // **No false paradox.**
  claim if result is some(event) { is_impossible(week, event) }

  // **No missed paradox.**
  claim if result is none and week.is_complete() { week.is_consistent() }

  for time in 0..hours_per_week {
    first = calendar.leader(time)
    if impossible_event(week, time, first) is some(event) { return event }
    if impossible_event(week, time, first.partner()) is some(event) { return event }
  }

  none
}

// The event is recorded, and however the unwritten hours are filled, it could only happen by
// undoing something that was done to its keepsake earlier.
pub spec fn is_impossible(week: History, event: Event) -> Bool {
  :handle(_, keepsake) = event.deed else return false
  week.deed(event.time, event.who) == event.deed and every later: History {
    if later.preserves(week) and later.is_sound(keepsake, event.time) { not later.happens(event) }
  }
}

// The harm that must never happen: a pair loses a week that they could still have made consistent.
pub proof fn a_savable_week_is_never_lost(week: History, finished: History) {
  require finished.preserves(week), finished.is_consistent()
  claim find(week) is none
}

spec fn is_kept(week: History, time: Time, who: Traveler) -> Bool {
  if week.deed(time, who) is some(deed) { week.happens(Event { time, who, deed }) } else { true }
}

// Returns what a traveler has recorded for an hour, if it can't happen.
pub fn impossible_event(week: History, time: Time, who: Traveler) -> Event? {
  claim if result is some(event) { is_impossible(week, event) }
  claim if result is none and week.is_complete() { is_kept(week, time, who) }
  claim if week.deed(time, who) == :wait { result is none }

  deed = try week.deed(time, who)
  :handle(_, keepsake) = deed else return none
  outcomes = successors(week, keepsake, time, possible_standings(week, keepsake, time))
  if outcomes.is_empty() { Event { time, who, deed } } else { none }
}

// Every standing that the keepsake could have at that instant.
fn possible_standings(week: History, keepsake: Keepsake, at: Instant) -> List<Standing> {
  claim covers(result, week, keepsake, at)

  var possible: List<Standing> = [:hidden]
  for time in 0..at { possible = successors(week, keepsake, time, possible) }

  possible
}

// The list misses nothing, and has nothing extra once the week is complete.
spec fn covers(possible: [Standing], week: History, keepsake: Keepsake, at: Instant) -> Bool {
  misses_nothing = every later: History {
    if later.preserves(week) and later.is_sound(keepsake, at) {
      possible.has(later.replay(keepsake, at))
    }
  }

  is_exact = every standing in possible { standing == week.replay(keepsake, at) }
  misses_nothing and (is_exact or not week.is_complete())
}

// Every standing that an hour could lead to from one of these.
fn successors(
  week: History,
  keepsake: Keepsake,
  time: Time,
  possible: [Standing],
) -> List<Standing> {
  claim every later: History, before: Standing {
    if later.preserves(week)
        and possible.has(before)
        and keepsake.outcome(before, later.handling(time, keepsake)) is some(after) {
      result.has(after)
    }
  }

  claim if week.is_complete() {
    every after in result {
      any before in possible {
        keepsake.outcome(before, week.handling(time, keepsake)) == after
      }
    }
  }

  all_standings.filter(
    after => possible.any(before => may_become(week, keepsake, time, before, after))
  )
}

// Tries each way of handling the keepsake in that hour that agrees with what's recorded.
fn may_become(
  week: History,
  keepsake: Keepsake,
  time: Time,
  before: Standing,
  after: Standing,
) -> Bool {
  claim every later: History {
    if later.preserves(week) and keepsake.outcome(before, later.handling(time, keepsake)) == after {
      result
    }
  }

  claim if result and week.is_complete() {
    keepsake.outcome(before, week.handling(time, keepsake)) == after
  }

  any_verb.any(forward => {
    may_do(week, keepsake, time, :forward, forward) and any_verb.any(backward => {
      may_do(week, keepsake, time, :backward, backward)
        and keepsake.outcome(before, Pair { forward, backward }) == after
    })
  })
}

fn may_do(week: History, keepsake: Keepsake, time: Time, who: Traveler, verb: Verb?) -> Bool {
  week.deed(time, who) is none or week.verb(time, who, keepsake) == verb
}
