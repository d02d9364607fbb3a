// Helpers for writing out weeks in tests.
import ./calendar { Day, Hour, Traveler }
import ./history { Event, History }
import ./keepsakes { Deed, Keepsake, Verb }

// Reads a deed such as "find flute" or "wait".
pub fn deed(text: Str) -> Deed {
  match text.words().list() {
    ["wait"] => :wait
    [verb, keepsake] => :handle(
      Verb.from_name(verb) else panic("not a verb"),
      Keepsake.from_name(keepsake) else panic("not a keepsake"),
    )
    else => panic("not a deed")
  }
}

// Reads an event such as "monday morning forward: find flute".
pub fn event(text: Str) -> Event {
  (heading, rest) = text.cut(':')
  [day, hour, who] = heading.words().list() else panic("not an event")
  Event {
    time: calendar.time_of(
      Day.from_name(day) else panic("not a day"),
      Hour.from_name(hour) else panic("not an hour"),
    ),
    who: Traveler.from_name(who) else panic("not a traveler"),
    deed: deed(rest else panic("no deed")),
  }
}

pub fn history_of(events: [Str]) -> History {
  var week = History()
  for text in events { week.record(event(text)) }

  week
}
