import ./model
import ./samples { event, history_of, scribble }

fn paradox_in(events: [Str]) -> Event? { find(history_of(events)) }

test "an event isn't a paradox while there's time to bring it about" {
  expect paradox_in(["sunday morning backward: use flute"]) is none
  expect paradox_in(["monday evening forward: use flute"]) is none
  expect paradox_in(["tuesday morning forward: use locket"]) is none
}

test "an event is a paradox if too few hours come before it" {
  hasty = each(
    "monday morning forward: receive flute",
    "monday afternoon forward: use flute",
    "monday evening forward: use locket",
  )
  expect paradox_in([hasty]) == event(hasty)
}

test "a keepsake that's found twice names the later find, whichever was written first" {
  later = "sunday morning backward: find flute"
  expect paradox_in([later, "tuesday morning forward: find flute"]) == event(later)
}

test "a keepsake that's used twice needs an hour with its mender in between" {
  first = "saturday evening backward: use locket"
  second = "sunday afternoon backward: use locket"
  expect paradox_in([first, second]) is none
  expect paradox_in([first, second, "sunday morning backward: wait"]) == event(second)
}

test "a handover is a paradox unless the partner does the other half" {
  receipt = "friday evening backward: receive flute"
  expect paradox_in([receipt, "friday evening forward: give flute"]) is none
  wrong = each("wait", "give locket", "receive flute", "mend flute")
  expect paradox_in([receipt, "friday evening forward: {wrong}"]) == event(receipt)
}

test "a paradox is declared at the very hour where the model runs out of ways" {
  watched =
    each([Keepsake.flute, :locket], [Keepsake.harmonica, :camera], [Keepsake.fiddle, :spyglass])
  var paradoxes = 0
  for seed in 0..400 {
    week = scribble(seed, watched)
    dead_ends = watched.filter_map(keepsake => model.first_dead_end(week.events(), [keepsake]))
    expect find(week)?.time == dead_ends.min()
    if not dead_ends.is_empty() { paradoxes += 1 }
  }

  expect 80 < paradoxes < 320
}
