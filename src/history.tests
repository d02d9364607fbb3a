import ./samples { history_of }

test "a keepsake follows the calendar, whatever order its history was written in" {
  week = history_of([
    "sunday evening backward: use flute",
    "monday morning forward: find flute",
    "saturday morning backward: receive flute",
    "tuesday morning forward: mend flute",
    "saturday morning forward: give flute",
  ])
  expect week.standing(:flute, 0) == :hidden
  expect week.standing(:flute, 3) == :broken(:forward)
  expect week.standing(:flute, 15) == :whole(:forward)
  expect week.standing(:flute, 16) == :whole(:backward)
  expect week.standing(:flute, 21) == :broken(:backward)
  expect week.standing(:locket, 21) == :hidden
  expect week.carries(:forward, :flute, 15) and not week.carries(:backward, :flute, 15)
  expect week.carries(:backward, :flute, 16) and not week.carries(:forward, :flute, 16)
}

test "a history isn't preserved if an event is changed or lost" {
  earlier = history_of(["sunday evening backward: wait"])
  expect history_of(["sunday evening backward: wait", "monday morning forward: wait"])
    .preserves(earlier)
  expect not history_of(["sunday evening backward: use flute"]).preserves(earlier)
  expect not History().preserves(earlier)
}
