import ./samples { room_after, view_of }

test "wishes aren't called secret once the final story has told them" {
  expect tell(view_of(room_after(7, []), :forward)).starts_with("Your wishes:\n")
}

test "a player is reminded of a wish on its day" {
  view = view_of(room_after(0, []), :backward)
  expect due_on(view, :sunday) == "Today's the day: you wish to use the flute on Sunday.\n"
  expect due_on(view, :friday) == ""
}
