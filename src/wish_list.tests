import ./calendar { Traveler }
import ./drawn
import ./narration
import ./samples { look, room_after, view_of }

test "wishes aren't called secret once the final story has told them" {
  expect tell(view_of(room_after(7, []), :forward)).starts_with("Your wishes:\n")
}

test "a player is reminded of a wish on its day" {
  view = view_of(room_after(0, []), :backward)
  expect due_on(view, :sunday) == "Today's the day: you wish to use the flute on Sunday.\n"
  expect due_on(view, :friday) == ""
}

test "wishes are called secret exactly while the partner's screen leaves them out" (
  seed: u64,
  reader: Traveler,
) {
  set_time_limit(120s)
  steps = drawn.accepted(drawn.game(seed, drawn.wayward))
  for room in [steps[0].before] + steps.map(step => step.after) {
    view = view_of(room, reader)
    told = narration.opening(view) + tell(view)
    is_out = look(room, reader.partner()).contains("{view.names.of(reader)} wished to")
    expect told.contains("can't see") == not is_out
  }
}
