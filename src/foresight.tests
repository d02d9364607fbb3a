import ./paradox
import ./model
import ./samples { flute_story, history_of, scribble }

expect can_be_finished(History())
expect can_be_finished(history_of(flute_story))
expect not can_be_finished(history_of(["monday afternoon forward: use flute"]))

test "two events that need the same hour can't both happen, though neither is a paradox" {
  receipts = ["monday afternoon forward: receive flute", "monday evening forward: receive locket"]
  expect can_be_finished(history_of(receipts[..1]))
  expect can_be_finished(history_of(receipts[1..]))
  expect not can_be_finished(history_of(receipts))
  expect paradox.find(history_of(receipts)) is none
}

test "a keepsake can go to its mender and back in the unwritten hours" {
  found = "monday morning forward: find locket"
  expect can_be_finished(history_of([found, "tuesday afternoon forward: use locket"]))
  expect not can_be_finished(history_of([found, "tuesday morning forward: use locket"]))
}

test "the search agrees with the model" {
  watched = [keepsakes.Keepsake.flute, :fiddle, :locket]
  var crowded = 0  // Weeks that can't be finished, but have no paradox yet.
  for seed in 0..400 {
    week = scribble(seed, watched)
    is_possible = model.first_dead_end(week.events(), watched) is none
    expect can_be_finished(week) == is_possible
    if not is_possible and paradox.find(week) is none { crowded += 1 }
  }

  expect crowded >= 20
}
