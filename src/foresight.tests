import random
import tasks
import ./paradox
import ./model
import ./samples { flute_story, history_of, scribble }
import ./talk
import ./wishes

expect can_be_finished(History())
expect can_be_finished(history_of(flute_story))
expect not can_be_finished(history_of(["monday afternoon forward: use flute"]))

test "two events that need the same hour can't both happen, though neither is a paradox" {
  receipts = ["monday afternoon forward: receive flute", "monday evening forward: receive locket"]
  expect can_be_finished(history_of(receipts[..1]))
  expect can_be_finished(history_of(receipts[1..]))
  expect not can_be_finished(history_of(receipts))
  expect paradox.find(history_of(receipts)) is none
}

test "a keepsake can go to its mender and back in the unwritten hours" {
  found = "monday morning forward: find locket"
  expect can_be_finished(history_of([found, "tuesday afternoon forward: use locket"]))
  expect not can_be_finished(history_of([found, "tuesday morning forward: use locket"]))
}

test "the search agrees with the model" {
  watched = [keepsakes.Keepsake.flute, :fiddle, :locket]
  var crowded = 0  // Weeks that can't be finished, but have no paradox yet.
  for seed in 0..400 {
    week = scribble(seed, watched)
    is_possible = model.first_dead_end(week.events(), watched) is none
    expect can_be_finished(week) == is_possible
    if not is_possible and paradox.find(week) is none { crowded += 1 }
  }

  expect crowded >= 20
}

// A busy week with a few hours rubbed out, and a few finds and mends left undone. It's mostly
// written, or the model would be too slow to follow six keepsakes.
fn worn_week(seed: u64) -> History {
  var rng = random.new(seed), week = History()
  for event in wishes.deal(seed).solution.events() {
    if rng.chance(0.15) { continue }
    is_undone = event.deed is :handle(:find | :mend, _) and rng.chance(0.15)
    week.record(if is_undone { Event { ..event, deed: :wait } } else { event })
  }

  week
}

test "the search agrees with the model when all six keepsakes are in play" {
  var finishable = 0, crowded = 0
  for seed in 0..150 {
    week = worn_week(u64(seed))
    is_possible = model.first_dead_end(week.events(), Keepsake.all) is none
    expect can_be_finished(week) == is_possible
    if is_possible { finishable += 1 } else if paradox.find(week) is none { crowded += 1 }
  }

  expect finishable >= 40 and crowded >= 20
}

// No week has more options than this, and the dead end in the last hour makes it try them all.
fn worlds_in_widest_search() -> Int {
  var options = List.filled(hours_per_week, Pair { forward: all_deeds, backward: all_deeds })
  options[hours_per_week - 1].forward = []

  var search = Search { options }
  expect not search.can_finish_from(0, World())
  search.tried.size
}

test "even a search of every deed in every hour fits in a connection's memory" {
  set_time_limit(120s)
  limits = tasks.Limits { cpu: :total(100s), memory: talk.options.limits.memory }
  expect tasks.isolated(limits: limits, () => worlds_in_widest_search()) == 235_329
}
