import ./drawn
import ./keepsakes { Keepsake }
import ./model
import ./samples { event, flute_story, follow, game_after, history_of, live }

test "neither traveler starts a day until both have finished the one before" {
  var game = game_after(0, [])
  live(edit game, :forward, "wait, wait, wait")
  expect game.play(:forward, :wait) fails :partner_to_move
  live(edit game, :backward, "wait, wait, wait")
  expect game.hour_to_play(:forward) == calendar.time_of(:tuesday, :morning)
  expect game.hour_to_play(:backward) == calendar.time_of(:saturday, :morning)
}

test "on Thursday the travelers take turns to lead" {
  var game = game_after(3, [])
  for who in [Traveler.backward, :forward, :forward, :backward, :backward, :forward] {
    expect game.play(who.partner(), :wait) fails :partner_to_move
    game.play(who, :wait)
  }

  expect game.turns_finished() == 4
}

test "a week whose obligations are met ends as one history" {
  var game = game_after(7, flute_story)
  expect game.ending() == :consistent
  expect game.play(each(Traveler.all), :wait) fails :game_over
}

test "a wrong guess costs a deja vu, and the hour can be played again" {
  var game = game_after(4, flute_story)
  live(edit game, :forward, "find flute, mend flute, give locket")
  expect game.deja_vus == [
    DejaVu {
      attempt: event("friday evening forward: give locket"),
      endangered: event("friday evening backward: receive flute"),
    },
  ]

  follow(edit game, history_of(flute_story), 7)
  expect game.ending() == :consistent and game.deja_vus_left() == 2
}

test "a crowded week costs deja vus, but is no paradox until one event can't happen" {
  var game = game_after(0, [])
  live(edit game, :forward, "wait, receive flute, receive locket, receive locket, receive locket")
  expect game.deja_vus_left() == 0 and game.deja_vus.all(deja_vu => deja_vu.endangered is none)

  live(edit game, :forward, "receive locket")
  follow(edit game, History(), 6)
  expect game.ending() is none
  live(edit game, :backward, "find flute")
  expect game.ending() is none
  live(edit game, :backward, "give flute")
  expect game.ending() == :paradox(event("monday evening forward: receive locket"))
}

test "with no deja vu left, a broken obligation ends the game, and names the partner's event" {
  var game = game_after(4, flute_story)
  live(edit game, :forward, "find flute, mend flute, wait, wait, wait")
  live(edit game, :forward, each("wait", "give locket", "use flute"))
  expect game.ending() == :paradox(event("friday evening backward: receive flute"))
  expect game.play(:backward, :wait) fails :game_over
}

test "a deed that can't be done is refused, and costs nothing" {
  var game = game_after(4, ["monday morning forward: find flute"])
  (deed, refusal) = each(
    ("find flute", Refusal.cannot_find),
    ("mend locket", Refusal.not_mender),
    ("mend fiddle", Refusal.cannot_mend),
    ("use flute", Refusal.cannot_use),
    ("give flute", Refusal.hour_spent),
  )
  before = copy game
  live(edit game, :forward, deed) catch e {
    expect e == refusal and game == before
    return
  }

  panic("the deed was accepted")
}

test "nothing can change hands in the week's first hour" {
  var game = game_after(0, [])
  expect live(edit game, :forward, "give flute") fails :cannot_give
  expect live(edit game, :forward, "receive flute") fails :cannot_receive
}

test "however a game is played, it ends as the model says" (seed: u64) {
  set_time_limit(120s)
  game = drawn.final_room(drawn.game(seed, drawn.wayward)).game
  dead_ends = Keepsake.all.filter_map(thing => model.first_dead_end(game.week.events(), [thing]))
  named: Int? = if game.ending() is some(:paradox(lost)) { lost.time } else { none }
  expect named == dead_ends.min()
}
