import ./samples { room_after, view_of }

test "a key opens only its own seat" {
  room = room_after(0, [])
  expect room.seat_for("ann's key") == :forward
  expect room.seat_for("bo's key") == :backward
  expect room.seat_for(each("", "ann's ke", "Ann")) is none
}

// Whether all the texts are that long, and no digit is fixed, or follows the others.
fn look_random(texts: [Text], digits: Int) -> Bool {
  columns = List.filled_by(digits, at => texts.map(text => text[at]))
  texts.all(text => text.size == digits)
    and columns.all(column => Set.of(column).size == 16)
    and Set.of(columns).size == digits
}

test "a code has 40 random bits, and a key has 128 more" {
  expect look_random(List.filled_by(500, _ => new_code()), 10)
  expect look_random(List.filled_by(500, _ => "{new_key("code").trim_prefix("code-")}"), 32)
}

test "the week doesn't begin until both seats are taken" {
  var room = Room(Pair { forward: [], backward: [] })
  room.sit(:backward, "Bo", "key")
  expect room.play(:backward, :wait) fails :no_partner
  expect room.dream(:backward, 1) fails :no_partner
  expect room.view(:backward) is none and room.free_seat() == :forward
}

test "the partner's wishes come into view when the game is over" {
  expect view_of(room_after(6, []), :forward).partners is none
  over = room_after(7, [])
  expect view_of(over, :forward).partners == view_of(over, :backward).own
}

// `sit` won't seat namesakes, so this fills the seat by hand, as a slip in later code might.
test "the store's rule for names notices two partners with one name" {
  name = each("SAM", "Pam")
  var room = Room(Pair { forward: [], backward: [] })
  room.sit(:forward, "Sam", "key")
  expect not room.has_namesakes()
  room.seats.backward = Seat { name, key_hash: [0; 32] }
  expect room.has_namesakes() == (name == "SAM")
}

// ## Dreams

test "a dream is recorded as a wait, with the wish that was chosen" {
  (who, number) = (each(Traveler.all), each(1..=3))
  var room = room_after(each(0, 5), []), waited = copy room
  time = room.game.hour_to_spend(who)
  room.dream(who, number)
  waited.play(who, :wait)
  expect room.game == waited.game
  expect room.dreams.of(who) == [Dream { time, wish: room.wishes.of(who)[number - 1] }]
  expect room.dreams.of(who.partner()).is_empty()
}

test "a dream is refused for the first reason that applies, and that changes nothing" {
  who = each(Traveler.all)
  (turns, number, refusal) = each(
    (1, 1, Refusal.dreamed_already),
    (1, 2, Refusal.no_dreams_left),
    (5, 3, Refusal.dreamed_already),
    (6, 1, Refusal.no_night_left),
    (6, 2, Refusal.no_night_left),
    (7, 1, Refusal.game_over),
  )
  var room = room_after(0, [])
  for dreamed in [1, 3] { room.dream(who, dreamed) }
  samples.play_on(edit room, [], turns)

  before = copy room
  room.dream(who, number) catch e {
    expect e == refusal and room == before
    return
  }

  panic("the dream was accepted")
}

test "a player who has finished the day is told to wait, whatever else is wrong with their dream" {
  var room = room_after(0, [])
  for number in [1, 3] { room.dream(:forward, number) }
  samples.play_on(edit room, [], each(1, 6))
  for _ in 0..3 { room.play(:forward, :wait) }
  expect room.dream(:forward, each(1..=3)) fails :partner_to_move
}

test "deja vu stops a dream without spending it, but a paradox doesn't" {
  var room = room_after(4, samples.flute_story), waited = copy room
  for tries in 1..=4 {
    room.dream(:forward, 1)
    waited.play(:forward, :wait)
    expect room.game == waited.game
    expect room.dreams.forward.size == if tries < 4 { 0 } else { 1 }
  }

  expect room.game.ending() is some(:paradox(_))
}

test "a refused dream costs no deja vu, even when a wait would" {
  var room = room_after(0, [])
  for number in [1, 3] { room.dream(:forward, number) }
  samples.play_on(edit room, samples.flute_story, 4)
  expect room.dream(:forward, 2) fails :no_dreams_left
  expect room.game.deja_vus.is_empty()
}
