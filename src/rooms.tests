import ./samples { room_after, view_of }

test "a key opens only its own seat" {
  room = room_after(0, [])
  expect room.seat_for("ann's key") == :forward
  expect room.seat_for("bo's key") == :backward
  expect room.seat_for(each("", "ann's ke", "Ann")) is none
}

// Whether all the texts are that long, and no digit is fixed, or follows the others.
fn look_random(texts: [Text], digits: Int) -> Bool {
  columns = List.filled_by(digits, at => texts.map(text => text[at]))
  texts.all(text => text.size == digits)
    and columns.all(column => Set.of(column).size == 16)
    and Set.of(columns).size == digits
}

test "a code has 40 random bits, and a key has 128 more" {
  expect look_random(List.filled_by(500, _ => new_code()), 10)
  expect look_random(List.filled_by(500, _ => "{new_key("code").trim_prefix("code-")}"), 32)
}

test "the week doesn't begin until both seats are taken" {
  var room = Room(Pair { forward: [], backward: [] })
  room.sit(:backward, "Bo", "key")
  expect room.play(:backward, :wait) fails :no_partner
  expect room.view(:backward) is none and room.free_seat() == :forward
}

test "the partner's wishes come into view when the game is over" {
  expect view_of(room_after(6, []), :forward).partner_wishes is none
  over = room_after(7, [])
  expect view_of(over, :forward).partner_wishes == view_of(over, :backward).wishes
}

// `sit` won't seat namesakes, so this fills the seat by hand, as a slip in later code might.
test "the store's rule for names notices two partners with one name" {
  name = each("SAM", "Pam")
  var room = Room(Pair { forward: [], backward: [] })
  room.sit(:forward, "Sam", "key")
  expect not room.has_namesakes()
  room.seats.backward = Seat { name, key_hash: [0; 32] }
  expect room.has_namesakes() == (name == "SAM")
}
