// A room is where one game is played. Each of its two seats is opened by a secret key.
import codec
import sha256
import unicode
import server/store
import ./calendar { Pair, Traveler }
import ./refusal { Refusal }

pub const max_name_letters = 20

// A name is printed on the partner's terminal, so it has nothing but letters.
pub type Name = Text
  where 1 <= it.char_count() <= max_name_letters and it.char_list().all(c => unicode.is_letter(c))

data Seat { name: Name, key_hash: [u8; 32] }

pub type Room { seats: Pair<Seat?> = Pair { forward: none, backward: none } }

pub Room is store.Row

pub fn Room.new() -> Room { Room {} }

// A room's code invites a partner, and is short enough to read aloud.
pub fn new_code() -> Text { codec.hex(Random.bytes(5)) }

// A key begins with its room's code.
pub fn new_key(code: Str) -> Text { "{code}-{codec.hex(Random.bytes(16))}" }

pub fn Room.sit(edit self, who: Traveler, name: Name, key: Str) {
  // Nobody loses a seat to someone who comes later.
  claim succeeds == ((old @seats).of(who) is none)
  claim every seated: Traveler {
    if (old @seats).of(seated) is not none { @seats.of(seated) == (old @seats).of(seated) }
  }

  if @seats.of(who) is not none { fail Refusal.seat_taken }
  @seats.of(who) = Seat { name, key_hash: sha256.sha256(key) }
}
