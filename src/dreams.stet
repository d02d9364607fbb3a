// A dream spends an hour on one of the dreamer's wishes. The week records that hour as a wait, so
// no other rule knows of dreams.
import ./calendar { Time, Traveler, day_of, days_per_week }
import ./refusal { Refusal }
import ./wishes { Wish }

pub const max_dreams = 2

// A wish's place in its owner's list.
pub type WishNumber = Int where 1 <= it <= 3

pub data Dream { time: Time, wish: Wish }

// The turn in which it's dreamed, from 1 to 7.
pub fn Dream.turn(self, dreamer: Traveler) -> Int { dreamer.turn_of(day_of(@time)) }

// Why a traveler who may wait in that hour can't dream in it, after their earlier dreams.
pub fn Dream.refusal(self, dreamer: Traveler, earlier: [Dream]) -> Refusal? {
  if @turn(dreamer) == days_per_week { return :no_night_left }
  if is_dreamed_of(@wish, earlier) { return :dreamed_already }
  if earlier.size >= max_dreams { :no_dreams_left } else { none }
}

pub fn is_dreamed_of(wish: Wish, dreamed: [Dream]) -> Bool {
  dreamed.any(dream => dream.wish == wish)
}
