// The week, and the two directions in which it's lived.

pub table Traveler | first_day: Str {
  forward          | "Monday"
  backward         | "Sunday"
}

pub fn Traveler.partner(self) -> Traveler {
  if self is :forward { :backward } else { :forward }
}

// One value for each traveler.
pub data Pair<T> { forward: T, backward: T }

pub fn Pair.of(self, who: Traveler) -> edit T {
  if who is :forward { @forward } else { @backward }
}
