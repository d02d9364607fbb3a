// The week, and the two directions in which it's lived.

pub table Traveler | first_day: Str {
  forward          | "Monday"
  backward         | "Sunday"
}

pub fn Traveler.partner(self) -> Traveler {
  if self is :forward { :backward } else { :forward }
}

// One value for each traveler.
pub data Pair<T> { forward: T, backward: T }

pub fn Pair.from(who: Traveler, take own: T, take partners: T) -> Pair<T> {
  if who is :forward {
    Pair { forward: own, backward: partners }
  } else {
    Pair { forward: partners, backward: own }
  }
}

pub fn Pair.of(self, who: Traveler) -> edit T {
  if who is :forward { @forward } else { @backward }
}

pub table Day | title: Str {
  monday      | "Monday"
  tuesday     | "Tuesday"
  wednesday   | "Wednesday"
  thursday    | "Thursday"
  friday      | "Friday"
  saturday    | "Saturday"
  sunday      | "Sunday"
}

pub type Hour = morning | afternoon | evening

pub const hours_per_day = 3
pub const days_per_week = 7
pub const hours_per_week = days_per_week * hours_per_day

// An hour of the calendar, counted from Monday morning.
pub type Time = Int where 0 <= it < hours_per_week

// The instant at which that hour begins. The last one is the end of the week.
pub type Instant = Int where 0 <= it <= hours_per_week

pub fn time_of(day: Day, hour: Hour) -> Time { Int(day) * hours_per_day + Int(hour) }

pub fn Day.times(self) -> List<Time> { Hour.all.map(hour => time_of(self, hour)) }

pub fn day_of(time: Time) -> Day { Day.all[time / hours_per_day] }

pub fn hour_of(time: Time) -> Hour { Hour.all[time % hours_per_day] }

expect time_of(day_of(20), hour_of(20)) == 20 and day_of(20) == :sunday

// The hour that a traveler comes to after living so many. Both live a day from morning to evening.
pub fn Traveler.time_after(self, hours_lived: Time) -> Time {
  if self is :forward { return hours_lived }
  (days_per_week - 1 - hours_lived / hours_per_day) * hours_per_day + hours_lived % hours_per_day
}

expect [0, 2, 3, 20].map(lived => Traveler.backward.time_after(lived)) == [18, 20, 15, 2]

// How many hours a traveler lives before that one.
pub fn Traveler.hours_before(self, time: Time) -> Time {
  claim @time_after(result) == time

  @time_after(time)  // Reversing the days twice puts them back.
}

// The turn in which a traveler lives that day, from 1 to 7.
pub fn Traveler.turn_of(self, day: Day) -> Int {
  @hours_before(time_of(day, :morning)) / hours_per_day + 1
}

expect Traveler.all.map(who => who.turn_of(:saturday)) == [6, 2]

// The traveler who writes an hour first. They reach Thursday together, and take turns there.
pub fn leader(time: Time) -> Traveler {
  is_forward = time < time_of(:thursday, :morning) or time == time_of(:thursday, :afternoon)
  if is_forward { :forward } else { :backward }
}
