// What has reached a player from their partner: pages of their diary, and their dreams.
import ./calendar { Day, Traveler, day_of, hour_of }
import ./dreams { Dream }
import ./rooms { View }
import ./wording

// Returns none unless the partner lived that day first, and the reader has reached it.
pub fn page(view: View, day: Day) -> Text? {
  // **No page for a day that hasn't been reached.**
  claim if result is not none { has_reached(view, day) }

  // Once it has, there's a page just if it comes after Thursday, which has 3 days before it.
  claim if has_reached(view, day) { (result is not none) == (days_before(view.who, day) > 3) }

  turn = view.who.turn_of(day)
  if turn > view.turn or view.who.partner().turn_of(day) >= turn { return none }

  // The partner lived that day in an earlier turn, so its dreams have arrived.
  dreamed = view.arrived_dreams
  lines = view.game.week.events()
    .filter(event => event.who != view.who and day_of(event.time) == day)
    .map(event => "  {hour_of(event.time).name.pad_end(11)}\"{wording.hint(event, dreamed)}\"\n")
  "From {view.partner_name()}'s diary for {day.title}:\n{lines.join("")}"
}

// While the game goes on, a day is reached when both have lived all the turns before it. Once it's
// over, someone must have recorded an hour of that turn. This and `days_before` count for
// themselves on purpose, with 3 hours to a day and Sunday as day 6, to check `Traveler.turn_of`.
spec fn has_reached(view: View, day: Day) -> Bool {
  earlier_hours = 3 * days_before(view.who, day)
  if view.ending is none {
    every who: Traveler { view.game.hours_lived(who) >= earlier_hours }
  } else {
    any who: Traveler { view.game.hours_lived(who) > earlier_hours }
  }
}

spec fn days_before(who: Traveler, day: Day) -> Int {
  if who is :forward { Int(day) } else { 6 - Int(day) }
}

pub fn tell(view: View) -> Text {
  var pages = Day.all.filter_map(day => page(view, day))
  if pages.is_empty() {
    pages.push("You haven't reached a day that {view.partner_name()} lived first.\n")
  }

  pages.join("") + retell(view, view.arrived_dreams)
}

// The dreams that arrived as this turn began.
pub fn last_nights_dreams(view: View) -> Text {
  retell(view, view.arrived_dreams.filter(dream => dream.turn(view.who.partner()) == view.turn - 1))
}

fn retell(view: View, arrived: [Dream]) -> Text {
  arrived.map(dream => wording.dream(dream, view.partner_name())).join("")
}
