// What a player knows and may want to read again: their wishes, their partner's diary and the
// keepsakes.
import unicode
import ./calendar { Day, Traveler, hour_of }
import ./dreams { Dream }
import ./keepsakes { Keepsake }
import ./rooms { View }
import ./wording

pub fn own_wishes(view: View) -> Text {
  (partner, dreamed) = (view.partner_name(), view.own.dreams)
  var list = ""
  for at, wish in view.own.wishes {
    list.add("  {at + 1}. {wording.wish(wish, partner)}{wording.dream_mark(wish, dreamed)}\n")
  }

  if view.ending is not none { return "Your wishes:\n{list}" }
  "Your wishes, which {partner} can't see:\n{list}Dreams left: {view.dreams_left(view.who)}.\n"
}

pub fn wishes_due(view: View, today: Day) -> Text {
  due = view.own.wishes.filter(wish => wish is :use(_, day) | :give(_, day) and day == today)
  due.map(wish => "Today's the day: you wish {wording.wish(wish, view.partner_name())}.\n").join("")
}

pub fn keepsake_table(view: View) -> Text {
  var rows: List<List<Text>> = [["", "made of", "mark", "scent", "mended by"]]
  for keepsake in Keepsake.all {
    mender = if keepsake.mender == view.who { "you" } else { view.partner_name() }
    rows.push([keepsake.name, keepsake.material, keepsake.mark, keepsake.scent, mender])
  }

  unicode.format_table(rows, [])
}

// ## The partner's diary and dreams

// Returns none unless the partner lived that day first, and the reader has reached it.
pub fn diary_page(view: View, day: Day) -> Text? {
  // **No page for a day that hasn't been reached.**
  claim if result is not none { has_reached(view, day) }

  // Once it has, there's a page just if it comes after Thursday in the reader's week.
  claim if has_reached(view, day) { (result is not none) == (days_before(view.who, day) > 3) }

  turn = view.who.turn_of(day)
  if turn > view.turn or view.who.partner().turn_of(day) >= turn { return none }

  // The partner lived that day in an earlier turn, so its dreams have arrived.
  dreamed = view.arrived_dreams
  lines = view.game.week.events()
    .filter(event => event.who != view.who and calendar.day_of(event.time) == day)
    .map(event => "  {hour_of(event.time).name.pad_end(11)}\"{wording.hint(event, dreamed)}\"\n")
  "From {view.partner_name()}'s diary for {day.title}:\n{lines.join("")}"
}

// While the game goes on, a day is reached when both have lived all the turns before it. Once it's
// over, someone must have recorded an hour of that turn.
spec fn has_reached(view: View, day: Day) -> Bool {
  earlier_hours = 3 * days_before(view.who, day)
  if view.ending is none {
    every who: Traveler { view.game.hours_lived(who) >= earlier_hours }
  } else {
    any who: Traveler { view.game.hours_lived(who) > earlier_hours }
  }
}

spec fn days_before(who: Traveler, day: Day) -> Int {
  if who is :forward { Int(day) } else { 6 - Int(day) }
}

pub fn diary(view: View) -> Text {
  var pages = Day.all.filter_map(day => diary_page(view, day))
  if pages.is_empty() {
    pages.push("You haven't reached a day that {view.partner_name()} lived first.\n")
  }

  pages.join("") + retell(view, view.arrived_dreams)
}

// The dreams that arrived as this turn began.
pub fn last_nights_dreams(view: View) -> Text {
  retell(view, view.arrived_dreams.filter(dream => dream.turn(view.who.partner()) == view.turn - 1))
}

fn retell(view: View, arrived: [Dream]) -> Text {
  arrived.map(dream => wording.dream(dream, view.partner_name())).join("")
}
