// What a player knows and may want to read again: their wishes, their partner's diary, the
// keepsakes and what they still have to arrange.
part proofs/tasks

import unicode
import ./calendar { Day, Time, Traveler, hour_of }
import ./dreams { Dream }
import ./history { Event, History }
import ./keepsakes { Keepsake, Verb }
import ./meeting { Meeting }
import ./rooms { View }
import ./wording { paragraph }

pub fn own_wishes(view: View) -> Text {
  (partner, dreamed) = (view.partner_name(), view.own.dreams)
  var list = ""
  for at, wish in view.own.wishes {
    list.add("  {at + 1}. {wording.wish(wish, partner)}{wording.dream_mark(wish, dreamed)}\n")
  }

  if view.ending is not none { return "Your wishes:\n{list}" }
  "Your wishes, which {partner} can't see:\n{list}Dreams left: {view.dreams_left(view.who)}.\n"
}

pub fn wishes_due(view: View, today: Day) -> Text {
  due = view.own.wishes.filter(wish => wish is :use(_, day) | :give(_, day) and day == today)
  due.map(wish => "Today's the day: you wish {wording.wish(wish, view.partner_name())}.\n").join("")
}

pub fn keepsake_table(view: View) -> Text {
  var rows: List<List<Text>> = [["", "made of", "mark", "scent", "mended by"]]
  for keepsake in Keepsake.all {
    mender = if keepsake.mender == view.who { "you" } else { view.partner_name() }
    rows.push([keepsake.name, keepsake.material, keepsake.mark, keepsake.scent, mender])
  }

  unicode.format_table(rows, [])
}

// ## The partner's diary and dreams

// Returns none unless the partner lived that day first, and the reader has reached it.
pub fn diary_page(view: View, day: Day) -> Text? {
  // **No page for a day that hasn't been reached.**
  claim if result is not none { has_reached(view, day) }

  // Once it has, there's a page just if it comes after Thursday in the reader's week.
  claim if has_reached(view, day) { (result is not none) == (days_before(view.who, day) > 3) }

  turn = view.who.turn_of(day)
  if turn > view.turn or view.who.partner().turn_of(day) >= turn { return none }

  // The partner lived that day in an earlier turn, so its dreams have arrived.
  dreamed = view.arrived_dreams
  lines = view.game.week.events()
    .filter(event => event.who != view.who and calendar.day_of(event.time) == day)
    .map(event => "  {hour_of(event.time).name.pad_end(11)}\"{wording.hint(event, dreamed)}\"\n")
  "From {view.partner_name()}'s diary for {day.title}:\n{lines.join("")}"
}

// While the game goes on, a day is reached when both have lived all the turns before it. Once it's
// over, someone must have recorded an hour of that turn.
spec fn has_reached(view: View, day: Day) -> Bool {
  earlier_hours = 3 * days_before(view.who, day)
  if view.ending is none {
    every who: Traveler { view.game.hours_lived(who) >= earlier_hours }
  } else {
    any who: Traveler { view.game.hours_lived(who) > earlier_hours }
  }
}

spec fn days_before(who: Traveler, day: Day) -> Int {
  if who is :forward { Int(day) } else { 6 - Int(day) }
}

pub fn diary(view: View) -> Text {
  var pages = Day.all.filter_map(day => diary_page(view, day))
  if pages.is_empty() {
    pages.push("You haven't reached a day that {view.partner_name()} lived first.\n")
  }

  pages.join("") + retell(view, view.arrived_dreams)
}

// The dreams that arrived as this turn began.
pub fn last_nights_dreams(view: View) -> Text {
  retell(view, view.arrived_dreams.filter(dream => dream.turn(view.who.partner()) == view.turn - 1))
}

fn retell(view: View, arrived: [Dream]) -> Text {
  arrived.map(dream => wording.dream(dream, view.partner_name())).join("")
}

// ## Pockets and loose ends

// Something that a traveler's deed takes for granted, and that their earlier deeds don't yet
// explain.
data LooseEnd { need: Need, keepsake: Keepsake, deadline: Time }

type Need = get | get_mended | mend | use | part_with

fn LooseEnd.task(self, partner: Str) -> Text {
  thing = "the {@keepsake.name}"
  deed: Text = match @need {
    :get => "find or receive {thing}"
    :get_mended => "receive {thing} from {partner}, mended,"
    :mend => "mend {thing}"
    :use => "use {thing}"
    :part_with => "give away {thing}"
  }

  "{deed} before {wording.when(@deadline)}"
}

fn loose_ends(week: History, who: Traveler) -> List<LooseEnd> {
  // **No needless task.**
  claim if week.is_lived_in_order(who) {
    every end in result { is_unavoidable(end, week, who) }
  }

  var ends = List<LooseEnd>()
  for deadline in 0..calendar.hours_per_week {
    some(:handle(verb, keepsake)) = week.deed(deadline, who) else continue
    spec earlier = ends
    is_carried = week.carries(who, keepsake, deadline)
    is_mender = keepsake.mender == who
    if is_carried and verb is :find | :receive {
      ends.push(LooseEnd { need: :part_with, keepsake, deadline })
    }

    if not is_carried and verb.needs_it_in_hand() {
      need: Need = if verb is :use and not is_mender { :get_mended } else { :get }
      ends.push(LooseEnd { need, keepsake, deadline })
    }

    if verb is :use
        and is_mender
        and last_of([:mend, :use], week, who, keepsake, deadline) != :mend {
      ends.push(LooseEnd { need: :mend, keepsake, deadline })
    }

    // If it changed hands between two mends, the partner may be the one who used it.
    if verb is :mend and last_of(Verb.all, week, who, keepsake, deadline) == :mend {
      ends.push(LooseEnd { need: :use, keepsake, deadline })
    }

    prove every end in ends[earlier.size..], finished: History {
      if finished.finishes(week) and week.is_lived_in_order(who) {
        is_done(end.need, keepsake, deadline, week, finished, who)
      }
    } by {
      a_deed_has_its_causes(week, finished, who, verb, keepsake, deadline)
    }
  }

  ends
}

// Which of those verbs a traveler last did to a keepsake, before that hour of the calendar.
fn last_of(verbs: [Verb], week: History, who: Traveler, keepsake: Keepsake, now: Time) -> Verb? {
  decreases now
  claim every verb in verbs {
    (result == verb) == any time in 0..now {
      week.verb(time, who, keepsake) == verb and every later in time + 1..now {
        not (week.verb(later, who, keepsake) is some(other) and verbs.has(other))
      }
    }
  }

  if now == 0 { return none }
  if week.verb(now - 1, who, keepsake) is some(verb) and verbs.has(verb) { return verb }
  last_of(verbs, week, who, keepsake, now - 1)
}

pub fn task_list(view: View) -> Text {
  ends = loose_ends(view.game.week, view.who)
  if ends.is_empty() { return "" }

  lines = ends.map(end => "  {end.task(view.partner_name())}\n")
  "For your own story to hold, you still have to:\n{lines.join("")}"
}

// Apart, a traveler knows only what their own deeds tell them.
pub fn pockets(view: View, now: Time) -> Text {
  carried = Keepsake.all.filter(keepsake => view.game.week.carries(view.who, keepsake, now))
  own_pockets(view, carried)
}

// Face to face, each also sees what the other has and needs.
pub fn both_pockets(view: View, seen: Meeting) -> Text {
  partner_pockets(view, seen.hands.of(view.who.partner()), seen.sought)
    + own_pockets(view, seen.hands.of(view.who))
}

fn own_pockets(view: View, carried: [Keepsake]) -> Text {
  hands: Text = if carried.is_empty() { "" } else { paragraph("You have {listed(carried)}.") }
  hands + task_list(view)
}

fn partner_pockets(view: View, carried: [Keepsake], needed: [Keepsake]) -> Text {
  longing: Text = if needed.is_empty() { "" } else { ", and is looking for {listed(needed)}" }
  paragraph("{view.partner_name()} shows you {listed(carried)}{longing}.")
}

fn listed(things: [Keepsake]) -> Text {
  var names = things.map(keepsake => "the {keepsake.name}")
  last = names.pop() else return "two empty hands"
  if names.is_empty() { last } else { "{names.join(", ")} and {last}" }
}
