// Tells a player where they are, and what has happened since they last looked.
import ./calendar { Time, Traveler, day_of, days_per_week }
import ./chronicle
import ./commands { Topic }
import ./diary
import ./game { DejaVu }
import ./hands
import ./history { Event }
import ./keepsake_table
import ./refusal { Refusal }
import ./rooms { View }
import ./task_list
import ./wish_list
import ./wording { paragraph }

// The page that a player asked for.
pub fn show(view: View, topic: Topic) -> Text {
  match topic {
    :look => scene(view)
    :status => status(view)
    :wishes => wish_list.tell(view)
    :keepsakes => keepsake_table.tell(view)
    :diary => diary.tell(view)
    :week if view.ending is some(ending) => chronicle.tell(view, ending)
    :week => chronicle.point_of_view(view, view.who)
  }
}

// All that a player needs when they arrive, or come back.
pub fn opening(view: View) -> Text {
  if view.ending is not none { return scene(view) }

  warnings: Text = if view.game.deja_vus.is_empty() {
    ""
  } else {
    "\n{warnings_left(view.game.deja_vus_left())}"
  }

  "\nYour week starts on {view.who.first_day}, "
    + "and {view.partner_name()}'s on {view.who.partner().first_day}.\n"
    + "Each hour, you find, mend, use, give or receive a keepsake, or wait.\n"
    + "Twice a game, you may dream of a wish instead, so that your partner can help.\n"
    + "If this is your first game, type rules.\n\n"
    + "{keepsake_table.tell(view)}\n{wish_list.tell(view)}{warnings}{scene(view)}"
}

pub fn scene(view: View) -> Text {
  if view.ending is some(ending) { return chronicle.tell(view, ending) }

  today = view.game.today(view.who)
  var text = "\n=== Turn {view.turn} of {days_per_week}: {today.title} ===\n"
  text.add(diary.last_nights_dreams(view))
  if diary.page(view, today) is some(page) { text.add(page) }

  // A player who has finished the day is shown their tasks, but no hands or wishes.
  now = view.game.hour_today(view.who)
  if now is some(time) { text.add(hands.tell(view, time)) }
  text.add(task_list.tell(view))
  if now is not none { text.add(wish_list.due_on(view, today)) }
  text + prompt(view)
}

// Returns "" if nothing has changed that this player would notice.
pub fn news(before: View, view: View) -> Text {
  (earlier, game) = (before.game, view.game)
  var text = ""
  for deja_vu in game.deja_vus[earlier.deja_vus.size..] {
    text.add(announce_deja_vu(view, deja_vu))
  }

  if not text.is_empty() { text.add(warnings_left_after_deja_vu(game.deja_vus_left())) }

  for lived in earlier.hours_lived(view.who)..game.hours_lived(view.who) {
    event = game.week.event(view.who.time_after(lived), view.who) else panic("that hour was lived")
    story = wording.story(event, :second_person, view.partner_name(), view.own.dreams)
    text.add("You {story}.\n")
  }

  if view.ending != before.ending or view.turn != before.turn { return text + scene(view) }

  if text.is_empty() and prompt(view) == prompt(before) { "" } else { text + prompt(view) }
}

// ## Where both players stand

fn status(view: View) -> Text {
  if view.ending is not none { return "{Refusal.game_over.message}\n" }

  "Turn {view.turn} of {days_per_week}.\n"
    + progress(view, view.who)
    + progress(view, view.who.partner())
    + warnings_left(view.game.deja_vus_left())
}

fn progress(view: View, who: Traveler) -> Text {
  (subject, has) = if who == view.who { ("You", "have") } else { (view.partner_name(), "has") }
  place: Text = if view.game.hour_today(who) is some(time) {
    "come to {wording.when(time)}"
  } else {
    "finished {view.game.today(who).title}"
  }

  left = view.dreams_left(who)
  dreams: Text = if left == 0 { "no dreams" } else { left.with_noun("dream") }
  "{subject} {has} {place}, and {has} {dreams} left.\n"
}

// ## Prompts

fn prompt(view: View) -> Text {
  time = view.game.hour_to_play(view.who) else return "(Waiting for {view.partner_name()}.)\n"
  "{obligation(view, time)}> {wording.when(time)}. What do you do?\n"
}

fn obligation(view: View, time: Time) -> Text {
  event = view.game.week.event(time, view.who.partner()) else return ""
  some(:handle(verb, keepsake)) = event.deed.counterpart() else return ""
  if day_of(time) is not :thursday {
    return "Now you must {verb.name}: \"{wording.hint(event, view.arrived_dreams)}\"\n"
  }

  gesture = if verb is :give { "asks for" } else { "holds out" }
  "Now you must {verb.name}: {view.partner_name()} {gesture} the {keepsake.name}.\n"
}

// ## Deja vu

// Only the player who had it is told why.
fn announce_deja_vu(view: View, deja_vu: DejaVu) -> Text {
  if deja_vu.attempt.who != view.who {
    return "Somewhere in the week, {view.partner_name()} has deja vu.\n"
  }

  "Deja vu! You stop yourself just in time.\n{reason_for_deja_vu(view, deja_vu.endangered)}"
}

fn reason_for_deja_vu(view: View, endangered: Event?) -> Text {
  event =
    endangered else return "It would leave too few hours to prepare all that's been recorded.\n"
  (partner, when) = (view.partner_name(), wording.when(event.time))
  if event.who == view.who {
    paragraph("It would undo {when}, when you {wording.fact(event.deed, partner)}.")
  } else {
    hint = wording.hint(event, view.arrived_dreams)
    "It would undo what {partner} wrote about {when}:\n  \"{hint}\"\n"
  }
}

fn warnings_left(left: Int) -> Text {
  if left == 0 { return "The two of you have no warnings left.\n" }
  "The two of you have {left.with_noun("warning", "warnings")} left.\n"
}

// The same count, as it's told just after one is spent.
fn warnings_left_after_deja_vu(left: Int) -> Text {
  if left == 0 { "That was the last warning for you both.\n" } else { warnings_left(left) }
}
