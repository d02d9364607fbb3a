// Prints a finished week from both points of view, with each keepsake's history.
import ./calendar { Day, Traveler, day_of, hour_of, hours_per_week }
import ./dreams { Dream }
import ./game { Ending }
import ./history { Event }
import ./keepsakes { Keepsake }
import ./rooms { Secrets, View }
import ./wishes { Wish }
import ./wording { paragraph }

pub fn tell(view: View, ending: Ending) -> Text {
  sections: List<Text> = [
    point_of_view(view, view.who),
    point_of_view(view, view.who.partner()),
    "\n=== The keepsakes ===\n",
    Keepsake.all.map(keepsake => keepsake_history(view, keepsake, ending)).join(""),
    match ending {
      :consistent => verdict(view)
      :paradox(event) => declare_paradox(view, event)
    },
  ]
  sections.join("")
}

// What one traveler has done, in the order that they lived it.
pub fn point_of_view(view: View, who: Traveler) -> Text {
  own = view.game.week.events().filter(event => event.who == who)
  if own.is_empty() { return "\n{view.names.of(who)} has recorded nothing.\n" }

  (partner, dreamed) = (view.names.of(who.partner()), secrets_of(view, who).dreams)
  lived = own.sorted_by(event => who.hours_before(event.time))
  var text = "\n=== The week as {view.names.of(who)} lived it ===\n"
  for day in lived.chunks(calendar.hours_per_day) {
    sentences = day.map(event => sentence(event, partner, dreamed))
    text.add(paragraph(sentences.join(" "), label: day_of(day[0].time).title.pad_end(11)))
  }

  text
}

fn sentence(event: Event, partner: Str, dreamed: [Dream]) -> Text {
  story = wording.story(event, :first_person, partner, dreamed)
  match hour_of(event.time) {
    :morning => "I {story}."
    :afternoon => "Later I {story}."
    :evening => "That evening I {story}."
  }
}

fn secrets_of(view: View, who: Traveler) -> read Secrets {
  if who == view.who { return view.own }
  view.partners else panic("a partner's week is told only once the game is over")
}

fn keepsake_history(view: View, keepsake: Keepsake, ending: Ending) -> Text {
  week = view.game.week
  events = week.events().filter(event => {
    is_told_by_giver = event.deed == :handle(:receive, keepsake)
      and week.verb(event.time, event.who.partner(), keepsake) == :give
    event.deed.verb_for(keepsake) is not none and not is_told_by_giver
  })

  if events.is_empty() { return "The {keepsake.name} was never touched.\n" }

  // After a paradox there's no one history, so there's no saying where a keepsake ended up.
  fate: Text = match (ending, week.standing(keepsake, hours_per_week)) {
    (:consistent, :whole(who)) => " ended the week with {view.names.of(who)}, mended"
    (:consistent, :broken(who)) => " ended the week with {view.names.of(who)}, broken"
    (:paradox(_), _) | (_, :hidden) => ", as it was recorded"
  }

  lines = events.map(event => "  {wording.when(event.time).pad_end(21)}{fact(view, event)}.\n")
  "The {keepsake.name}{fate}:\n{lines.join("")}"
}

fn fact(view: View, event: Event) -> Text {
  "{view.names.of(event.who)} {wording.fact(event.deed, view.names.of(event.who.partner()))}"
}

// ## How it ended

fn declare_paradox(view: View, event: Event) -> Text {
  hopes = all_wishes(view).map(((who, wish)) => "  {wish_line(view, who, wish)}\n")
  "\n=== What you wished for ===\n{hopes.join("")}\n=== PARADOX ===\n"
    + "This is recorded, and now it can't happen:\n"
    + "  On {wording.when(event.time)}, {fact(view, event)}.\n"
    + "The week comes apart, and no wish comes true.\n"
}

fn verdict(view: View) -> Text {
  var text = "\n=== ONE HISTORY ===\n", granted = 0
  wished = all_wishes(view)
  for (who, wish) in wished {
    is_granted = wish.is_granted(view.game.week, who)
    if is_granted { granted += 1 }
    text.add("  {if is_granted { "[x]" } else { "[ ]" }} {wish_line(view, who, wish)}\n")
  }

  text + "{granted} of {wished.size} wishes came true. {last_words(granted)}\n"
}

fn all_wishes(view: View) -> List<(Traveler, Wish)> {
  [view.who, view.who.partner()].flat_map(
    who => secrets_of(view, who).wishes.map(wish => (who, wish))
  )
}

fn wish_line(view: View, who: Traveler, wish: Wish) -> Text {
  mark = wording.dream_mark(wish, secrets_of(view, who).dreams)
  "{view.names.of(who)} wished {wording.wish(wish, view.names.of(who.partner()))}.{mark}"
}

table last_words(granted: Int) -> Str {
  0     => "You passed each other like strangers."
  1..=2 => "It was a careful week, but it was yours."
  3..=4 => "You'll both remember it, from different ends."
  5     => "You very nearly had it all."
  else  => "It's perfect, whichever way it's read."
}
