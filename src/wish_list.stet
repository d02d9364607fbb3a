// Reminds a player of their own wishes.
import ./calendar { Day }
import ./rooms { View }
import ./wording

pub fn tell(view: View) -> Text {
  (partner, dreamed) = (view.partner_name(), view.own.dreams)
  var list = ""
  for at, wish in view.own.wishes {
    list.add("  {at + 1}. {wording.wish(wish, partner)}{wording.dream_mark(wish, dreamed)}\n")
  }

  if view.ending is not none { return "Your wishes:\n{list}" }
  "Your wishes, which {partner} can't see:\n{list}Dreams left: {view.dreams_left(view.who)}.\n"
}

pub fn due_on(view: View, today: Day) -> Text {
  due = view.own.wishes.filter(wish => wish is :use(_, day) | :give(_, day) and day == today)
  due.map(wish => "Today's the day: you wish {wording.wish(wish, view.partner_name())}.\n").join("")
}
