// Tells a player which keepsakes are in whose hands.
import ./calendar { Time }
import ./keepsakes { Keepsake }
import ./meeting
import ./rooms { View }
import ./wording { paragraph }

// Apart, a traveler knows only what their own deeds tell them. Face to face, each also sees what
// the other has and needs.
pub fn tell(view: View, now: Time) -> Text {
  if meeting.seen_by(view.game, view.who) is some(seen) {
    "This is the one day that you live together. You take turns to lead an hour.\n"
      + partners_hands(view, seen.hands.of(view.who.partner()), seen.sought)
      + own_hands(seen.hands.of(view.who))
  } else {
    own_hands(Keepsake.all.filter(keepsake => view.game.week.carries(view.who, keepsake, now)))
  }
}

fn own_hands(carried: [Keepsake]) -> Text {
  if carried.is_empty() { "" } else { paragraph("You have {listed(carried)}.") }
}

fn partners_hands(view: View, carried: [Keepsake], needed: [Keepsake]) -> Text {
  longing: Text = if needed.is_empty() { "" } else { ", and is looking for {listed(needed)}" }
  paragraph("{view.partner_name()} shows you {listed(carried)}{longing}.")
}

fn listed(things: [Keepsake]) -> Text {
  var names = things.map(keepsake => "the {keepsake.name}")
  last = names.pop() else return "two empty hands"
  if names.is_empty() { last } else { "{names.join(", ")} and {last}" }
}
