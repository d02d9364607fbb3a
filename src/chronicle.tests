import ./samples { flute_story, room_after, view_of }

fn told_to(room: rooms.Room, who: Traveler) -> Text {
  tell(view_of(room, who), room.game.ending() else panic("the game isn't over"))
}

test "each point of view runs in the order that it was lived" {
  view = view_of(room_after(2, flute_story), :backward)
  expect point_of_view(view, :backward).lines() == [
    "",
    "=== The week as Bo lived it ===",
    "Sunday     I lay listening to the bells. Later I walked the length of the",
    "           beach. That evening I played a half-remembered lullaby on the",
    "           flute.",
    "Saturday   I chased the washing down the lane. Later I leaned into the wind.",
    "           That evening I waited out the storm.",
  ]
}

test "a consistent week is told from both sides, with its keepsakes and wishes" {
  text = told_to(room_after(7, flute_story), each(Traveler.all))
  expect text.contains("as Ann lived it ===\nMonday")
    and text.contains("as Bo lived it ===\nSunday")
  expect text.contains("""
    The flute ended the week with Bo, broken:
      Friday morning       Ann found the flute.
      Friday afternoon     Ann mended the flute.
      Friday evening       Ann gave Bo the flute.
      Sunday evening       Bo used the flute.
    The fiddle was never touched.
    """)
  expect text.contains("[x] Bo wished to use the flute on Sunday.")
  expect text.contains("[ ] Ann wished to use the locket on Wednesday.")
  expect text.contains("2 of 6 wishes came true.") and not text.contains("PARADOX")
}

// Once Ann has idled on Friday morning, she can still find and give the flute, but not mend it.
test "a paradox names its event" {
  var room = room_after(4, flute_story)
  while room.game.ending() is none { room.play(:forward, :wait) }

  text = told_to(room, each(Traveler.all))
  expect text.contains("can't happen:\n  On Sunday evening, Bo used the flute.\n")
  expect not text.contains("ONE HISTORY")
}

expect point_of_view(view_of(room_after(0, []), :forward), :forward)
  == "\nAnn has recorded nothing.\n"
