import ./samples { view_of }
import ./wishes

// All that the partner of the named player can be shown in one game, word by word.
fn words_shown(name: Str) -> List<Text> {
  deal = wishes.deal(1)
  var room = rooms.Room(deal.wishes)
  room.sit(:forward, name, "a")
  room.sit(:backward, "Bo", "b")

  var told = narration.opening(view_of(room, :backward))
  while room.game.ending() is none {
    before = view_of(room, :backward)
    move = samples.next_move(room.game, deal.solution)
    room.play(move.who, move.deed)

    now = view_of(room, :backward)
    told.add(narration.news(before, now))
    for topic in Topic.all { told.add(show(now, topic)) }
  }

  told.words().map(word => "{word}")
}

test "every screen prints a name byte for byte as it was typed" {
  name = each("प्रिया", "น้ำ", "o’neil", "Anne-Marie", "Zoe\u{308}", "Zo\u{eb}")
  expect words_shown(name) == words_shown("Ann").map(word => word.replace("Ann", name))
}
