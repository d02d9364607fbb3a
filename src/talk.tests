import random
import ./calendar { Pair, Traveler }
import ./commands { Topic }
import ./model { Dreamed }
import ./narration { show }
import ./rooms { Room }
import ./samples { view_of }
import ./wishes
import ./wording

// All that the partner of the named player can be shown in one game, word by word.
fn words_shown(name: Str) -> List<Text> {
  deal = wishes.deal(1)
  var room = Room(deal.wishes)
  room.sit(:forward, name, "a")
  room.sit(:backward, "Bo", "b")

  var told = narration.opening(view_of(room, :backward))
  while room.game.ending() is none {
    before = view_of(room, :backward)
    move = samples.next_move(room.game, deal.solution)
    room.play(move.who, move.deed)

    now = view_of(room, :backward)
    told.add(narration.news(before, now))
    for topic in Topic.all { told.add(show(now, topic)) }
  }

  told.words().map(word => "{word}")
}

test "every screen prints a name byte for byte as it was typed" {
  name = each("प्रिया", "น้ำ", "o’neil", "Anne-Marie", "Zoe\u{308}", "Zo\u{eb}")
  expect words_shown(name) == words_shown("Ann").map(word => word.replace("Ann", name))
}

// ## Games with dreams

fn refusal_in(move: fn() fails Refusal) -> Text? {
  move() catch refusal { return "{refusal.message}" }
  none
}

// The dreams that a page tells of, each on one line.
fn dreams_in(page: Str) -> List<Text> {
  parts = page.replace("\n", " ").split_text("You dreamed that ").map(part => "{part}")
  parts[1..].map(part => "You dreamed that {part.cut('.').0}.")
}

// Reads back all that a player is shown of the dreamer's dreams, in that turn.
fn expect_dreams_as_in_model(room: Room, dreamer: Traveler, dreamed: [Dreamed], turn: Int) {
  (view, partners) = (view_of(room, dreamer), view_of(room, dreamer.partner()))
  name = view.names.of(dreamer)
  arrived = dreamed.filter(dream => dream.lived / 3 + 2 <= turn)
  fresh = dreamed.filter(dream => dream.lived / 3 + 2 == turn and view.ending is none)
  for (topic, expected) in [(Topic.diary, arrived), (Topic.look, fresh)] {
    expect dreams_in(show(partners, topic))
      == expected.map(dream => model.dream_words(dream, name, view.own.wishes))
  }

  expect show(view, :wishes).lines()[1..4].map(line => line.ends_with(" (dreamed of)"))
    == [1, 2, 3].map(number => dreamed.any(dream => dream.number == number))
  expect show(view, :wishes).ends_with("Dreams left: {2 - dreamed.size}.\n")
    == (view.ending is none)
}

// How the game ended, and its score.
fn outcome(room: Room) -> Text {
  story = show(view_of(room, :forward), :week).replace(" (dreamed of)", "")
  story.cut_text("=== The keepsakes ===").1 else panic("the game isn't over")
}

test "a game with dreams goes as one with waits does, and tells them as the model says" (
  seed: u64,
) {
  set_time_limit(120s)
  deal = wishes.deal(seed)
  var rng = random.new(seed), room = samples.seated(deal.wishes), waited = copy room
  var dreamed = Pair<List<Dreamed>> { forward: [], backward: [] }, turn = 1
  dreaminess = 0.1 * F64(1 + rng.below(3))
  while room.game.ending() is none {
    move = samples.wayward_move(edit rng, room, deal.solution)
    who = if rng.chance(0.1) { move.who.partner() } else { move.who }
    if rng.chance(dreaminess) {
      dream = Dreamed { number: 1 + rng.below(3), lived: room.game.hours_lived(who) }
      var draft = copy waited
      refusal =
        refusal_in(() => draft.play(who, :wait)) else model.dream_refusal(dreamed.of(who), dream)
      expect refusal_in(() => room.dream(who, dream.number)) == refusal
      if refusal is none { waited = draft }
      if waited.game.hours_lived(who) > dream.lived { dreamed.of(who).push(dream) }
    } else {
      expect refusal_in(() => room.play(who, move.deed))
        == refusal_in(() => waited.play(who, move.deed))
    }

    expect room.game == waited.game
    if room.game.ending() is none { turn = room.game.turns_finished() + 1 }
    for dreamer in Traveler.all {
      expect_dreams_as_in_model(room, dreamer, dreamed.of(dreamer), turn)
    }
  }

  expect outcome(room) == outcome(waited)
  story = show(view_of(room, :backward), :week)
  count = dreamed.forward.size + dreamed.backward.size
  expect story.count("dozed,") == count and story.count("(dreamed of)") == count
}

// ## Status

test "status says what the model does, and names the hour of the next deed" (seed: u64) {
  set_time_limit(120s)
  deal = wishes.deal(seed)
  var rng = random.new(seed), room = samples.seated(deal.wishes)
  var dreamed = Pair<List<Dreamed>> { forward: [], backward: [] }

  // Each hour that a player has been told is theirs, since their last recorded deed.
  var promised = Pair<List<Text>> { forward: [], backward: [] }
  while room.game.ending() is none {
    events = room.game.week.events()
    for reader in Traveler.all {
      lines = show(view_of(room, reader), :status).lines().map(line => "{line}")
      expect lines == model.status(events, dreamed, room.game.deja_vus.size, reader)
      if lines[1].strip_prefix("You have come to ") is some(rest) {
        promised.of(reader).push_unique(rest.cut(',').0)
      }
    }

    who = Traveler.all[rng.below(2)]
    planned = deal.solution.deed(room.game.now(who) else continue, who) else :wait

    // A dream may spoil the plan, whose later deeds are then refused. A wait gets past those.
    deed = if rng.chance(0.1) { :wait } else { planned }
    dream = Dreamed { number: 1 + rng.below(3), lived: events.count(event => event.who == who) }
    is_dream = rng.chance(0.15)
    _ = refusal_in(() => if is_dream {
      room.dream(who, dream.number)
    } else {
      room.play(who, deed)
    })

    recorded = room.game.week.events().first_where(event => not events.has(event)) else continue
    expect replace(edit promised.of(recorded.who), []) == [wording.when(recorded.time)]
    if is_dream { dreamed.of(who).push(dream) }
  }

  for reader in Traveler.all {
    expect show(view_of(room, reader), :status) == "The week is over. Type week to read it again.\n"
  }
}
