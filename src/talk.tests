import ./calendar { Pair, Traveler }
import ./commands { Topic }
import ./drawn { Habits }
import ./model { Dreamed }
import ./narration { show }
import ./refusal { refusal_in }
import ./rooms { Room }
import ./samples { view_of }
import ./wishes
import ./wording

// All that the partner of the named player can be shown in one game, word by word.
fn words_shown(name: Str) -> List<Text> {
  deal = wishes.deal(1)
  var room = Room(deal.wishes)
  room.sit(:forward, name, "a")
  room.sit(:backward, "Bo", "b")

  var told = narration.opening(view_of(room, :backward))
  for step in drawn.accepted(drawn.play_out(room, deal.solution, 1, drawn.careful)) {
    now = view_of(step.after, :backward)
    told.add(narration.news(view_of(step.before, :backward), now))
    for topic in Topic.all { told.add(show(now, topic)) }
  }

  told.words().map(word => "{word}")
}

test "every screen prints a name byte for byte as it was typed" {
  name = each("प्रिया", "น้ำ", "o’neil", "Anne-Marie", "Zoe\u{308}", "Zo\u{eb}")
  expect words_shown(name) == words_shown("Ann").map(word => word.replace("Ann", name))
}

// ## Games with dreams

// The dreams that a page tells of, each on one line.
fn dreams_in(page: Str) -> List<Text> {
  parts = page.replace("\n", " ").split_text("You dreamed that ").map(part => "{part}")
  parts[1..].map(part => "You dreamed that {part.cut('.').0}.")
}

// Reads back all that a player is shown of the dreamer's dreams, in that turn.
fn expect_dreams_as_in_model(room: Room, dreamer: Traveler, dreamed: [Dreamed], turn: Int) {
  (view, partners) = (view_of(room, dreamer), view_of(room, dreamer.partner()))
  name = view.names.of(dreamer)
  arrived = dreamed.filter(dream => dream.lived / 3 + 2 <= turn)
  fresh = dreamed.filter(dream => dream.lived / 3 + 2 == turn and view.ending is none)
  for (topic, expected) in [(Topic.diary, arrived), (Topic.look, fresh)] {
    expect dreams_in(show(partners, topic))
      == expected.map(dream => model.dream_words(dream, name, view.own.wishes))
  }

  expect show(view, :wishes).lines()[1..4].map(line => line.ends_with(" (dreamed of)"))
    == [1, 2, 3].map(number => dreamed.any(dream => dream.number == number))
  expect show(view, :wishes).ends_with("Dreams left: {2 - dreamed.size}.\n")
    == (view.ending is none)
}

// How the game ended, and its score.
fn outcome(room: Room) -> Text {
  story = show(view_of(room, :forward), :week).replace(" (dreamed of)", "")
  story.cut_text("=== The keepsakes ===").1 else panic("the game isn't over")
}

test "a game with dreams goes as one with waits does, and tells them as the model says" (
  seed: u64,
) {
  set_time_limit(120s)
  steps = drawn.game(seed, Habits { dreaming: 0.1 * F64(1 + seed % 3), straying: 0.2 })
  var waited = copy steps[0].before
  var dreamed = Pair<List<Dreamed>> { forward: [], backward: [] }, turn = 1
  for step in steps {
    (who, room) = (step.who, step.after)
    if step.move is :dream(number) {
      dream = Dreamed { number, lived: step.before.game.hours_lived(who) }
      var draft = copy waited
      refusal = refusal_in(() => draft.play(who, :wait)).map(reason => "{reason.message}")
        else model.dream_refusal(dreamed.of(who), dream)
      expect step.refusal.map(reason => "{reason.message}") == refusal
      if refusal is none { waited = draft }
      if waited.game.hours_lived(who) > dream.lived { dreamed.of(who).push(dream) }
    } else {
      expect step.refusal == drawn.try_move(edit waited, who, step.move)
    }

    expect room.game == waited.game
    if room.game.ending() is none { turn = room.game.turns_finished() + 1 }
    for dreamer in Traveler.all {
      expect_dreams_as_in_model(room, dreamer, dreamed.of(dreamer), turn)
    }
  }

  over = drawn.final_room(steps)
  expect outcome(over) == outcome(waited)
  story = show(view_of(over, :backward), :week)
  count = dreamed.forward.size + dreamed.backward.size
  expect story.count("dozed,") == count and story.count("(dreamed of)") == count
}

// ## Status

test "status says what the model does, and names the hour of the next deed" (seed: u64) {
  set_time_limit(120s)
  steps = drawn.game(seed, Habits { dreaming: 0.15, waiting: 0.1 })
  var dreamed = Pair<List<Dreamed>> { forward: [], backward: [] }

  // Each hour that a player has been told is theirs, since their last recorded deed.
  var promised = Pair<List<Text>> { forward: [], backward: [] }
  for step in steps {
    events = step.before.game.week.events()
    for reader in Traveler.all {
      lines = show(view_of(step.before, reader), :status).lines().map(line => "{line}")
      expect lines == model.status(events, dreamed, step.before.game.deja_vus.size, reader)
      if lines[1].strip_prefix("You have come to ") is some(rest) {
        promised.of(reader).push_unique(rest.cut(',').0)
      }
    }

    recorded =
      step.after.game.week.events().first_where(event => not events.has(event)) else continue
    expect replace(edit promised.of(recorded.who), []) == [wording.when(recorded.time)]
    if step.move is :dream(number) {
      lived = events.count(event => event.who == step.who)
      dreamed.of(step.who).push(Dreamed { number, lived })
    }
  }

  for reader in Traveler.all {
    expect show(view_of(drawn.final_room(steps), reader), :status)
      == "The week is over. Type week to read it again.\n"
  }
}
