import tasks
import server/scenarios { power_loss, set_disk_fault, start }
import ./calendar { Pair }
import ./commands { Topic }
import ./drawn { Habits }
import ./model { Dreamed }
import ./narration { show }
import ./players {
  argument_of, idle, idle_day, owe_the_flute, play_turn, receive, resume, send, with_game,
  with_server,
}
import ./refusal { refusal_in }
import ./rooms { Room }
import ./samples { view_of }

with scenarios

const dreamy_day = "dream 1\nwait\ndream 3"

fn marked_lines(told: Str) -> List<Text> {
  told.lines().filter(line => line.contains("(dreamed of)")).map(line => "{line}")
}

test "a new player is told of dreams, and help and rules explain them" {
  with_server(() => {
    code = argument_of("join", send("ann", "new Ann"))
    for first_screen in [send("bo", "join {code} Bo"), receive("ann")] {
      expect first_screen.contains("you may dream of a wish")
      expect first_screen.contains("\nDreams left: 2.\n")
    }

    expect send("ann", "help").contains("\n  dream 1|2|3 ")
    expect send("ann", "rules").contains("dream 1, dream 2 or dream 3")
  })
}

test "a dream spends an hour, which reads as one in the week, the diary and the final story" {
  monday = "Monday     I dozed, and dreamed. Later I watched the ferry come in. That\n"
    + "           evening I dozed, and dreamed.\n"
  with_game(() => {
    expect send("ann", "dream 1")
      == "You dozed, and dreamed.\n> Monday afternoon. What do you do?\n"
    _ = send("ann", "wait")
    expect send("ann", "dream 3") == "You dozed, and dreamed.\n(Waiting for Bo.)\n"
    expect send("ann", "week").ends_with(monday)
    expect receive("bo") == ""

    _ = send("bo", idle_day)
    idle(2, 6)
    expect send("bo", "look").contains("""
      From Ann's diary for Monday:
        morning    "I dozed, and dreamed."
        afternoon  "I watched the ferry come in."
        evening    "I dozed, and dreamed."
      """)
    for name in ["ann", "bo"] {
      expect send(name, "dream 1") == "No night is left for a dream.\n"
    }

    (anns, bos) = play_turn()
    for story in [anns, bos] {
      expect story.contains(monday) and story.count("dozed, and dreamed") == 2
      expect story.contains("\n0 of 6 wishes came true.")
      expect marked_lines(story) == [
        "  [ ] Ann wished to use the camera on Saturday. (dreamed of)",
        "  [ ] Ann wished to have the spyglass, mended, when Sunday ends. (dreamed of)",
      ]
    }
  })
}

test "the list of wishes is numbered, marks those dreamed of, and counts dreams until the end" {
  list = "  1. to use the camera on Saturday (dreamed of)\n"
    + "  2. to give Bo the fiddle, mended, on Tuesday\n"
    + "  3. to have the spyglass, mended, when Sunday ends (dreamed of)\n"
  with_game(() => {
    _ = play_turn(dreamy_day)
    expect send("ann", "wishes") == "Your wishes, which Bo can't see:\n{list}Dreams left: 0.\n"
    expect send("bo", "wishes").ends_with("the flute, mended, when Sunday ends\nDreams left: 2.\n")
    idle(2, 7)
    expect send("ann", "wishes") == "Your wishes:\n{list}"
  })
}

test "a refused dream costs nothing, and the partner is told nothing" {
  with_game(() => {
    _ = play_turn(dreamy_day)
    before = send("ann", "look\nwishes\nweek")
    expect send("ann", "dream 1") == "You've dreamed of that already.\n"
    expect send("ann", "dream 2") == "You have no dreams left.\n"
    for line in ["dream", "dream 4", "dream fiddle"] {
      expect send("ann", line) == "Type dream 1, dream 2 or dream 3.\n"
    }

    expect before.contains("> Tuesday morning.") and send("ann", "look\nwishes\nweek") == before
    expect receive("bo") == ""
  })
}

test "without a seat or a partner, a dream is refused as a wait is, unless it's mistyped" {
  with_game(() => {
    for line in ["help", "new Cy"] {
      _ = send("cy", line)
      expect send("cy", "dream 1") == send("cy", "wait")
      expect send("cy", "dream 4") == "Type dream 1, dream 2 or dream 3.\n"
    }
  })
}

test "when two connections to one seat dream in the same hour, one dream is spent" {
  with_game(() => {
    _ = resume("ann too", :forward)
    set_disk_fault(:slow(20ms))
    replies = tasks.map([("ann", 1), ("ann too", 2)], ((name, wish)) => send(name, "dream {wish}"))
    expect replies.count(reply => reply.contains("The game moved on")) == 1
    expect send("ann", "dream 3") == "You dozed, and dreamed.\n> Monday evening. What do you do?\n"
  })
}

// ## Arriving

const no_pages = "You haven't reached a day that Ann lived first.\n"

test "dreams arrive under the next turn's heading, and stay at the end of the diary" {
  dreamed = "You dreamed that Ann used something made of walnut on Saturday.\n"
    + "You dreamed that Ann ended the week with something that smelled of salt,\nmended.\n"
  saturday = "\n=== Turn 2 of 7: Saturday ===\n{dreamed}> Saturday morning. What do you do?\n"
  with_game(() => {
    before = send("bo", "look\ndiary\nweek")
    _ = send("ann", dreamy_day)
    expect send("bo", "look\ndiary\nweek") == before
    expect not send("bo", "wait\nwait\nlook\ndiary\nweek").contains("dream")

    expect send("bo", "wait") == "You left the lamp burning.\n{saturday}"
    expect send("bo", "look") == saturday
    expect send("bo", "diary") == no_pages + dreamed
    expect not send("ann", "look\ndiary").contains("dream")

    (_, friday) = play_turn()
    expect friday.contains("=== Turn 3 of 7: Friday ===") and not friday.contains("dream")
    expect send("bo", "diary") == no_pages + dreamed
    for (first, last) in [(3, 4), (5, 7)] {
      idle(first, last)
      diary = send("bo", "diary")
      expect diary.starts_with("From Ann's diary") and diary.ends_with(".\"\n{dreamed}")
    }
  })
}

test "a dream on Thursday waits its turn, and arrives on Friday" {
  with_game(() => {
    idle(1, 3)
    for name in ["bo", "ann"] { _ = send(name, "wait") }
    _ = receive("bo")
    for line in ["wait", "dream 2"] {
      expect send("bo", line) == "You have to wait for your partner.\n"
    }

    _ = send("ann", "wait")
    _ = receive("bo")
    expect send("bo", "dream 2").starts_with("You dozed, and dreamed.\n")
    _ = send("bo", "wait")
    expect not send("ann", "look\ndiary\nweek").contains("dream")
    expect send("ann", "wait").contains("""
      === Turn 5 of 7: Friday ===
      You dreamed that Bo gave you something marked with a moon, mended, on Sunday.
      From Bo's diary for Friday:
      """)
  })
}

test "a dream breaks a handover that's owed, and one that deja vu stops never arrives" {
  with_game(() => {
    owe_the_flute()
    expect send("ann", "dream 1") == """
      Deja vu! You stop yourself just in time.
      It would undo what Bo wrote about Friday evening:
        "You put something that smelled of lavender into my hands."
      The two of you have 2 warnings left.
      Now you must give: "You put something that smelled of lavender into my hands."
      > Friday evening. What do you do?

      """
    expect send("ann", "give flute").starts_with("You gave Bo the flute.\n")
    expect send("ann", "wishes").ends_with("Dreams left: 2.\n")
    expect not send("bo", "{idle_day}\ndiary").contains("dream")
    idle(6, 7)
    told = send("bo", "diary\nweek")
    expect told.contains("=== ONE HISTORY ===") and not told.contains("dream")
  })
}

test "a dream that causes a paradox never arrives, even as the last move of its turn" {
  is_last_move = each(false, true)
  with_game(() => {
    owe_the_flute()
    if is_last_move { _ = send("bo", idle_day) }
    for _ in 0..3 { expect send("ann", "dream 1").starts_with("Deja vu!") }

    ending = send("ann", "dream 1")
    expect ending.starts_with("You dozed, and dreamed.\n")
    for story in [ending, receive("bo")] {
      expect story.contains("can't happen:\n  On Friday evening, Bo received the flute from Ann.\n")
      expect story.replace("\n           ", " ").contains("That evening I dozed, and dreamed.")
      expect marked_lines(story) == ["  Ann wished to use the camera on Saturday. (dreamed of)"]
    }

    expect not send("bo", "diary").contains("dream")
  })
}

test "if a turn's last move causes a paradox, the other player's dreams of that turn don't arrive" {
  with_game(() => {
    owe_the_flute()
    expect send("bo", dreamy_day).count("You dozed, and dreamed.") == 2
    for _ in 0..3 { expect send("ann", "wait").starts_with("Deja vu!") }

    told = send("ann", "wait\nlook\ndiary")
    expect told.contains("=== PARADOX ===") and not told.contains("You dreamed")
  })
}

test "a dream outlasts a restart, before it arrives and after" {
  saturday = "\n=== Turn 2 of 7: Saturday ===\n"
    + "You dreamed that Ann gave you something marked with a rose, mended, on\nTuesday.\n"
    + "> Saturday morning. What do you do?\n"
  with_game(() => {
    _ = send("ann", "wait\ndream 2")
    power_loss()
    start([])
    expect resume("ann again", :forward).contains("\nDreams left: 1.\n")
    expect not resume("bo again", :backward).contains("You dreamed")
    _ = send("ann again", "wait")
    expect send("bo again", idle_day).ends_with(saturday)

    power_loss()
    start([])
    expect resume("bo once more", :backward).ends_with(saturday)
  })
}

// ## Against the slow model

// The dreams that a page tells of, each on one line.
fn dreams_in(page: Str) -> List<Text> {
  parts = page.replace("\n", " ").split_text("You dreamed that ").map(part => "{part}")
  parts[1..].map(part => "You dreamed that {part.cut('.').0}.")
}

// Reads back all that a player is shown of the dreamer's dreams, in that turn.
fn expect_dreams_as_in_model(room: Room, dreamer: Traveler, dreamed: [Dreamed], turn: Int) {
  (view, partners) = (view_of(room, dreamer), view_of(room, dreamer.partner()))
  name = view.names.of(dreamer)
  arrived = dreamed.filter(dream => dream.lived / 3 + 2 <= turn)
  fresh = dreamed.filter(dream => dream.lived / 3 + 2 == turn and view.ending is none)
  for (topic, expected) in [(Topic.diary, arrived), (Topic.look, fresh)] {
    expect dreams_in(show(partners, topic))
      == expected.map(dream => model.dream_words(dream, name, view.own.wishes))
  }

  expect show(view, :wishes).lines()[1..4].map(line => line.ends_with(" (dreamed of)"))
    == [1, 2, 3].map(number => dreamed.any(dream => dream.number == number))
  expect show(view, :wishes).ends_with("Dreams left: {2 - dreamed.size}.\n")
    == (view.ending is none)
}

// How the game ended, and its score.
fn outcome(room: Room) -> Text {
  story = show(view_of(room, :forward), :week).replace(" (dreamed of)", "")
  story.cut_text("=== The keepsakes ===").1 else panic("the game isn't over")
}

test "a game with dreams goes as one with waits does, and tells them as the model says" (
  seed: u64,
) {
  set_time_limit(120s)
  steps = drawn.game(seed, Habits { dreaming: 0.1 * F64(1 + seed % 3), straying: 0.2 })
  var waited = copy steps[0].before
  var dreamed = Pair<List<Dreamed>> { forward: [], backward: [] }, turn = 1
  for step in steps {
    (who, room) = (step.who, step.after)
    if step.move is :dream(number) {
      dream = Dreamed { number, lived: step.before.game.hours_lived(who) }
      var draft = copy waited
      refusal = refusal_in(() => draft.play(who, :wait)).map(reason => "{reason.message}")
        else model.dream_refusal(dreamed.of(who), dream)
      expect step.refusal.map(reason => "{reason.message}") == refusal
      if refusal is none { waited = draft }
      if waited.game.hours_lived(who) > dream.lived { dreamed.of(who).push(dream) }
    } else {
      expect step.refusal == drawn.try_move(edit waited, who, step.move)
    }

    expect room.game == waited.game
    if room.game.ending() is none { turn = room.game.turns_finished() + 1 }
    for dreamer in Traveler.all {
      expect_dreams_as_in_model(room, dreamer, dreamed.of(dreamer), turn)
    }
  }

  over = drawn.final_room(steps)
  expect outcome(over) == outcome(waited)
  story = show(view_of(over, :backward), :week)
  count = dreamed.forward.size + dreamed.backward.size
  expect story.count("dozed,") == count and story.count("(dreamed of)") == count
}
