// Plays games with dreams over the server's connections, with the same deal each time.
import tasks
import server/scenarios { set_disk_fault, write_bytes }
import ./calendar { Pair }
import ./state

with scenarios

const deal = Pair<List<Wish>> {
  forward: [:use(:camera, :saturday), :give(:fiddle, :tuesday), :keep(:spyglass)],
  backward: [:use(:fiddle, :friday), :give(:spyglass, :sunday), :keep(:flute)],
}

// Sends lines on the named connection, which stays open, and returns what arrives.
fn send(connection: Str, lines: Str) -> Text {
  write_bytes(connection, "{lines}\n", 1s).bytes().utf8_lossy()
}

fn receive(connection: Str) -> Text { write_bytes(connection, "", 1s).bytes().utf8_lossy() }

fn resume(connection: Str, who: Traveler) -> Text {
  send(connection, "resume {state.key_to("game", who)}")
}

// Seats "ann" on Monday and "bo" on Sunday.
fn with_game(scenario: fn()) {
  scenarios.run(
    () => state.serve_games(["game"], [deal]),
    () => {
      _ = resume("ann", :forward)
      _ = resume("bo", :backward)
      scenario()
    },
  )
}

const idle_day = "wait\nwait\nwait"
const dreamy_day = "dream 1\nwait\ndream 3"

// Plays a turn that isn't Thursday's, and returns what Ann and then Bo are told as it ends.
fn play_turn(anns: Str = idle_day, bos: Str = idle_day) -> (Text, Text) {
  _ = send("ann", anns)
  told = send("bo", bos)
  (receive("ann"), told)
}

// Both wait, from the start of the first of those turns to the end of the last.
fn idle(first: Int, last: Int) {
  for turn in first..=last {
    if turn == 4 {
      for name in ["bo", "ann", "ann", "bo", "bo", "ann"] { _ = send(name, "wait") }
      _ = receive("bo")
    } else {
      _ = play_turn()
    }
  }
}

test "a dream spends an hour, which reads as one in the week, the diary and the final story" {
  monday = "Monday     I dozed, and dreamed. Later I watched the ferry come in. That\n"
    + "           evening I dozed, and dreamed.\n"
  with_game(() => {
    expect send("ann", "dream 1")
      == "You dozed, and dreamed.\n> Monday afternoon. What do you do?\n"
    _ = send("ann", "wait")
    expect send("ann", "dream 3") == "You dozed, and dreamed.\n(Waiting for Bo.)\n"
    expect send("ann", "week").ends_with(monday)
    expect receive("bo") == ""

    _ = send("bo", idle_day)
    idle(2, 6)
    expect send("bo", "look").contains("""
      From Ann's diary for Monday:
        morning    "I dozed, and dreamed."
        afternoon  "I watched the ferry come in."
        evening    "I dozed, and dreamed."
      """)
    for name in ["ann", "bo"] {
      expect send(name, "dream 1") == "No night is left for a dream.\n"
    }

    (anns, bos) = play_turn()
    for story in [anns, bos] {
      expect story.contains(monday) and story.count("dozed, and dreamed") == 2
      expect story.contains("\n0 of 6 wishes came true.")
    }
  })
}

test "a refused dream costs nothing, and the partner is told nothing" {
  with_game(() => {
    _ = play_turn(dreamy_day)
    before = send("ann", "look\nwishes\nweek")
    expect send("ann", "dream 1") == "You've dreamed of that already.\n"
    expect send("ann", "dream 2") == "You have no dreams left.\n"
    for line in ["dream", "dream 4", "dream fiddle"] {
      expect send("ann", line) == "Type dream 1, dream 2 or dream 3.\n"
    }

    expect before.contains("> Tuesday morning.") and send("ann", "look\nwishes\nweek") == before
    expect receive("bo") == ""
  })
}

test "without a seat or a partner, a dream is refused as a wait is, unless it's mistyped" {
  with_game(() => {
    for line in ["help", "new Cy"] {
      _ = send("cy", line)
      expect send("cy", "dream 1") == send("cy", "wait")
      expect send("cy", "dream 4") == "Type dream 1, dream 2 or dream 3.\n"
    }
  })
}

test "when two connections to one seat dream in the same hour, one dream is spent" {
  with_game(() => {
    _ = resume("ann too", :forward)
    set_disk_fault(:slow(20ms))
    replies = tasks.map([("ann", 1), ("ann too", 2)], ((name, wish)) => send(name, "dream {wish}"))
    expect replies.count(reply => reply.contains("The game moved on")) == 1
    expect send("ann", "dream 3") == "You dozed, and dreamed.\n> Monday evening. What do you do?\n"
  })
}
