// Helpers for playing a game over the server's connections, with the same deal each time.
import server/scenarios { write_bytes }
import ./calendar { Pair, Traveler }
import ./state
import ./wishes { Wish }

const deal = Pair<List<Wish>> {
  forward: [:use(:camera, :saturday), :give(:fiddle, :tuesday), :keep(:spyglass)],
  backward: [:use(:fiddle, :friday), :give(:spyglass, :sunday), :keep(:flute)],
}

// Sends lines on the named connection, which stays open, and returns what arrives.
pub fn send(connection: Str, lines: Str) -> Text {
  write_bytes(connection, "{lines}\n", 1s).bytes().utf8_lossy()
}

pub fn receive(connection: Str) -> Text { write_bytes(connection, "", 1s).bytes().utf8_lossy() }

pub fn resume(connection: Str, who: Traveler) -> Text {
  send(connection, "resume {state.key_to("game", who)}")
}

// Seats "ann" on Monday and "bo" on Sunday.
pub fn with_game(scenario: fn()) {
  scenarios.run(
    () => state.serve_games(["game"], [deal]),
    () => {
      _ = resume("ann", :forward)
      _ = resume("bo", :backward)
      scenario()
    },
  )
}

pub const idle_day = "wait\nwait\nwait"

// Plays a turn that isn't Thursday's, and returns what Ann and then Bo are told as it ends.
pub fn play_turn(anns: Str = idle_day, bos: Str = idle_day) -> (Text, Text) {
  _ = send("ann", anns)
  told = send("bo", bos)
  (receive("ann"), told)
}

// Both wait, from the start of the first of those turns to the end of the last.
pub fn idle(first: Int, last: Int) {
  for turn in first..=last {
    if turn == 4 {
      for name in ["bo", "ann", "ann", "bo", "bo", "ann"] { _ = send(name, "wait") }
      _ = receive("bo")
    } else {
      _ = play_turn()
    }
  }
}

// Ann finds the flute on Monday morning, and Bo receives it on Friday evening. Plays up to her
// Friday evening.
pub fn owe_the_flute() {
  _ = play_turn("find flute\nwait\nwait")
  idle(2, 2)
  _ = play_turn(bos: "wait\nwait\nreceive flute")
  idle(4, 4)
  _ = send("ann", "wait\nwait")
}
