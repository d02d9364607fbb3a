// Helpers for playing over a server's connections, on a simulated network, disk and clock.
import fake_net
import server/listener
import server/rate
import server/rules
import server/saved_state
import server/scenarios { write_bytes }
import ./calendar { Pair, Traveler }
import ./main
import ./rooms { Room }
import ./state { database, plant_room }
import ./talk
import ./wishes { Wish }

// ## Connections

// Sends lines on the named connection, which stays open, and returns what arrives.
pub fn send(connection: Str, lines: Str) -> Text {
  write_bytes(connection, "{lines}\n", 10s).bytes().utf8_lossy()
}

pub fn receive(connection: Str) -> Text { write_bytes(connection, "", 1s).bytes().utf8_lossy() }

// Two public addresses. The named connections come from a local one.
pub const home = fake_net.nth_address(1)
pub const guesser = fake_net.nth_address(3)

// Connects from that address, sends one line and quits. Returns all that the server said.
pub fn visit_from(address: Str, line: Str) -> Text {
  fake_net.at(address)
  :ok(socket) = Net.connect("127.0.0.1", scenarios.port) else panic("the server isn't listening")
  _ = Net.write(socket, "{line}\nquit\n")

  var told = List<u8>()
  while Net.read(socket, edit told, 4096) is :ok(_) {}
  told.utf8_lossy()
}

// Returns what the server told the player to type after that command.
pub fn argument_of(command: Str, told: Str) -> Text {
  found =
    told.lines().last_where(line => line.starts_with("  {command} ")) else panic("no such line")
  found.words().get(1) else panic("no argument")
}

// Whether there's a wish for today depends on the deal.
pub fn without_wishes(told: Str) -> Text {
  told.split('\n').filter(line => not line.starts_with("Today's the day")).join("\n")
}

// ## The real server

pub fn with_server(scenario: fn()) {
  scenarios.run(main.main, settings: ["--listen", "127.0.0.1:8090"], scenario)
}

// Seats "ann" on Monday and "bo" on Sunday, and returns their keys.
pub fn start_game() -> (Text, Text) {
  invitation = send("ann", "new Ann")
  arrival = send("bo", "join {argument_of("join", invitation)} Bo")
  expect arrival.ends_with("> Sunday morning. What do you do?\n")
  expect receive("ann").ends_with("> Monday morning. What do you do?\n")
  (argument_of("resume", invitation), argument_of("resume", arrival))
}

// ## A server with chosen wishes

pub fn key_to(code: Str, who: Traveler) -> Text { "{code}-{who.name}" }

// Like main, but with Ann and Bo seated in a game under each code. The real one deals at random, so
// a test can't choose its wishes.
pub fn serve_games(codes: [Str], deals: [Pair<List<Wish>>]) -> u8 {
  with saved_state.Store = database.open_in("data"), rate.Rates = rate.Meter() {
    database.upkeep().run(() => {
      for at, code in codes {
        if database.state().has_room(code) { continue }  // This is a restart.
        var room = Room(deals[at])
        room.sit(:forward, "Ann", key_to(code, :forward))
        room.sit(:backward, "Bo", key_to(code, :backward))
        database.change(
          rules.no_caller(),
          (state, tx) => plant_room(edit state, code, room, tx.now),
        )
      }

      _ = listener.serve(
        "127.0.0.1",
        8090,
        talk.options,
        _ => {},
        connection => talk.handle_connection(edit connection),
        talk.send_goodbye,
      )
    })
  }

  0
}

const deal = Pair<List<Wish>> {
  forward: [:use(:camera, :saturday), :give(:fiddle, :tuesday), :keep(:spyglass)],
  backward: [:use(:fiddle, :friday), :give(:spyglass, :sunday), :keep(:flute)],
}

pub fn resume(connection: Str, who: Traveler) -> Text {
  send(connection, "resume {key_to("game", who)}")
}

// Seats "ann" on Monday and "bo" on Sunday.
pub fn with_game(scenario: fn()) {
  scenarios.run(
    () => serve_games(["game"], [deal]),
    () => {
      _ = resume("ann", :forward)
      _ = resume("bo", :backward)
      scenario()
    },
  )
}

// ## Playing turns

pub const idle_day = "wait\nwait\nwait"

// Plays a turn that isn't Thursday's, and returns what Ann and then Bo are told as it ends.
pub fn play_turn(anns: Str = idle_day, bos: Str = idle_day) -> (Text, Text) {
  _ = send("ann", anns)
  told = send("bo", bos)
  (receive("ann"), told)
}

// Both wait, from the start of the first of those turns to the end of the last.
pub fn idle(first: Int, last: Int) {
  for turn in first..=last {
    if turn == 4 {
      for name in ["bo", "ann", "ann", "bo", "bo", "ann"] { _ = send(name, "wait") }
      _ = receive("bo")
    } else {
      _ = play_turn()
    }
  }
}

// Ann finds the flute on Monday morning, and Bo receives it on Friday evening. Plays up to her
// Friday evening.
pub fn owe_the_flute() {
  _ = play_turn("find flute\nwait\nwait")
  idle(2, 2)
  _ = play_turn(bos: "wait\nwait\nreceive flute")
  idle(4, 4)
  _ = send("ann", "wait\nwait")
}
