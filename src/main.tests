// These tests run the real main on a simulated network, disk and clock.
import tasks
import server/scenarios { checkpoint, send_sigterm, write_bytes }

with scenarios

fn with_server(scenario: fn()) {
  scenarios.run(main, settings: ["--listen", "127.0.0.1:8090"], scenario)
}

// Sends a line on the named connection, which stays open, and returns what arrives.
fn send(connection: Str, line: Str) -> Text {
  write_bytes(connection, "{line}\n", 10s).bytes().utf8_lossy()
}

fn receive(connection: Str) -> Text { write_bytes(connection, "", 1s).bytes().utf8_lossy() }

// Returns what the server told the player to type after that command.
fn argument_of(command: Str, told: Str) -> Text {
  found =
    told.lines().last_where(line => line.starts_with("  {command} ")) else panic("no such line")
  found.words().get(1) else panic("no argument")
}

// Seats "ann" on Monday and "bo" on Sunday, and returns their keys.
fn start_game() -> (Text, Text) {
  invitation = send("ann", "new Ann")
  arrival = send("bo", "join {argument_of("join", invitation)} Bo")
  expect arrival.ends_with("> Sunday morning. What do you do?\n")
  expect receive("ann").ends_with("> Monday morning. What do you do?\n")
  (argument_of("resume", invitation), argument_of("resume", arrival))
}

test "when two people take the same invitation at once, one gets the seat" {
  with_server(() => {
    code = argument_of("join", send("ann", "new Ann sunday"))
    replies =
      simulate(only: [], () => tasks.map(["Bo", "Cy"], name => send(name, "join {code} {name}")))
    expect replies.count(reply => reply.ends_with("> Monday morning. What do you do?\n")) == 1
    expect replies.count(reply => reply.ends_with("already has its two players.\n")) == 1
  })
}

test "a key brings a player back to their own seat" {
  with_server(() => {
    (_, key) = start_game()
    expect write_bytes("bo", "quit\n", 1s).is_closed()
    expect send("bo again", "resume {key}").ends_with("> Sunday morning. What do you do?\n")
    expect send("bo again", "new Bo") == "You're in a game already. Connect again for another.\n"
  })
}

test "a wrong code or key closes the connection, and an invitation isn't a key" {
  with_server(() => {
    (key, _) = start_game()
    code = key.cut('-').0
    for line in ["join {code}0 Cy", "resume {code}", "resume {code}-", "resume {key}0"] {
      reply = write_bytes(line, "{line}\n", 1s)
      expect reply.bytes().ends_with("No game here has that code or key.\n")
      expect reply.is_closed()
    }
  })
}

test "a mistyped line leaves the connection open" {
  with_server(() => {
    expect send("ann", "nwe Ann").ends_with("That isn't a command. Type help for the list.\n")
    expect send("ann", "new Ann").contains("  join ")
  })
}

test "a line that's too long closes the connection" {
  with_server(() => {
    reply = write_bytes("ann", "{"a".repeat(300)}\n", 1s)
    expect reply.bytes().ends_with("That line is too long.\n")
    expect reply.is_closed()
  })
}

test "a shutdown doesn't wait for an idle player" {
  with_server(() => {
    _ = send("ann", "new Ann")
    since = checkpoint()
    send_sigterm()
    expect since.exit_codes() == [0]
    expect checkpoint().at - since.at < 1000
  })
}
