// These tests run the real main on a simulated network, disk and clock.
import tasks
import server/scenarios {
  checkpoint, move_clock, power_loss, send_sigterm, set_disk_fault, start, wait, write_bytes,
}
import ./game { Game }
import ./players {
  argument_of, guesser, home, receive, send, start_game, visit_from, with_server, without_wishes,
}
import ./samples

with scenarios

// ## Seats and keys

test "when two people take the same invitation at once, one gets the seat" {
  with_server(() => {
    code = argument_of("join", send("ann", "new Ann sunday"))
    replies =
      simulate(only: [], () => tasks.map(["Bo", "Cy"], name => send(name, "join {code} {name}")))
    expect replies.count(reply => reply.ends_with("> Monday morning. What do you do?\n")) == 1
    expect replies.count(reply => reply.ends_with("already has its two players.\n")) == 1
  })
}

test "a key brings a player back to their own seat" {
  with_server(() => {
    (_, key) = start_game()
    expect write_bytes("bo", "quit\n", 1s).is_closed()
    expect send("bo again", "resume {key}").ends_with("> Sunday morning. What do you do?\n")
    expect send("bo again", "new Bo") == "You're in a game already. Connect again for another.\n"
  })
}

test "a player who was away when the last warning was spent is told on coming back" {
  with_server(() => {
    (_, key) = start_game()
    _ = send("bo", "find flute\nquit")
    for _ in 0..3 { expect send("ann", "find flute").starts_with("Deja vu!") }
    expect send("bo again", "resume {key}").contains("The two of you have no warnings left.")
  })
}

test "a wrong code or key closes the connection, and an invitation isn't a key" {
  with_server(() => {
    (key, _) = start_game()
    code = key.cut('-').0
    for line in ["join {code}0 Cy", "resume {code}", "resume {code}-", "resume {key}0"] {
      reply = write_bytes(line, "{line}\n", 1s)
      expect reply.bytes().ends_with("No game here has that code or key.\n")
      expect reply.is_closed()
    }
  })
}

test "nothing can be played or shown without a seat and a partner" {
  with_server(() => {
    for line in ["wait", "look"] {
      expect send("ann", line).contains("You aren't in a game yet.")
    }

    _ = send("ann", "new Ann")
    for line in ["wait", "look"] { expect send("ann", line).starts_with("The week begins when") }
  })
}

// ## Playing

test "each game is dealt its own wishes" {
  with_server(() => {
    deals = List.filled_by(10, count => {
      code = argument_of("join", send("ann {count}", "new Ann"))
      _ = send("bo {count}", "join {code} Bo")
      send("bo {count}", "wishes")
    })

    expect Set.of(deals).size >= 5
  })
}

test "two players live a whole week, and both are told its story" {
  with_server(() => {
    _ = start_game()
    plan = samples.history_of(samples.flute_story)
    var mirror = Game(), told = ""
    while mirror.ending() is none {
      expect not told.contains("wished to")
      move = samples.next_move(mirror, plan)
      mirror.play(move.who, move.deed)
      told = send(if move.who is :forward { "ann" } else { "bo" }, samples.line_for(move.deed))
    }

    for story in [told, receive("ann"), send("bo", "week")] {
      expect story.contains("as Ann lived it") and story.contains("as Bo lived it")
      expect story.contains("Ann gave Bo the flute.") and story.contains("=== ONE HISTORY ===")
    }

    expect send("ann", "wait") == "The week is over. Type week to read it again.\n"
  })
}

test "each topic shows its own page, and none shows a deed that the partner has just recorded" {
  with_server(() => {
    _ = start_game()
    pages = [
      ("look", "=== Turn 1 of 7: Monday ==="),
      ("wishes", "Your wishes, which Bo can't see:"),
      ("keepsakes", "mended by"),
      ("diary", "You haven't reached a day that Bo lived first."),
      ("week", "Ann has recorded nothing."),
    ]
    before = pages.map(((topic, _)) => send("ann", topic))
    for at, (_, words) in pages { expect before[at].contains(words) }

    expect send("bo", "find flute").starts_with("You found the flute")
    expect pages.map(((topic, _)) => send("ann", topic)) == before
  })
}

test "lines that are sent ahead are played in the hours that follow, even on a new day" {
  with_server(() => {
    _ = start_game()
    _ = send("bo", "wait\nwait\nwait")
    expect send("ann", "wait\nwait\nwait\nwait").ends_with("> Tuesday afternoon. What do you do?\n")
  })
}

test "lines that are sent ahead are played even after a deja vu" {
  with_server(() => {
    _ = start_game()
    _ = send("bo", "find flute")
    told = send("ann", "find flute\nfind flute\nfind flute\nfind flute")
    expect told.count("Deja vu!") == 3 and told.contains("=== PARADOX ===")
  })
}

// ## Races and failures

test "games that are played at once leave each other alone, and a key opens no other game" {
  with_server(() => {
    (ann_key, _) = start_game()
    invitation = send("cy", "new Cy")
    code = argument_of("join", invitation)
    _ = send("di", "join {code} Di")
    _ = receive("cy")

    moves = [("ann", "find flute"), ("cy", "find locket"), ("di", "find flute")]
    replies = simulate(only: [], () => tasks.map(moves, ((name, line)) => send(name, line)))
    expect replies.all(reply => reply.starts_with("You found the "))
    expect receive("bo") == ""
    expect send("bo", "week") == "\nBo has recorded nothing.\n"
    for (name, line) in moves {
      expect send(name, "look").contains("\nYou have the {line.trim_prefix("find ")}.\n")
    }

    secret = ann_key.cut('-').1 else panic("a key has two parts")
    expect send("thief", "resume {code}-{secret}").ends_with("No game here has that code or key.\n")
  })
}

test "when both find one keepsake at once, only one of them has it" {
  with_server(() => {
    _ = start_game()
    replies = simulate(only: [], () => tasks.map(["ann", "bo"], name => send(name, "find flute")))
    expect replies.count(reply => reply.contains("You found the flute")) == 1
  })
}

test "when two connections to one seat answer the same hour, one deed is recorded" {
  with_server(() => {
    (key, _) = start_game()
    _ = send("ann too", "resume {key}")
    set_disk_fault(:slow(20ms))
    replies = tasks.map(["ann", "ann too"], name => send(name, "wait"))
    expect replies.count(reply => reply.contains("The game moved on")) == 1
    expect send("ann", "look").ends_with("> Monday afternoon. What do you do?\n")
  })
}

test "whatever fails, a deed that a player was told of stays recorded" {
  with_server(() => {
    (key, _) = start_game()
    reply = simulate(() => send("ann", "find flute"))
    power_loss()
    start([])

    scene = without_wishes(send("ann again", "resume {key}"))
    is_recorded = scene.ends_with("You have the flute.\n> Monday afternoon. What do you do?\n")
    is_dropped = scene.ends_with("===\n> Monday morning. What do you do?\n")
    expect is_recorded or (is_dropped and not reply.contains("You found"))
  })
}

// ## Limits

test "a game is kept for thirty days after its last move" {
  with_server(() => {
    (key, _) = start_game()
    for (visit, days) in [("first", 29), ("second", 29), ("third", 30)] {
      move_clock(24h * days)
      wait(61m, jumps: 10)
      reply = send(visit, "resume {key}\nwait")
      expect reply.ends_with(
        if days < 30 { "What do you do?\n" } else { "has that code or key.\n" }
      )
    }
  })
}

test "one address can start two hundred games in a day" {
  with_server(() => {
    for count in 1..=201 {
      expect send("{count}", "new Ann\nquit").contains("too many tries") == (count > 200)
    }

    expect visit_from(home, "new Cy").contains("  join ")
    wait(25h, jumps: 10)
    expect send("next day", "new Ann").contains("  join ")
  })
}

test "guessing at codes is slowed, even when a guess is right, and only for the guesser" {
  with_server(() => {
    (key, _) = start_game()
    codes = ["cy", "di"].map(name => argument_of("join", send(name, "new Cy")))

    replies = tasks.map_index(40, guess => visit_from(guesser, "join {guess} Eve"))
    expect replies.count(reply => reply.contains("No game here has that code or key.")) == 30
    expect replies.count(reply => reply.contains("too many tries")) == 10
    expect visit_from(guesser, "join {codes[0]} Eve").contains("too many tries")

    expect visit_from(guesser, "resume {key}").contains("What do you do?")
    expect visit_from(home, "join {codes[0]} Flo").contains("What do you do?")
    wait(2s)
    expect visit_from(guesser, "join {codes[1]} Eve").contains("What do you do?")
  })
}

// ## Closing a connection

test "a mistyped line leaves the connection open" {
  with_server(() => {
    expect send("ann", "nwe Ann").ends_with("That isn't a command. Type help for the list.\n")
    expect send("ann", "new Ann").contains("  join ")
  })
}

test "a line that's too long closes the connection" {
  with_server(() => {
    reply = write_bytes("ann", "{"a".repeat(300)}\n", 1s)
    expect reply.bytes().ends_with("That line is too long.\n")
    expect reply.is_closed()
  })
}

test "silence closes a connection after ten minutes, or two hours with a seat" {
  with_server(() => {
    is_seated = each(false, true)
    _ = send("ann", if is_seated { "new Ann" } else { "help" })
    wait(if is_seated { 119m } else { 9m }, jumps: 10)
    expect receive("ann") == ""
    wait(2m, jumps: 10)
    expect receive("ann") == "You've been quiet for a while. Goodbye for now.\n"
  })
}

test "a line that's begun has five minutes to end, even with a seat" {
  with_server(() => {
    _ = send("ann", "new Ann")
    _ = write_bytes("ann", "loo", 1s)
    wait(4m, jumps: 10)
    expect receive("ann") == ""
    wait(2m, jumps: 10)
    expect receive("ann") == "You've been quiet for a while. Goodbye for now.\n"
  })
}

test "a shutdown doesn't wait for an idle player" {
  with_server(() => {
    _ = send("ann", "new Ann")
    since = checkpoint()
    send_sigterm()
    expect since.exit_codes() == [0]
    expect checkpoint().at - since.at < 1000
  })
}

test "a shutdown tells both players that their game is saved, and closes their connections" {
  with_server(() => {
    _ = start_game()
    since = checkpoint()
    send_sigterm()
    for connection in ["ann", "bo"] {
      reply = write_bytes(connection, "", 1s)
      expect reply.bytes().utf8_lossy() == "The server is stopping. Your game is saved.\n"
      expect reply.is_closed()
    }

    expect since.exit_codes() == [0]
  })
}
