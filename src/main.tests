// These tests run the real main on a simulated network, disk and clock.
import tasks
import server/scenarios {
  checkpoint, move_clock, power_loss, send_sigterm, set_disk_fault, start, stored_rows, wait,
  write_bytes,
}
import ./game { Game }
import ./players {
  argument_of, guesser, home, receive, send, start_game, visit_from, with_server, without_wishes,
}
import ./samples

with scenarios

test "when two people take the same invitation at once, one gets the seat" {
  with_server(() => {
    code = argument_of("join", send("ann", "new Ann sunday"))
    replies =
      simulate(only: [], () => tasks.map(["Bo", "Cy"], name => send(name, "join {code} {name}")))
    expect replies.count(reply => reply.ends_with("> Monday morning. What do you do?\n")) == 1
    expect replies.count(reply => reply.ends_with("already has its two players.\n")) == 1
  })
}

test "a key brings a player back to their own seat" {
  with_server(() => {
    (_, key) = start_game()
    expect write_bytes("bo", "quit\n", 1s).is_closed()
    expect send("bo again", "resume {key}").ends_with("> Sunday morning. What do you do?\n")
    expect send("bo again", "new Bo") == "You're in a game already. Connect again for another.\n"
  })
}

test "a player who was away when the last warning was spent is told on coming back" {
  with_server(() => {
    (_, key) = start_game()
    _ = send("bo", "find flute\nquit")
    for _ in 0..3 { expect send("ann", "find flute").starts_with("Deja vu!") }
    expect send("bo again", "resume {key}").contains("The two of you have no warnings left.")
  })
}

test "a wrong code or key closes the connection, and an invitation isn't a key" {
  with_server(() => {
    (key, _) = start_game()
    code = key.cut('-').0
    for line in ["join {code}0 Cy", "resume {code}", "resume {code}-", "resume {key}0"] {
      reply = write_bytes(line, "{line}\n", 1s)
      expect reply.bytes().ends_with("No game here has that code or key.\n")
      expect reply.is_closed()
    }
  })
}

test "games that are played at once leave each other alone, and a key opens no other game" {
  with_server(() => {
    (ann_key, _) = start_game()
    invitation = send("cy", "new Cy")
    code = argument_of("join", invitation)
    _ = send("di", "join {code} Di")
    _ = receive("cy")

    moves = [("ann", "find flute"), ("cy", "find locket"), ("di", "find flute")]
    replies = simulate(only: [], () => tasks.map(moves, ((name, line)) => send(name, line)))
    expect replies.all(reply => reply.starts_with("You found the "))
    expect receive("bo") == ""
    expect send("bo", "week") == "\nBo has recorded nothing.\n"
    for (name, line) in moves {
      expect send(name, "look").contains("\nYou have the {line.trim_prefix("find ")}.\n")
    }

    secret = ann_key.cut('-').1 else panic("a key has two parts")
    expect send("thief", "resume {code}-{secret}").ends_with("No game here has that code or key.\n")
  })
}

test "each game is dealt its own wishes" {
  with_server(() => {
    deals = List.filled_by(10, count => {
      code = argument_of("join", send("ann {count}", "new Ann"))
      _ = send("bo {count}", "join {code} Bo")
      send("bo {count}", "wishes")
    })

    expect Set.of(deals).size >= 5
  })
}

test "two players live a whole week, and both are told its story" {
  with_server(() => {
    _ = start_game()
    plan = samples.history_of(samples.flute_story)
    var mirror = Game(), told = ""
    while mirror.ending() is none {
      expect not told.contains("wished to")
      move = samples.next_move(mirror, plan)
      mirror.play(move.who, move.deed)
      told = send(if move.who is :forward { "ann" } else { "bo" }, samples.line_for(move.deed))
    }

    for story in [told, receive("ann"), send("bo", "week")] {
      expect story.contains("as Ann lived it") and story.contains("as Bo lived it")
      expect story.contains("Ann gave Bo the flute.") and story.contains("=== ONE HISTORY ===")
    }

    expect send("ann", "wait") == "The week is over. Type week to read it again.\n"
  })
}

test "Thursday shows where a gift is as it opens, on look, and after a restart" {
  with_server(() => {
    (ann_key, bo_key) = start_game()
    for line in ["find flute", "mend flute", "give flute"] { _ = send("ann", line) }
    for line in ["use flute", "wait", "wait"] { _ = send("bo", line) }
    for _ in 0..5 {
      for name in ["ann", "bo"] { _ = send(name, "wait") }
    }

    heading = "\n=== Turn 4 of 7: Thursday ===\n"
      + "This is the one day that you live together. You take turns to lead an hour.\n"
    for_ann = "{heading}Bo shows you the flute.\n(Waiting for Bo.)\n"
    for_bo = "{heading}Ann shows you two empty hands.\nYou have the flute.\n"
      + "For your own story to hold, you still have to:\n"
      + "  receive the flute from Ann, mended, before Sunday morning\n"
      + "> Thursday morning. What do you do?\n"

    _ = send("ann", "wait")
    expect without_wishes(send("bo", "wait")).ends_with(for_bo)
    expect without_wishes(receive("ann")) == for_ann
    expect without_wishes(send("ann", "look")) == for_ann
    expect without_wishes(send("bo", "look")) == for_bo

    power_loss()
    start([])
    expect without_wishes(send("ann again", "resume {ann_key}")).ends_with(for_ann)
    expect without_wishes(send("bo again", "resume {bo_key}")).ends_with(for_bo)
  })
}

test "each topic shows its own page, and none shows a deed that the partner has just recorded" {
  with_server(() => {
    _ = start_game()
    pages = [
      ("look", "=== Turn 1 of 7: Monday ==="),
      ("wishes", "Your wishes, which Bo can't see:"),
      ("keepsakes", "mended by"),
      ("diary", "You haven't reached a day that Bo lived first."),
      ("week", "Ann has recorded nothing."),
    ]
    before = pages.map(((topic, _)) => send("ann", topic))
    for at, (_, words) in pages { expect before[at].contains(words) }

    expect send("bo", "find flute").starts_with("You found the flute")
    expect pages.map(((topic, _)) => send("ann", topic)) == before
  })
}

test "a new player is told of dreams, and help and rules explain them" {
  with_server(() => {
    code = argument_of("join", send("ann", "new Ann"))
    for first_screen in [send("bo", "join {code} Bo"), receive("ann")] {
      expect first_screen.contains("you may dream of a wish")
      expect first_screen.contains("\nDreams left: 2.\n")
    }

    expect send("ann", "help").contains("\n  dream 1|2|3 ")
    expect send("ann", "rules").contains("dream 1, dream 2 or dream 3")
  })
}

test "nothing can be played or shown without a seat and a partner" {
  with_server(() => {
    for line in ["wait", "look"] {
      expect send("ann", line).contains("You aren't in a game yet.")
    }

    _ = send("ann", "new Ann")
    for line in ["wait", "look"] { expect send("ann", line).starts_with("The week begins when") }
  })
}

test "when both find one keepsake at once, only one of them has it" {
  with_server(() => {
    _ = start_game()
    replies = simulate(only: [], () => tasks.map(["ann", "bo"], name => send(name, "find flute")))
    expect replies.count(reply => reply.contains("You found the flute")) == 1
  })
}

test "when two connections to one seat answer the same hour, one deed is recorded" {
  with_server(() => {
    (key, _) = start_game()
    _ = send("ann too", "resume {key}")
    set_disk_fault(:slow(20ms))
    replies = tasks.map(["ann", "ann too"], name => send(name, "wait"))
    expect replies.count(reply => reply.contains("The game moved on")) == 1
    expect send("ann", "look").ends_with("> Monday afternoon. What do you do?\n")
  })
}

test "lines that are sent ahead are played in the hours that follow, even on a new day" {
  with_server(() => {
    _ = start_game()
    _ = send("bo", "wait\nwait\nwait")
    expect send("ann", "wait\nwait\nwait\nwait").ends_with("> Tuesday afternoon. What do you do?\n")
  })
}

test "lines that are sent ahead are played even after a deja vu" {
  with_server(() => {
    _ = start_game()
    _ = send("bo", "find flute")
    told = send("ann", "find flute\nfind flute\nfind flute\nfind flute")
    expect told.count("Deja vu!") == 3 and told.contains("=== PARADOX ===")
  })
}

test "whatever fails, a deed that a player was told of stays recorded" {
  with_server(() => {
    (key, _) = start_game()
    reply = simulate(() => send("ann", "find flute"))
    power_loss()
    start([])

    scene = without_wishes(send("ann again", "resume {key}"))
    is_recorded = scene.ends_with("You have the flute.\n> Monday afternoon. What do you do?\n")
    is_dropped = scene.ends_with("===\n> Monday morning. What do you do?\n")
    expect is_recorded or (is_dropped and not reply.contains("You found"))
  })
}

test "a game is kept for thirty days after its last move" {
  with_server(() => {
    (key, _) = start_game()
    for (visit, days) in [("first", 29), ("second", 29), ("third", 30)] {
      move_clock(24h * days)
      wait(61m, jumps: 10)
      reply = send(visit, "resume {key}\nwait")
      expect reply.ends_with(
        if days < 30 { "What do you do?\n" } else { "has that code or key.\n" }
      )
    }
  })
}

test "one address can start two hundred games in a day" {
  with_server(() => {
    for count in 1..=201 {
      expect send("{count}", "new Ann\nquit").contains("too many tries") == (count > 200)
    }

    expect visit_from(home, "new Cy").contains("  join ")
    wait(25h, jumps: 10)
    expect send("next day", "new Ann").contains("  join ")
  })
}

test "guessing at codes is slowed, even when a guess is right, and only for the guesser" {
  with_server(() => {
    (key, _) = start_game()
    codes = ["cy", "di"].map(name => argument_of("join", send(name, "new Cy")))

    replies = tasks.map_index(40, guess => visit_from(guesser, "join {guess} Eve"))
    expect replies.count(reply => reply.contains("No game here has that code or key.")) == 30
    expect replies.count(reply => reply.contains("too many tries")) == 10
    expect visit_from(guesser, "join {codes[0]} Eve").contains("too many tries")

    expect visit_from(guesser, "resume {key}").contains("What do you do?")
    expect visit_from(home, "join {codes[0]} Flo").contains("What do you do?")
    wait(2s)
    expect visit_from(guesser, "join {codes[1]} Eve").contains("What do you do?")
  })
}

test "a mistyped line leaves the connection open" {
  with_server(() => {
    expect send("ann", "nwe Ann").ends_with("That isn't a command. Type help for the list.\n")
    expect send("ann", "new Ann").contains("  join ")
  })
}

test "a line that's too long closes the connection" {
  with_server(() => {
    reply = write_bytes("ann", "{"a".repeat(300)}\n", 1s)
    expect reply.bytes().ends_with("That line is too long.\n")
    expect reply.is_closed()
  })
}

test "silence closes a connection after ten minutes, or two hours with a seat" {
  with_server(() => {
    is_seated = each(false, true)
    _ = send("ann", if is_seated { "new Ann" } else { "help" })
    wait(if is_seated { 119m } else { 9m }, jumps: 10)
    expect receive("ann") == ""
    wait(2m, jumps: 10)
    expect receive("ann") == "You've been quiet for a while. Goodbye for now.\n"
  })
}

test "a line that's begun has five minutes to end, even with a seat" {
  with_server(() => {
    _ = send("ann", "new Ann")
    _ = write_bytes("ann", "loo", 1s)
    wait(4m, jumps: 10)
    expect receive("ann") == ""
    wait(2m, jumps: 10)
    expect receive("ann") == "You've been quiet for a while. Goodbye for now.\n"
  })
}

test "a shutdown doesn't wait for an idle player" {
  with_server(() => {
    _ = send("ann", "new Ann")
    since = checkpoint()
    send_sigterm()
    expect since.exit_codes() == [0]
    expect checkpoint().at - since.at < 1000
  })
}

test "a shutdown tells both players that their game is saved, and closes their connections" {
  with_server(() => {
    _ = start_game()
    since = checkpoint()
    send_sigterm()
    for connection in ["ann", "bo"] {
      reply = write_bytes(connection, "", 1s)
      expect reply.bytes().utf8_lossy() == "The server is stopping. Your game is saved.\n"
      expect reply.is_closed()
    }

    expect since.exit_codes() == [0]
  })
}

// ## Names

const bad_name = "A name is one word of up to 20 characters, like Zoë, O'Neil or Anne-Marie.\n"
const name_taken = "Your partner has that name. Choose another.\n"

test "a real name starts or joins a game, and the partner sees it as it was typed" {
  name = each(
    "प्रिया",
    "น้ำ",
    "李明",
    "O'Neil",
    "O’Neil",
    "Anne-Marie",
    "Zoe\u{308}",
    "e\u{308}".repeat(10),
  )
  with_server(() => {
    code = argument_of("join", send("first", "new {name}"))
    expect send("bo", "join {code} Bo").contains("and {name}'s on Monday.")

    _ = send("second", "join {argument_of("join", send("cy", "new Cy"))} {name}")
    expect receive("cy").contains("and {name}'s on Sunday.")
  })
}

test "any other name is refused, and the player can try again" {
  too_long = "e\u{308}".repeat(10) + "e"
  with_server(() => {
    code = argument_of("join", send("cy", "new Cy"))
    for connection in ["ann", "bo"] { _ = receive(connection) }
    for name in ["-Ann", "Ann-", "A--n", "'", "Ann2", "\u{308}Ann", "A-\u{308}n", too_long] {
      expect send("ann", "new {name}") == bad_name
      expect send("bo", "join {code} {name}") == bad_name
    }

    expect receive("cy") == ""
    expect send("ann", "new Ann").contains("  join ")
    expect send("bo", "join {code} Bo").ends_with("> Sunday morning. What do you do?\n")
  })
}

test "a name with a space, or a mistyped day, gets the rule for names" {
  with_server(() => {
    code = argument_of("join", send("ann", "new Ann"))
    _ = receive("mary")
    for line in ["new Mary Ann", "new Mary Ann sunday", "new Bo friday", "join {code} Mary Ann"] {
      expect send("mary", line) == bad_name
    }

    expect receive("ann") == ""
    expect send("mary", "join {code} Mary").ends_with("> Sunday morning. What do you do?\n")
  })
}

test "a name with an invisible character is refused" {
  with_server(() => {
    _ = receive("ann")
    expect send("ann", "new \u{3164}") == bad_name
    for unseen in "\u{3164}\u{34f}\u{fe0f}\u{200b}\u{202e}".chars {
      expect send("ann", "new Ann{unseen}") == bad_name
    }
  })
}

test "nobody can join under the waiting partner's name, however it's typed" {
  (first, same, different) = each(
    ("Sam", "Sam", "Sammy"),
    ("Sam", "SAM", "Sammy"),
    ("Zo\u{eb}", "ZOE\u{308}", "Zoe"),
    ("O'Neil", "o’neil", "ONeil"),
    ("Мар'яна", "Мар\u{2bc}яна", "Маряна"),
    ("O\u{2bc}Neil", "O’Neil", "ONeil"),
  )
  with_server(() => {
    code = argument_of("join", send("ann", "new {first} {each("monday", "sunday")}"))
    for connection in ["bo", "cy"] { _ = receive(connection) }
    expect send("bo", "join {code} {same}") == name_taken
    expect receive("ann") == ""

    expect send("bo", "join {code} {different}").ends_with("morning. What do you do?\n")
    for name in [first, different] {
      expect send("cy", "join {code} {name}") == "That game already has its two players.\n"
    }
  })
}

test "a refused name isn't a wrong code, and changes nothing that's saved" {
  (name, refusal) = each(("SAM", name_taken), ("Sam2", bad_name))
  with_server(() => {
    code = argument_of("join", send("sam", "new Sam"))
    before = stored_rows("rooms")
    replies = tasks.map_index(40, _ => visit_from(home, "join {code} {name}"))
    expect replies.all(reply => reply.ends_with("{refusal}Until yesterday.\n"))
    expect before.size == 1 and stored_rows("rooms") == before
    expect receive("sam") == ""
    expect visit_from(home, "join {code} Bo").contains("What do you do?")
  })
}

test "when a namesake and someone else take an invitation at once, the other gets the seat" {
  with_server(() => {
    code = argument_of("join", send("ann", "new Sam"))
    replies =
      simulate(only: [], () => tasks.map(["Sam", "Bo"], name => send(name, "join {code} {name}")))
    expect replies[0].ends_with(name_taken) or replies[0].ends_with("has its two players.\n")
    expect replies[1].ends_with("> Sunday morning. What do you do?\n")
    expect receive("ann").contains("and Bo's on Sunday.")
  })
}

test "players in different games may share a name" {
  with_server(() => {
    _ = start_game()
    code = argument_of("join", send("another bo", "new Bo"))
    expect send("another ann", "join {code} Ann").ends_with("> Sunday morning. What do you do?\n")
  })
}
