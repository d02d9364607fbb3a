import tasks
import server/scenarios { power_loss, set_disk_fault, start, stored_rows }
import ./calendar { Pair, Traveler }
import ./drawn { Habits }
import ./model { Dreamed }
import ./narration { show }
import ./players { idle, idle_day, owe_the_flute, play_turn, receive, resume, send, with_game }
import ./samples { view_of }
import ./wording

with scenarios

const week_is_over = "The week is over. Type week to read it again.\n"

fn status(connection: Str) -> List<Text> {
  send(connection, "status").lines().map(line => "{line}")
}

test "status changes nothing, and the partner isn't told of it" {
  with_game(() => {
    before = stored_rows("rooms")
    for line in ["status", "STATUS"] {
      expect send("ann", line) == """
        Turn 1 of 7.
        You have come to Monday morning, and have 2 dreams left.
        Bo has come to Sunday morning, and has 2 dreams left.
        The two of you have 3 warnings left.

        """
    }

    expect before.size == 1 and stored_rows("rooms") == before
    expect receive("bo") == ""
    expect send("ann", "wait")
      == "You opened all the shutters.\n> Monday afternoon. What do you do?\n"
  })
}

test "a player who has recorded the whole day has finished it" {
  with_game(() => {
    _ = play_turn("find flute")
    expect status("ann")[2] == "Bo has finished Sunday, and has 2 dreams left."
    expect status("bo") == [
      "Turn 1 of 7.",
      "You have finished Sunday, and have 2 dreams left.",
      "Ann has come to Monday afternoon, and has 2 dreams left.",
      "The two of you have 3 warnings left.",
    ]
  })
}

test "status counts both players' dreams, and is the same after a restart" {
  expected: List<Text> = [
    "Turn 2 of 7.",
    "You have come to Saturday afternoon, and have 1 dream left.",
    "Ann has come to Tuesday morning, and has no dreams left.",
    "The two of you have 3 warnings left.",
  ]
  with_game(() => {
    _ = play_turn("dream 1\ndream 2\nwait", "dream 1\nwait\nwait")
    _ = send("bo", "wait")
    expect status("bo") == expected

    power_loss()
    start([])
    _ = resume("bo again", :backward)
    expect status("bo again") == expected
  })
}

test "a dream counts at once for its dreamer, and for the partner only when it arrives" {
  with_game(() => {
    _ = send("bo", "dream 1\nwait\nwait")
    expect status("bo")[1] == "You have finished Sunday, and have 1 dream left."
    expect status("ann")[2] == "Bo has finished Sunday, and has 2 dreams left."
    _ = send("ann", idle_day)
    expect status("ann")[2] == "Bo has come to Saturday morning, and has 1 dream left."
  })
}

test "on Thursday a player has come to an hour that the other has to lead" {
  own = "You have come to Thursday morning, and have 2 dreams left."
  with_game(() => {
    idle(1, 3)
    expect status("ann")[1] == own
    _ = send("bo", "wait")
    _ = receive("ann")
    expect status("ann")[1..3] == [own, "Bo has come to Thursday afternoon, and has 2 dreams left."]
  })
}

test "status counts the warnings down, until a paradox ends the week" {
  with_game(() => {
    owe_the_flute()
    _ = send("bo", idle_day)
    _ = send("ann", "wait")
    expect status("ann")[3] == "The two of you have 2 warnings left."
    _ = send("ann", "wait")
    expect status("ann") == [
      "Turn 5 of 7.",
      "You have come to Friday evening, and have 2 dreams left.",
      "Bo has finished Wednesday, and has 2 dreams left.",
      "The two of you have 1 warning left.",
    ]

    _ = send("ann", "wait")
    _ = receive("bo")
    for name in ["ann", "bo"] {
      expect status(name)[3] == "The two of you have no warnings left."
    }

    _ = send("ann", "wait")
    expect receive("bo").contains("=== PARADOX ===")
    for name in ["ann", "bo"] { expect send(name, "status") == week_is_over }
  })
}

test "in turn 7 dreams are still counted, and the week is over once both have finished" {
  with_game(() => {
    idle(1, 6)
    expect status("bo")[..3] == [
      "Turn 7 of 7.",
      "You have come to Monday morning, and have 2 dreams left.",
      "Ann has come to Sunday morning, and has 2 dreams left.",
    ]

    _ = send("ann", idle_day)
    expect status("ann")[1] == "You have finished Sunday, and have 2 dreams left."
    expect status("bo")[2] == "Ann has finished Sunday, and has 2 dreams left."

    _ = send("bo", idle_day)
    _ = receive("ann")
    for name in ["ann", "bo"] { expect send(name, "status") == week_is_over }
  })
}

test "help lists status, which without a seat or a partner gets what look gets" {
  with_game(() => {
    expect send("another ann", "help").contains("\n  status ")
    expect send("another ann", "status")
      == "You aren't in a game yet. Type new NAME, or join CODE NAME.\n"

    greeting = send("another ann", "new Ann")
    invitation = send("another ann", "status")
    expect invitation.starts_with("The week begins when") and greeting.ends_with(invitation)
    expect invitation == send("another ann", "look")
  })
}

test "when both end the turn at once and ask, each is told of one moment, after their own deed" {
  with_game(() => {
    _ = play_turn("wait\nwait", "wait\nwait")
    set_disk_fault(each(:ok, :slow(20ms)))
    replies = simulate(only: [], () => tasks.map(["ann", "bo"], name => send(name, "wait\nstatus")))

    days = [
      ("Monday", "Tuesday", "Bo", "Sunday", "Saturday"),
      ("Sunday", "Saturday", "Ann", "Monday", "Tuesday"),
    ]
    for at, (day, next_day, partner, their_day, their_next_day) in days {
      first = "Turn 1 of 7.\nYou have finished {day}, and have 2 dreams left.\n"
        + "{partner} has come to {their_day} evening,"
      last = "Turn 2 of 7.\nYou have come to {next_day} morning, and have 2 dreams left.\n"
        + "{partner} has come to {their_next_day} morning,"
      expect replies[at].contains(first) or replies[at].contains(last)
    }

    expect replies.any(reply => reply.contains("\nTurn 2 of 7.\n"))
  })
}

test "the longest name doesn't wrap a line" {
  name = "李".repeat(20)
  with_game(() => {
    invitation = send("host", "new {name}").lines().last() else panic("no invitation")
    _ = send("guest", invitation.replace("NAME", "Bo"))
    expect status("guest")[2] == "{name} has come to Monday morning, and has 2 dreams left."
  })
}

// ## Against the slow model

test "status says what the model does, and names the hour of the next deed" (seed: u64) {
  set_time_limit(120s)
  steps = drawn.game(seed, Habits { dreaming: 0.15, waiting: 0.1 })
  var dreamed = Pair<List<Dreamed>> { forward: [], backward: [] }

  // Each hour that a player has been told is theirs, since their last recorded deed.
  var promised = Pair<List<Text>> { forward: [], backward: [] }
  for step in steps {
    events = step.before.game.week.events()
    for reader in Traveler.all {
      lines = show(view_of(step.before, reader), :status).lines().map(line => "{line}")
      expect lines == model.status(events, dreamed, step.before.game.deja_vus.size, reader)
      if lines[1].strip_prefix("You have come to ") is some(rest) {
        promised.of(reader).push_unique(rest.cut(',').0)
      }
    }

    recorded =
      step.after.game.week.events().first_where(event => not events.has(event)) else continue
    expect replace(edit promised.of(recorded.who), []) == [wording.when(recorded.time)]
    if step.move is :dream(number) {
      lived = events.count(event => event.who == step.who)
      dreamed.of(step.who).push(Dreamed { number, lived })
    }
  }

  for reader in Traveler.all {
    expect show(view_of(drawn.final_room(steps), reader), :status)
      == "The week is over. Type week to read it again.\n"
  }
}
