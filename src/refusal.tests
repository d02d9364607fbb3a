// Reads what a player is told of a deed that can't be done.
import server/scenarios { stored_rows }
import ./players { idle, play_turn, send, with_game }

with scenarios

// Neither an hour nor a warning may be spent.
fn expect_refused(line: Str, reply: Str) {
  before = stored_rows("rooms")
  expect send("ann", line) == "{reply}\n"
  expect before.size == 1 and stored_rows("rooms") == before
}

test "a deed that can't be done is refused with its reason, and costs nothing" {
  with_game(() => {
    expect_refused("mend locket", "Only your partner knows how to mend that.")
    expect_refused("mend flute", "There's no way that you could have that, broken, by now.")
    expect_refused("use flute", "There's no way that you could have that, mended, by now.")
    expect_refused("give flute", "There's no way that you could have that by now.")
    expect_refused("receive flute", "There's no way that your partner could have that by now.")
    expect_refused("find teapot", "There's no such keepsake. Type keepsakes for the list.")

    _ = send("ann", "find flute")
    expect_refused("find flute", "Its hiding place is empty. One of you has found it by now.")

    _ = play_turn("wait\nwait")
    idle(2, 4)
    expect_refused(
      "give flute",
      "Your partner has lived this hour already, and nothing changed hands.",
    )
  })
}
