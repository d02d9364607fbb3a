// Reads the list of what a player still has to do, from their screen.
import server/scenarios
import ./players { play_turn, send, with_game }

with scenarios

const heading = "For your own story to hold, you still have to:"

fn tasks_in(screen: Str) -> List<Text> {
  below = screen.cut_text("{heading}\n").1 else return []
  below.lines().filter_map(line => line.strip_prefix("  ")).map(task => "{task}")
}

test "a keepsake that's mended twice in a row has to be used in between" {
  with_game(() => {
    _ = play_turn(bos: "mend locket\nwait\nwait")
    _ = send("bo", "mend locket")
    expect tasks_in(send("bo", "look")) == [
      "find or receive the locket before Saturday morning",
      "use the locket before Sunday morning",
    ]

    _ = send("bo", "use locket")
    expect tasks_in(send("bo", "look")) == ["find or receive the locket before Saturday morning"]
  })
}

test "a keepsake that only the partner can mend has to be received before it's used" {
  with_game(() => {
    (_, saturday) = play_turn(bos: "use flute\nwait\nwait")
    for screen in [saturday, send("bo", "look")] {
      expect tasks_in(screen) == ["receive the flute from Ann, mended, before Sunday morning"]
    }

    _ = send("bo", "wait\nwait\nreceive flute")
    expect not send("bo", "look").contains(heading)
    _ = send("ann", players.idle_day)
    expect not send("bo", "look").contains(heading)
  })
}

test "a keepsake to give, or one that the player can mend, may be found or received" {
  with_game(() => {
    _ = play_turn(bos: "give flute\nuse locket\nwait")
    expect tasks_in(send("bo", "look")) == [
      "find or receive the flute before Sunday morning",
      "find or receive the locket before Sunday afternoon",
      "mend the locket before Sunday afternoon",
    ]
  })
}
