// Reads which pages of the partner's diary are open.
import server/scenarios
import ./players { idle, idle_day, owe_the_flute, send, with_game }

with scenarios

const four_waits = "wait\nwait\nwait\nwait"

// The day of each page.
fn pages_in(diary: Str) -> List<Text> {
  headings = diary.lines().filter_map(line => line.cut_text("'s diary for ").1)
  headings.map(day => "{day.trim_suffix(":")}")
}

test "a game that's lost on Thursday's last move opens no page" {
  with_game(() => {
    idle(1, 3)
    _ = send("bo", "find locket")
    _ = send("ann", "wait\nwait")
    _ = send("bo", "wait\ngive locket")
    expect send("ann", four_waits).contains("=== PARADOX ===")
    _ = players.receive("bo")

    expect send("ann", "diary") == "You haven't reached a day that Bo lived first.\n"
    expect send("bo", "diary") == "You haven't reached a day that Ann lived first.\n"
  })
}

test "a game that's lost on turn 5's last move has only that turn's pages" {
  with_game(() => {
    owe_the_flute()
    _ = send("bo", idle_day)
    expect send("ann", four_waits).contains("=== PARADOX ===")

    expect pages_in(send("ann", "diary")) == ["Friday"]
    expect pages_in(send("bo", "diary")) == ["Wednesday"]
  })
}
