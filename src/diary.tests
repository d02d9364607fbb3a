import server/scenarios
import ./players { idle, idle_day, owe_the_flute, receive, send, with_game }
import ./samples { deed, flute_story, room_after, view_of }

with scenarios

test "a diary's page opens when its day is reached, and not before" {
  who = each(Traveler.all)
  turns = each(0..=7)
  view = view_of(room_after(turns, []), who)
  open = Day.all.filter(day => page(view, day) is not none)
  expected: List<Day> = if who is :forward {
    [Day.friday, :saturday, :sunday].first_items(max(turns - 3, 0))
  } else {
    [Day.monday, :tuesday, :wednesday].last_items(max(turns - 3, 0))
  }

  expect open == expected
}

test "a diary hints at an obligation without naming its keepsake" {
  expect tell(view_of(room_after(4, flute_story), :forward)).lines() == [
    "From Bo's diary for Friday:",
    `  morning    "I wandered through the market."`,
    `  afternoon  "I ate plums on the quay."`,
    `  evening    "You put something that smelled of lavender into my hands."`,
  ]
}

// ## After a paradox

const four_waits = "wait\nwait\nwait\nwait"

// The day of each page.
fn pages_in(diary: Str) -> List<Text> {
  headings = diary.lines().filter_map(line => line.cut_text("'s diary for ").1)
  headings.map(day => "{day.trim_suffix(":")}")
}

test "a game that's lost on Thursday's last move opens no page" {
  with_game(() => {
    idle(1, 3)
    _ = send("bo", "find locket")
    _ = send("ann", "wait\nwait")
    _ = send("bo", "wait\ngive locket")
    expect send("ann", four_waits).contains("=== PARADOX ===")
    _ = receive("bo")

    expect send("ann", "diary") == "You haven't reached a day that Bo lived first.\n"
    expect send("bo", "diary") == "You haven't reached a day that Ann lived first.\n"
  })
}

test "a game that's lost on turn 5's last move has only that turn's pages" {
  with_game(() => {
    owe_the_flute()
    _ = send("bo", idle_day)
    expect send("ann", four_waits).contains("=== PARADOX ===")

    expect pages_in(send("ann", "diary")) == ["Friday"]
    expect pages_in(send("bo", "diary")) == ["Wednesday"]
  })
}

// Bo finds the flute on Sunday, so whoever finds it on an earlier day dooms the week. The loser's
// partner moves whenever they can, so most evenings are their turn's last move.
test "whoever causes a paradox, in whichever hour, both diaries stay as they were" {
  (loser, lived) = (each(Traveler.all), each(3..18))
  var room = room_after(lived / 3, ["sunday morning backward: find flute"])
  loop {
    if room.game.hour_to_play(loser.partner()) is not none {
      room.play(loser.partner(), :wait)
    } else if room.game.hours_lived(loser) < lived {
      room.play(loser, :wait)
    } else {
      break
    }
  }

  before = Traveler.all.map(reader => tell(view_of(room, reader)))
  for _ in 0..4 { room.play(loser, deed("find flute")) }
  expect room.game.ending() is some(:paradox(_))
  expect Traveler.all.map(reader => tell(view_of(room, reader))) == before
}
