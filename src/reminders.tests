import ./samples { flute_story, history_of, room_after, view_of }

test "a diary's page opens when its day is reached, and not before" {
  who = each(Traveler.all)
  turns = each(0..=7)
  view = view_of(room_after(turns, []), who)
  open = Day.all.filter(day => diary_page(view, day) is not none)
  expected: List<Day> = if who is :forward {
    [Day.friday, :saturday, :sunday].first_items(max(turns - 3, 0))
  } else {
    [Day.monday, :tuesday, :wednesday].last_items(max(turns - 3, 0))
  }

  expect open == expected
}

test "a diary hints at an obligation without naming its keepsake" {
  expect diary(view_of(room_after(4, flute_story), :forward)).lines() == [
    "From Bo's diary for Friday:",
    `  morning    "I wandered through the market."`,
    `  afternoon  "I ate plums on the quay."`,
    `  evening    "You put something that smelled of lavender into my hands."`,
  ]
}

fn needs(events: [Str]) -> List<Need> {
  loose_ends(history_of(events), :backward).map(end => end.need)
}

test "a loose end lasts until an earlier deed explains it" {
  story = [
    "sunday morning backward: use locket",
    "friday morning backward: mend locket",
    "thursday morning backward: receive locket",
    "tuesday morning backward: find locket",
    "tuesday evening backward: give locket",
  ]
  expect needs(story[..1]) == [:get, :mend]
  expect needs(story[..2]) == [:get]
  expect needs(story[..3]).is_empty()
  expect needs(story[..4]) == [:part_with]
  expect needs(story).is_empty()
}

fn thursday_pockets(view: View) -> Text {
  both_pockets(view, meeting.seen_by(view.game, view.who) else panic("it isn't Thursday"))
}

test "on Thursday each sees what the other has and needs" {
  room = room_after(3, [
    "monday morning forward: find flute",
    "monday evening forward: find locket",
    "sunday morning backward: use flute",
  ])
  expect thursday_pockets(view_of(room, :forward)).lines() == [
    "Bo shows you two empty hands, and is looking for the flute.",
    "You have the flute and the locket.",
  ]
  expect thursday_pockets(view_of(room, :backward)).lines() == [
    "Ann shows you the flute and the locket.",
    "For your own story to hold, you still have to:",
    "  receive the flute from Ann, mended, before Sunday morning",
  ]
}

test "wishes aren't called secret once the final story has told them" {
  expect own_wishes(view_of(room_after(7, []), :forward)).starts_with("Your wishes:\n")
}

test "a player is reminded of a wish on its day" {
  view = view_of(room_after(0, []), :backward)
  expect wishes_due(view, :sunday) == "Today's the day: you wish to use the flute on Sunday.\n"
  expect wishes_due(view, :friday) == ""
}

test "the table of keepsakes gives each one's clues, and who mends it" {
  expect keepsake_table(view_of(room_after(0, []), :backward)) == """
               made of  mark     scent     mended by
    harmonica  brass    swallow  cedar     Ann
    flute      silver   moon     lavender  Ann
    fiddle     walnut   rose     salt      Ann
    spyglass   brass    moon     salt      you
    locket     silver   rose     cedar     you
    camera     walnut   swallow  lavender  you

    """
}
