import ./samples { flute_story, room_after, view_of }

test "a diary's page opens when its day is reached, and not before" {
  who = each(Traveler.all)
  turns = each(0..=7)
  view = view_of(room_after(turns, []), who)
  open = Day.all.filter(day => diary_page(view, day) is not none)
  expected: List<Day> = if who is :forward {
    [Day.friday, :saturday, :sunday].first_items(max(turns - 3, 0))
  } else {
    [Day.monday, :tuesday, :wednesday].last_items(max(turns - 3, 0))
  }

  expect open == expected
}

test "a diary hints at an obligation without naming its keepsake" {
  expect diary(view_of(room_after(4, flute_story), :forward)).lines() == [
    "From Bo's diary for Friday:",
    `  morning    "I wandered through the market."`,
    `  afternoon  "I ate plums on the quay."`,
    `  evening    "You put something that smelled of lavender into my hands."`,
  ]
}

test "wishes aren't called secret once the final story has told them" {
  expect own_wishes(view_of(room_after(7, []), :forward)).starts_with("Your wishes:\n")
}

test "a player is reminded of a wish on its day" {
  view = view_of(room_after(0, []), :backward)
  expect wishes_due(view, :sunday) == "Today's the day: you wish to use the flute on Sunday.\n"
  expect wishes_due(view, :friday) == ""
}

test "the table of keepsakes gives each one's clues, and who mends it" {
  expect keepsake_table(view_of(room_after(0, []), :backward)) == """
               made of  mark     scent     mended by
    harmonica  brass    swallow  cedar     Ann
    flute      silver   moon     lavender  Ann
    fiddle     walnut   rose     salt      Ann
    spyglass   brass    moon     salt      you
    locket     silver   rose     cedar     you
    camera     walnut   swallow  lavender  you

    """
}
