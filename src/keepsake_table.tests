import ./samples { room_after, view_of }

test "the table of keepsakes gives each one's clues, and who mends it" {
  expect tell(view_of(room_after(0, []), :backward)) == """
               made of  mark     scent     mended by
    harmonica  brass    swallow  cedar     Ann
    flute      silver   moon     lavender  Ann
    fiddle     walnut   rose     salt      Ann
    spyglass   brass    moon     salt      you
    locket     silver   rose     cedar     you
    camera     walnut   swallow  lavender  you

    """
}
