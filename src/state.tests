import ./samples

test "the store refuses a change that rewrites an event" {
  var before = State {}
  before.rooms.insert("code", samples.room_after(1, samples.flute_story))

  is_rewritten = each(false, true)
  var after = copy before, tx = saved_state.fake_tx("", Moment.epoch())
  after.rooms.put(
    "code",
    samples.room_after(2, if is_rewritten { [] } else { samples.flute_story }),
  )
  saved_state.run_rules(before, after, edit tx)
  expect (tx.broken_rule is not none) == is_rewritten
}
