import ./calendar { Pair }
import ./samples

// `State.save` is private, so that the program can't store a room of its own making. A test may.
pub fn plant_room(edit state: State, code: Str, take room: Room, now: Moment) {
  state.save(code, room, now)
}

test "the store refuses a change that rewrites an event" {
  var before = State {}
  before.rooms.insert("code", samples.room_after(1, samples.flute_story))

  is_rewritten = each(false, true)
  var after = copy before, tx = saved_state.fake_tx("", Moment.epoch())
  after.rooms.put(
    "code",
    samples.room_after(2, if is_rewritten { [] } else { samples.flute_story }),
  )
  saved_state.run_rules(before, after, edit tx)
  expect (tx.broken_rule is not none) == is_rewritten
}

// Whether the rules let a stored room be replaced by another, or be removed, after that long.
fn may_change(earlier: Room, later: Room?, elapsed: Duration) -> Bool {
  var before = State {}
  before.rooms.insert("code", earlier)

  var after = copy before, tx = saved_state.fake_tx("", Moment.epoch() + elapsed)
  if later is some(room) { after.rooms.put("code", room) } else { after.rooms.remove("code") }
  saved_state.run_rules(before, after, edit tx)
  tx.broken_rule is none
}

fn room_for_one(name: Name, key: Str, wish: wishes.Wish) -> Room {
  var room = Room(Pair { forward: [], backward: [wish] })
  room.sit(:forward, name, key)
  room
}

test "the store lets a seat be filled, but refuses a change of name, key or wishes" {
  earlier = room_for_one("Ann", "a", :keep(:flute))
  var joined = copy earlier
  joined.sit(:backward, "Bo", "b")
  expect may_change(earlier, joined, 0s)
  expect not may_change(joined, earlier, 0s)
  expect not may_change(earlier, room_for_one("Cy", "a", :keep(:flute)), 0s)
  expect not may_change(earlier, room_for_one("Ann", "c", :keep(:flute)), 0s)
  expect not may_change(earlier, room_for_one("Ann", "a", :keep(:fiddle)), 0s)
}

test "the store lets a dream be added, but not lost or changed" {
  who = each(Traveler.all)
  var waited = samples.room_after(0, []), dreamed = copy waited, other = copy waited
  waited.play(who, :wait)
  dreamed.dream(who, 1)
  other.dream(who, 2)
  expect may_change(samples.room_after(0, []), dreamed, 0s)
  expect not may_change(dreamed, waited, 0s)
  expect not may_change(dreamed, other, 0s)
}

test "the store refuses to remove a game early, or to save one without its date" {
  room = samples.room_after(0, [])
  expect may_change(room, none, 24h * 30)
  expect not may_change(room, none, 24h * 30 - 1s)

  var played = copy room
  played.play(:forward, :wait)
  expect not may_change(room, played, 1h)
  played.last_used = Moment.epoch() + 1h
  expect may_change(room, played, 1h)
}
