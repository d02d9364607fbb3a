import server/listener
import server/rate
import server/rules
import ./calendar { Pair }
import ./samples
import ./talk

pub fn key_to(code: Str, who: Traveler) -> Text { "{code}-{who.name}" }

// Like main, but with a game under each code. The real one deals at random, so a test can't choose
// its wishes.
pub fn serve_games(codes: [Str], deals: [Pair<List<wishes.Wish>>]) -> u8 {
  with saved_state.Store = database.open_in("data"), rate.Rates = rate.Meter() {
    database.upkeep().run(() => {
      for at, code in codes {
        if database.state().has_room(code) { continue }  // This is a restart.
        var room = Room(deals[at])
        room.sit(:forward, "Ann", key_to(code, :forward))
        room.sit(:backward, "Bo", key_to(code, :backward))
        database.change(rules.no_caller(), (state, tx) => state.save(code, room, tx.now))
      }

      _ = listener.serve(
        "127.0.0.1",
        8090,
        talk.options,
        _ => {},
        connection => talk.handle_connection(edit connection),
        talk.send_goodbye,
      )
    })
  }

  0
}

test "the store refuses a change that rewrites an event" {
  var before = State {}
  before.rooms.insert("code", samples.room_after(1, samples.flute_story))

  is_rewritten = each(false, true)
  var after = copy before, tx = saved_state.fake_tx("", Moment.epoch())
  after.rooms.put(
    "code",
    samples.room_after(2, if is_rewritten { [] } else { samples.flute_story }),
  )
  saved_state.run_rules(before, after, edit tx)
  expect (tx.broken_rule is not none) == is_rewritten
}

// Whether the rules let a stored room be replaced by another, or be removed, after that long.
fn may_change(earlier: Room, later: Room?, elapsed: Duration) -> Bool {
  var before = State {}
  before.rooms.insert("code", earlier)

  var after = copy before, tx = saved_state.fake_tx("", Moment.epoch() + elapsed)
  if later is some(room) { after.rooms.put("code", room) } else { after.rooms.remove("code") }
  saved_state.run_rules(before, after, edit tx)
  tx.broken_rule is none
}

fn room_for_one(name: Name, key: Str, wish: wishes.Wish) -> Room {
  var room = Room(Pair { forward: [], backward: [wish] })
  room.sit(:forward, name, key)
  room
}

test "the store lets a seat be filled, but refuses a change of name, key or wishes" {
  earlier = room_for_one("Ann", "a", :keep(:flute))
  var joined = copy earlier
  joined.sit(:backward, "Bo", "b")
  expect may_change(earlier, joined, 0s)
  expect not may_change(joined, earlier, 0s)
  expect not may_change(earlier, room_for_one("Cy", "a", :keep(:flute)), 0s)
  expect not may_change(earlier, room_for_one("Ann", "c", :keep(:flute)), 0s)
  expect not may_change(earlier, room_for_one("Ann", "a", :keep(:fiddle)), 0s)
}

test "the store lets a dream be added, but not lost or changed" {
  who = each(Traveler.all)
  var waited = samples.room_after(0, []), dreamed = copy waited, other = copy waited
  waited.play(who, :wait)
  dreamed.dream(who, 1)
  other.dream(who, 2)
  expect may_change(samples.room_after(0, []), dreamed, 0s)
  expect not may_change(dreamed, waited, 0s)
  expect not may_change(dreamed, other, 0s)
}

test "the store refuses to remove a game early, or to save one without its date" {
  room = samples.room_after(0, [])
  expect may_change(room, none, 24h * 30)
  expect not may_change(room, none, 24h * 30 - 1s)

  var played = copy room
  played.play(:forward, :wait)
  expect not may_change(room, played, 1h)
  played.last_used = Moment.epoch() + 1h
  expect may_change(room, played, 1h)
}
