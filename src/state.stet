// The stored data, and the rules that every change to it has to follow.
import server/saved_state
import server/store
import ./calendar { Time, Traveler }
import ./keepsakes { Deed }
import ./refusal { Refusal }
import ./rooms { Name, Room }
import ./wishes

const max_rooms = 100_000
const room_lifetime = 24h * 30  // counted from the last move
const max_removals_per_change = 10_000

data RoomIndexes { last_used: store.Index<Moment> }

RoomIndexes is store.Indexes<Text, Room> {
  fn add_keys(edit self, _code: Text, room: Room) { @last_used.add(room.last_used) }
}

pub type State {
  rooms: store.Table<Text, Room, store.InMemory, RoomIndexes> = store.Table(max_rows: max_rooms),
}

pub State is store.Tables

pub const database = saved_state.Database<State>.new()

pub State is saved_state.Stored {
  // This runs after every change, and nothing is saved if a rule is broken.
  fn rules(before: State, after: State, edit tx: saved_state.Tx) {
    records_stand = after.rooms.all_changes(before.rooms, (_, old_room, new_room) => {
      (some(earlier), some(later)) = (old_room, new_room) else return true
      later.game.week.preserves(earlier.game.week)
    })

    tx.guard_rule("a recorded event is never changed", records_stand)
  }
}

// Returns the key to the first seat.
pub fn State.open_room(edit self, name: Name, who: Traveler, now: Moment) -> Text {
  if @rooms.size() >= @rooms.max_rows { fail Refusal.server_full }
  var code = rooms.new_code()
  while @rooms.has(code) { code = rooms.new_code() }

  key = rooms.new_key(code)
  var room = Room(wishes.deal(Random.bytes(8).load_le64(0)).wishes)
  room.sit(who, name, key)
  @save(code, room, now)
  key
}

// Returns the key to the second seat.
pub fn State.join_room(edit self, code: Str, name: Name, now: Moment) -> Text {
  var room = @rooms.get(code) else fail Refusal.no_such_game
  key = rooms.new_key(code)
  room.sit(room.free_seat() else fail Refusal.seat_taken, name, key)
  @save(code, room, now)
  key
}

pub fn State.has_room(self, code: Str) -> Bool { @rooms.has(code) }

// Every look and every move goes through this check of the player's key.
pub fn State.unlock(self, key: Str) -> (Room, Traveler) {
  room = @rooms.get(rooms.code_of(key)) else fail Refusal.no_such_game
  who = room.seat_for(key) else fail Refusal.no_such_game
  (room, who)
}

// `offered` is the hour that the player was last asked about. A deed can't be taken back, so it
// mustn't land in an hour that they haven't seen.
pub fn State.play(edit self, key: Str, offered: Time?, deed: Deed, now: Moment) {
  (saved, who) = @unlock(key)
  if saved.game.hour_to_play(who) != offered { fail Refusal.moved_on }
  var room = saved
  room.play(who, deed)
  @save(rooms.code_of(key), room, now)
}

fn State.save(edit self, code: Str, take room: Room, now: Moment) {
  room.last_used = now
  @rooms.put(code, room)
}

pub fn State.remove_unused_rooms(edit self, now: Moment) {
  unused = @rooms.all_by(it => it.last_used).before(now - room_lifetime)
  for code in unused.limit(max_removals_per_change).keys() { @rooms.remove(code) }
}
