// The stored data, and the rules that every change to it has to follow.
import server/saved_state
import server/store
import ./calendar { Traveler }
import ./refusal { Refusal }
import ./rooms { Name, Room }
import ./wishes

const max_rooms = 100_000

pub type State { rooms: store.Table<Text, Room> = store.Table(max_rows: max_rooms) }

pub State is store.Tables

pub const database = saved_state.Database<State>.new()

pub State is saved_state.Stored {
  fn rules(_before: State, _after: State, edit _tx: saved_state.Tx) {}
}

// The right to play one seat. Only this module can make one.
pub type Ticket { pub readonly code: Text, pub readonly who: Traveler, pub readonly key: Text }

pub fn State.open_room(edit self, name: Name, who: Traveler) -> Ticket {
  if @rooms.size() >= @rooms.max_rows { fail Refusal.server_full }
  var code = rooms.new_code()
  while @rooms.has(code) { code = rooms.new_code() }

  key = rooms.new_key(code)
  var room = Room(wishes.deal(Random.bytes(8).load_le64(0)).wishes)
  room.sit(who, name, key)
  @rooms.insert(code, room)
  Ticket { code, who, key }
}
