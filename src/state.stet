// The stored data, and the rules that every change to it has to follow.
part secrecy

import server/saved_state
import server/store
import ./calendar { Time, Traveler }
import ./names { Name }
import ./refusal { Refusal, refusal_in }
import ./rooms { Move, Room, View }
import ./wishes

const max_rooms = 100_000
const room_lifetime = 24h * 30  // counted from the last move
const max_removals_per_change = 10_000

data RoomIndexes { last_used: store.Index<Moment> }

RoomIndexes is store.Indexes<Text, Room> {
  fn add_keys(edit self, _code: Text, room: Room) { @last_used.add(room.last_used) }
}

pub type State {
  rooms: store.Table<Text, Room, store.InMemory, RoomIndexes> = store.Table(max_rows: max_rooms),
}

pub State is store.Tables

pub const database = saved_state.Database<State>.new()

pub State is saved_state.Stored {
  // This runs after every change, and nothing is saved if a rule is broken.
  fn rules(before: State, after: State, edit tx: saved_state.Tx) {
    kept_records =
      tx.keeps_rule("a recorded event is never changed", holds(before, after, record_stands))
    proved require kept_records

    kept_players =
      tx.keeps_rule("a player keeps their seat, key and wishes", holds(before, after, players_stay))
    proved require kept_players

    kept_dreams =
      tx.keeps_rule("a dream is never lost or changed", holds(before, after, dreams_stay))
    proved require kept_dreams

    kept_names =
      tx.keeps_rule("nobody joins a partner of the same name", holds(before, after, names_differ))
    proved require kept_names

    kept_games = tx.keeps_rule(
      "a game lasts thirty days from its last change",
      holds(before, after, (old_room, new_room) => game_lasts(old_room, new_room, tx.now)),
    )
    proved require kept_games
  }
}

// Whether a rule is true of each room that changed. The rule gets the old room, which is none if
// it's being added, and the new one, which is none if it's being removed.
inline fn holds(before: State, after: State, rule: fn(Room?, Room?) -> Bool) -> Bool {
  after.rooms.all_changes(before.rooms, (_, old_room, new_room) => rule(old_room, new_room))
}

fn record_stands(old_room: Room?, new_room: Room?) -> Bool {
  (some(earlier), some(later)) = (old_room, new_room) else return true
  later.game.week.preserves(earlier.game.week)
}

fn players_stay(old_room: Room?, new_room: Room?) -> Bool {
  (some(earlier), some(later)) = (old_room, new_room) else return true
  later.keeps_players_of(earlier)
}

fn dreams_stay(old_room: Room?, new_room: Room?) -> Bool {
  (some(earlier), some(later)) = (old_room, new_room) else return true
  later.keeps_dreams_of(earlier)
}

// A game that was full already may have been saved before this rule.
fn names_differ(old_room: Room?, new_room: Room?) -> Bool {
  later = new_room else return true
  (old_room is some(earlier) and earlier.free_seat() is none) or not later.has_namesakes()
}

// The thirty days are written out on purpose, so that a shorter `room_lifetime` fails the proof.
fn game_lasts(old_room: Room?, new_room: Room?, now: Moment) -> Bool {
  match (old_room, new_room) {
    (_, some(saved)) => saved.last_used == now
    (some(removed), none) => now - removed.last_used >= 24h * 30
    (none, none) => true
  }
}

// Returns the key to the first seat.
pub fn State.open_room(edit self, name: Name, who: Traveler, now: Moment) -> Text {
  claim fails == ((old @rooms).size() >= (old @rooms).max_rows)

  // It takes no other game's place, and its wishes can all come true.
  claim if succeeds {
    any code: Text {
      (old @rooms).row(code) is none
        and @rooms.differs_only_at(old @rooms, code)
        and @rooms.row(code) is some(room)
        and room.opens(who, result)
        and room.has_grantable_wishes()
    }
  }

  if @rooms.size() >= @rooms.max_rows { fail Refusal.server_full }
  var code = rooms.new_code()
  while @rooms.has(code) { code = rooms.new_code() }

  key = rooms.new_key(code)
  var room = Room(wishes.deal(Random.bytes(8).load_le64(0)).wishes)
  room.sit(who, name, key)
  @save(code, room, now)
  key
}

// Returns the key to the second seat.
pub fn State.join_room(edit self, code: Str, name: Name, now: Moment) -> Text {
  claim succeeds
    == ((old @rooms).row(code) is some(room)
      and room.free_seat() is not none
      and not room.has_player_named(name))

  // **A refused name changes nothing.**
  claim if fails { identical(self, old self) }

  // It fills the free seat, and does nothing to this game or any other.
  claim if succeeds {
    @rooms.differs_only_at(old @rooms, code)
      and (old @rooms).row(code) is some(earlier)
      and @rooms.row(code) is some(later)
      and earlier.free_seat() is some(who)
      and later.opens(who, result)
      and later.name_of(who) == name
      and later.game == earlier.game
  }

  var room = @rooms.get(code) else fail Refusal.no_such_game
  key = rooms.new_key(code)
  room.sit(room.free_seat() else fail Refusal.seat_taken, name, key)
  @save(code, room, now)
  key
}

pub fn State.has_room(self, code: Str) -> Bool { @rooms.has(code) }

// Every look and every move goes through this check of the player's key.
pub fn State.unlock(self, key: Str) -> (Room, Traveler) {
  claim if @rooms.row(rooms.code_of(key)) is some(room) and room.seat_for(key) is some(who) {
    succeeds and result == (room, who)
  } else {
    fails :no_such_game
  }

  room = @rooms.get(rooms.code_of(key)) else fail Refusal.no_such_game
  who = room.seat_for(key) else fail Refusal.no_such_game
  (room, who)
}

// `offered` is the hour that the player was last asked about. A deed can't be taken back, so it
// mustn't land in an hour that they haven't been asked about.
pub fn State.play(edit self, key: Str, offered: Time?, move: Move, now: Moment) {
  claim if fails { identical(self, old self) }

  // **Other games are left alone.**
  claim every code: Text {
    code == rooms.code_of(key) or @rooms.row(code) == (old @rooms).row(code)
  }

  // **Nobody else can play my part.** All that a move writes is its deed, in the hour that was
  // offered, for the seat that its key opens.
  claim every code: Text, time: Time, who: Traveler {
    if (old @rooms).row(code) is some(earlier) {
      @rooms.row(code) is some(later)
        and (later.game.week.deed(time, who) == earlier.game.week.deed(time, who)
          or (earlier.opens(who, key)
            and offered == time
            and later.game.week.deed(time, who) == move.as_deed()))
    }
  }

  // With the right key, a partner and the right hour, it does just what the game's rules say. To
  // them a dream is a wait.
  claim if (old self).unlock(key) returns (earlier, who)
      and earlier.free_seat() is none
      and earlier.game.hour_to_play(who) == offered
      and earlier.game.after_move(who, move.as_deed()) returns next
      and earlier.allows(who, move) {
    succeeds
      and @rooms.row(rooms.code_of(key)) is some(later)
      and later.game == next
      and later.has_dreams_after(earlier, who, move)
  } else {
    fails
  }

  (saved, who) = @unlock(key)
  if saved.game.hour_to_play(who) != offered { fail Refusal.moved_on }
  var room = saved
  match move {
    :deed(deed) => room.play(who, deed)
    :dream(number) => room.dream(who, number)
  }

  @save(rooms.code_of(key), room, now)
}

fn State.save(edit self, code: Str, take room: Room, now: Moment) {
  room.last_used = now
  @rooms.put(code, room)
}

pub fn State.remove_unused_rooms(edit self, now: Moment) {
  unused = @rooms.all_by(it => it.last_used).before(now - room_lifetime)
  for code in unused.limit(max_removals_per_change).keys() { @rooms.remove(code) }
}
