// Gets a player to a seat, and clears away the rooms that nobody uses.
import tasks
import server/auth_throttle
import server/listener
import server/rate
import server/rules
import ./commands { Entrance }
import ./refusal { Refusal }
import ./rooms
import ./state { database }

// This keeps one address from filling the server.
const new_games = rate.Rate { name: "new games", n: 200, per: 24h }

// Returns the seat's key.
pub fn admit(connection: listener.Connection, entrance: Entrance) -> Text {
  match entrance {
    :new(name, who) => {
      if not rate.spend(new_games, "{connection.source()}", 1) { fail Refusal.too_many_tries }
      database.change(rules.no_caller(), (state, tx) => state.open_room(name, who, tx.now))
    }
    :join(code, name) => {
      check_code(connection, code)
      database.change(rules.no_caller(), (state, tx) => state.join_room(code, name, tx.now))
    }
    :resume(key) => {
      _ = database.state().unlock(key)  // This fails if the key is wrong.
      key
    }
  }
}

// Unlike a key, a code is short enough that guesses have to be slowed.
fn check_code(connection: listener.Connection, code: Str) {
  outcome = auth_throttle.attempt(
    auth_throttle.from_conn(connection.socket),
    () => if database.state().has_room(code) { some(true) } else { none },
  )
  match outcome {
    :valid(_) => {}
    :invalid => fail Refusal.no_such_game
    :try_later => fail Refusal.too_many_tries
  }
}

pub fn greeting(key: Str) -> Text {
  way_back =
    "Keep this line to yourself. It brings you back if you're disconnected:\n" + "  resume {key}\n"
  (room, _) = database.state().unlock(key)
  if room.free_seat() is none { way_back } else { way_back + invitation(key) }
}

pub fn invitation(key: Str) -> Text {
  "The week begins when your partner connects and types:\n  join {rooms.code_of(key)} NAME\n"
}

pub fn sweep_rooms() {
  while tasks.sleep(1h) is :woke {
    database.change(rules.no_caller(), (state, tx) => state.remove_unused_rooms(tx.now)) catch e {
      Log.line("can't remove unused rooms: {e}")
    }
  }
}
