// Handles one connection. A player is told about a change only once it's on disk.
import error
import net
import tasks
import server/listener
import server/rules
import ./commands
import ./manual
import ./lobby
import ./narration
import ./refusal { Refusal }
import ./rooms { View }
import ./state { database }

const max_line_size = 256
const seated_idle_timeout = 2h

pub const options: listener.Options = listener.Options {
  idle_timeout: 10m,
  request_read_timeout: 5m,
  shutdown_timeout: 4s,
  files_per_connection: 0,
  memory_per_connection: 64 << 10,
  limits: tasks.Limits { cpu: :per_slice(10s), memory: 16 << 20 },
}

type Session {
  key: Text? = none,    // none until the player has a seat
  shown: View? = none,  // the game as they were last told it
}

pub fn handle_connection(edit connection: listener.Connection) {
  connection.send(manual.welcome)
  farewell: Text = converse(edit connection) catch e {
    match e {
      listener.EndReason(reason) => fail reason
      Refusal(refusal) => refusal.message
      error.Error(failure) => {
        Log.line("the store failed: {failure}")
        "The server is in trouble, and that may not have been saved. Come back later."
      }
    }
  }

  connection.send("{farewell}\n")
}

// Returns the last line to send.
fn converse(edit connection: listener.Connection) -> Text {
  var session = Session {}
  loop {
    line = session.next_line(edit connection)
    if line.is_blank() { continue }

    reply = session.respond(connection, line) catch Refusal(refusal) {
      // People mistype, so only a wrong code or key ends the connection.
      if refusal is :no_such_game { fail refusal }
      "{refusal.message}\n"
    }

    connection.send(reply else return "Until yesterday.")
  }
}

// Waits for a line, and meanwhile tells the player of each change to their game. That includes
// their own moves, so two connections to one seat see the same story.
fn Session.next_line(edit self, edit connection: listener.Connection) -> Text {
  key = @key else {
    connection.mark_idle()
    return connection.read_line(max_line_size).utf8_lossy()
  }

  connection.idle_timeout = seated_idle_timeout
  loop {
    (room, who) = database.state().unlock(key)
    view = room.view(who)
    if view is some(now) and view != @shown {
      connection.send(
        if @shown is some(before) { narration.news(before, now) } else { narration.opening(now) }
      )
      @shown = view
    }

    change = database.watch(state => (state.unlock(key).0 != room) catch _ { true })
    connection.mark_idle()  // A shutdown doesn't wait for a connection that is between requests.
    line = connection.read_line_or(max_line_size, change.key, () => change.is_due()) else continue
    return line.utf8_lossy()
  }
}

// Returns none if the player is leaving.
fn Session.respond(edit self, connection: listener.Connection, line: Str) -> Text? {
  match commands.parse(line) {
    :enter(entrance) => {
      if @key is not none { fail Refusal.already_seated }
      key = lobby.admit(connection, entrance)
      @key = key
      lobby.greeting(key)
    }
    :play(move) => {
      key = @key else fail Refusal.not_seated
      view = @shown else return lobby.invitation(key)
      offered = view.game.hour_to_play(view.who)
      database.change(rules.no_caller(), (state, tx) => state.play(key, offered, move, tx.now))
      ""  // `next_line` tells how it went.
    }
    :show(topic) => {
      key = @key else fail Refusal.not_seated
      if @shown is some(view) { narration.show(view, topic) } else { lobby.invitation(key) }
    }
    :help => manual.help
    :rules => manual.rules
    :quit => none
  }
}

pub fn send_goodbye(socket: net.Conn, reason: listener.EndReason) {
  goodbye = match reason {
    :full => "The server is busy. Try again soon.\n"
    :draining => "The server is stopping. Your game is saved.\n"
    :idle => "You've been quiet for a while. Goodbye for now.\n"
    :too_long => "That line is too long.\n"
    :stopped(_) | :closed | :aborted => return
  }

  _ = Net.write(socket, goodbye)
}
