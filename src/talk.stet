// Handles one connection. A player is told about a change only once it's on disk.
import error
import net
import tasks
import server/listener
import server/rules
import ./commands
import ./refusal { Refusal }
import ./state { database }

const max_line_size = 256

pub const options: listener.Options = listener.Options {
  shutdown_timeout: 4s,
  files_per_connection: 0,
  limits: tasks.Limits { cpu: :per_slice(10s), memory: 16 << 20 },
}

pub fn handle_connection(edit connection: listener.Connection) {
  loop {
    connection.mark_idle()  // A shutdown doesn't wait for a connection that is between requests.
    line = connection.read_line(max_line_size).utf8_lossy()
    reply = respond(line) catch e {
      match e {
        Refusal(refusal) => refusal.message
        error.Error(failure) => {
          Log.line("can't save a change: {failure}")
          return connection.send("That may not have been saved. Come back later, and check.\n")
        }
      }
    }

    connection.send("{reply}\n")
  }
}

fn respond(line: Str) -> Text {
  match commands.parse(line) {
    :new(name, who) => {
      ticket = database.change(rules.no_caller(), (state, _) => state.open_room(name, who))
      "Your game's code is {ticket.code}."
    }
  }
}

pub fn send_goodbye(socket: net.Conn, reason: listener.EndReason) {
  goodbye = match reason {
    :full => "The server is busy. Try again soon.\n"
    :draining => "The server is stopping. Your game is saved.\n"
    :idle => "You've been quiet for a while. Goodbye for now.\n"
    :too_long => "That line is too long.\n"
    :stopped(_) | :closed | :aborted => return
  }

  _ = Net.write(socket, goodbye)
}
