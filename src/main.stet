// yesterday --listen HOST:PORT [--data DIR]
//
// Your Yesterday, My Tomorrow: a game for two who live one week in opposite directions.
import cli
import net
import system
import tasks
import server/listener
import server/rate
import server/saved_state
import ./game
import ./lobby
import ./state { database }
import ./talk

// Every move goes through the check of a key.
claim never uses game.Game.play except [state.State.play]

data Options is cli.Cli {
  listen: net.Address,  // where players connect
  data: cli.File?,      // the folder that holds the games (data by default)
}

fn serve(address: net.Address) {
  has_listened = listener.serve(
    address.host,
    address.port,
    talk.options,
    port => Console.line("listening on {address.line_with_port(port)}"),
    connection => talk.handle_connection(edit connection),
    talk.send_goodbye,
    background: lobby.sweep_rooms,
  )
  if not has_listened { tasks.quit(1) }
}

fn main() {
  system.private_file_modes()  // so that this machine's other users can't read the wishes
  options = cli.read<Options>("yesterday")
  folder: Path = options.data?.path() else "data"
  with saved_state.Store = database.open_in(folder), rate.Rates = rate.Meter() {
    database.upkeep().run(() => serve(options.listen))
  }
}
