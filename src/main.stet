// spool --listen HOST:PORT [--data DIR]
//
// A print spool that works out what to discard and resend after a jam. README.md has the protocol.
import cli
import net
import serving
import system
import server/saved_state
import ./arrivals
import ./state { database }
import ./talk

data Options is cli.Cli {
  listen: net.Address,  // where clients and the printer connect
  data: cli.File?,      // the folder that holds the spool (data by default)
}

fn run_listener(address: net.Address) {
  _serving = serving.begin()
  socket = net.listen(address.host, address.port)
  port = net.LocalPort.of_conn(socket) else panic("a TCP listener has a port")
  Console.line("listening on {address.line_with_port(port)}")

  // After a restart, every connection is newer than the one that last called in.
  arrivals.serve(
    socket,
    talk.options,
    last_number: database.state().printer.caller,
    (connection, number) => talk.handle_connection(edit connection, number),
    talk.send_goodbye,
  )
}

fn main() {
  system.private_file_modes()  // so that this machine's other users can't read what it saves
  options = cli.read<Options>("spool")
  folder: Path = options.data?.path() else "data"
  with saved_state.Store = database.open_in(folder, saved_state.Options {}) {
    database.upkeep().run(() => run_listener(options.listen))
  }
}
