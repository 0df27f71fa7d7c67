// Handles one connection. A request that changes the spool gets its reply only once it's on disk.
import error
import net
import server/listener
import server/rules
import ./commands
import ./protocol { Request }
import ./refusal { Refusal }
import ./replies
import ./state { database, State }

const max_line_size = 256

pub const options: listener.Options = listener.Options {
  idle_timeout: 10m,  // A printer is silent while someone clears its jam.
  request_read_timeout: 30s,
  shutdown_timeout: 4s,
  files_per_connection: 0,
  memory_per_connection: 512 << 10,  // for a long restart sequence
}

// What the server remembers about one connection. None of it is saved.
type Session {
  number: Size,  // This is higher for a connection that reached the server later.
  has_called_in: Bool = false,

  // It was given a jam's instructions since its last accepted HELLO or CLEARED. While it's the
  // printer, nobody else can clear a jam, so they're the current one's. Comparing the instructions
  // wouldn't do, since two jams can have the same ones.
  has_instructions: Bool = false,
}

pub fn handle_connection(edit connection: listener.Connection, number: Size) {
  // Each reply is handed to the network before another request is carried out, so it never waits
  // for a later request to be saved.
  claim before respond(_, _) {
    after listener.Connection.send returned _ { listener.Connection.flush returned _ }
  }

  var session = Session { number }
  loop {
    connection.mark_idle()  // A shutdown doesn't wait for a connection that is between requests.
    line = connection.read_line(max_line_size)
    reply = respond(protocol.parse(line), edit session) catch e {
      match e {
        // The client may be speaking another protocol, so its later lines mustn't run as commands.
        Refusal(:unknown) => return connection.send("ERR unknown\n")
        Refusal(reason) => "ERR {reason.name}"
        error.Error(failure) => {
          Log.line("can't save a change: {failure}")
          return connection.send("ERR down\n")
        }
      }
    }

    connection.send("{reply}\n")
    connection.flush()  // `send` holds a reply back if more requests have arrived.
  }
}

fn respond(request: Request, edit session: Session) -> Text {
  claim if fails { session == old session }
  claim session.number == old session.number
  claim session.has_called_in == (old session.has_called_in or (succeeds and request is :hello(_)))
  claim if succeeds {
    session.has_instructions == match request {
      :query(:recovery) | :printer(:jam(_)) => true
      :hello(_) | :printer(:cleared) => false
      else => old session.has_instructions
    }
  }

  // The commands are told the truth about their connection.
  claim before commands.call_in(_, number, _) { number == old session.number }
  claim before commands.run_for_printer(_, number, has_instructions, _) {
    old session == Session { number, has_called_in: true, has_instructions }
  }

  match request {
    :query(:status) => replies.status(database.state())
    :query(:sheet(number)) => replies.sheet(database.state(), number)
    :query(:recovery) => {
      reply = replies.recovery(database.state())
      session.has_instructions = true
      reply
    }
    :query(:job(name)) => replies.job(database.state(), name)
    :query(:jobs(from)) => replies.jobs(database.state(), from)
    :command(command) => change(state => commands.run(edit state, command))
    :hello(shape) => {
      reply = change(state => commands.call_in(edit state, session.number, shape))
      session.has_called_in = true
      session.has_instructions = false
      reply
    }
    :printer(command) => {
      if not session.has_called_in { fail Refusal.hello }
      reply = change(
        state => commands.run_for_printer(
          edit state,
          session.number,
          session.has_instructions,
          command,
        )
      )
      if command is :jam(_) { session.has_instructions = true }
      if command is :cleared { session.has_instructions = false }
      reply
    }
  }
}

// Runs `apply` on a draft of the State, and waits until its edits are on disk.
fn change<T: Copy + Owned>(apply: pure fn(edit State) -> T fails Refusal uses nothing) -> T {
  database.change(rules.no_caller(), (state, _) => apply(edit state))
}

pub fn send_goodbye(socket: net.Conn, reason: listener.EndReason) {
  match reason {
    :full => _ = Net.write(socket, "ERR down\n")
    :too_long => _ = Net.write(socket, "ERR unknown\n")
    :draining | :idle | :stopped(_) | :closed | :aborted => {}
  }
}
