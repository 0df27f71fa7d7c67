// Handles one connection. A request that changes the spool gets its reply only once it's on disk.
import error
import net
import server/listener
import server/rules
import ./commands
import ./protocol { Request }
import ./refusal { Refusal }
import ./replies
import ./session { Session }
import ./state { database, State }

const max_line_size = 256

pub const options: listener.Options = listener.Options {
  idle_timeout: 10m,  // A printer is silent while someone clears its jam.
  request_read_timeout: 30s,
  shutdown_timeout: 4s,
  files_per_connection: 0,
  memory_per_connection: 512 << 10,  // for a long restart sequence
}

pub fn handle_connection(edit connection: listener.Connection, connection_number: Size) {
  // Each reply is handed to the network before another request is carried out, so it never waits
  // for a later request to be saved.
  claim before respond(_, _) {
    after listener.Connection.send returned _ { listener.Connection.flush returned _ }
  }

  var session = Session(connection_number)
  loop {
    connection.mark_idle()  // A shutdown doesn't wait for a connection that is between requests.
    line = connection.read_line(max_line_size)
    reply = respond(protocol.parse(line), edit session) catch e {
      match e {
        // The client may be speaking another protocol, so its later lines mustn't run as commands.
        Refusal(:unknown) => return connection.send("ERR unknown\n")
        Refusal(reason) => "ERR {reason.name}"
        error.Error(failure) => {
          Log.line("can't save a change: {failure}")
          return connection.send("ERR down\n")
        }
      }
    }

    connection.send("{reply}\n")
    connection.flush()  // `send` holds a reply back if more requests have arrived.
  }
}

fn respond(request: Request, edit session: Session) -> Text {
  claim if fails { session == old session }
  claim session.connection_number == old session.connection_number
  claim session.has_called_in == (old session.has_called_in or (succeeds and request is :hello(_)))
  claim if succeeds {
    session.has_instructions == match request {
      :query(:recovery) | :printer(:jam(_)) => true
      :hello(_) | :printer(:cleared) => false
      else => old session.has_instructions
    }
  }

  // The commands are told the truth about their connection.
  claim before commands.call_in(_, given, _) { given == old session }
  claim before commands.run_for_printer(_, given, _) {
    given == old session and given.has_called_in
  }

  reply = carry_out(request, session)
  session.record_accepted(request)
  reply
}

fn carry_out(request: Request, session: Session) -> Text {
  match request {
    :query(:status) => replies.status(database.state())
    :query(:sheet(sheet)) => replies.sheet(database.state(), sheet)
    :query(:recovery) => replies.recovery(database.state())
    :query(:job(name)) => replies.job(database.state(), name)
    :query(:jobs(from)) => replies.jobs(database.state(), from)
    :command(command) => change(state => commands.run(edit state, command))
    :hello(shape) => change(state => commands.call_in(edit state, session, shape))
    :printer(command) => {
      if not session.has_called_in { fail Refusal.hello }
      change(state => commands.run_for_printer(edit state, session, command))
    }
  }
}

// Runs `apply` on a draft of the State, and waits until its edits are on disk.
fn change<T: Copy + Owned>(apply: pure fn(edit State) -> T fails Refusal uses nothing) -> T {
  database.change(rules.no_caller(), (state, _) => apply(edit state))
}

pub fn send_goodbye(socket: net.Conn, reason: listener.EndReason) {
  match reason {
    :full => _ = Net.write(socket, "ERR down\n")
    :too_long => _ = Net.write(socket, "ERR unknown\n")
    :draining | :idle | :stopped(_) | :closed | :aborted => {}
  }
}
