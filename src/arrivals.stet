// Numbers connections in the order that they reach the server.
//
// That has to be done as each is accepted. A listener that's busy or full keeps new connections
// waiting, and may start a later one's handler first.
import net
import server/listener

// The listener can turn a connection away without a word, so closed ones are looked for this often.
const arrivals_per_sweep = 1_000

shared port Arrivals = Lobby { add, admit }

type Lobby {
  last_number: Size,
  waiting: Map<net.ConnKey, Size> = Map(),  // the connections whose handlers haven't started
}

fn Lobby.add(edit self, key: net.ConnKey) {
  @last_number += 1
  @waiting[key] = @last_number
  if @last_number % arrivals_per_sweep == 0 { @waiting.retain((other, _) => is_open(other)) }
}

// A key also has no id on another core, but this server runs on just one.
fn is_open(key: net.ConnKey) -> Bool { key.id() is not none }

fn Lobby.admit(edit self, key: net.ConnKey) -> Size? { @waiting.swap_remove(key) }

// Like `listener.serve_on`, but `handle` gets its connection's number too. The first is the one
// after `last_number`.
pub fn serve(
  socket: net.Conn,
  options: listener.Options,
  last_number: Size,
  handle: concurrent fn(edit listener.Connection, Size) fails listener.EndReason,
  on_end: concurrent fn(net.Conn, listener.EndReason),
) {
  with Arrivals = Lobby { last_number } {
    listener.serve_on(
      socket,
      options,
      () => accept(socket),
      connection => {
        number = Arrivals.admit(connection.socket.key()) else panic("it was numbered as it arrived")
        handle(edit connection, number)
      },
      on_end,
    )
  }
}

fn accept(socket: net.Conn) -> Net.accept {
  outcome = Net.accept(socket)
  if outcome is :ok(connection) { Arrivals.add(connection.id().key()) }
  outcome
}
