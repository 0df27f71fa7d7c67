import tasks
import server/scenarios { close, wait, write_bytes }

with scenarios

// A server with room for two connections, which answers each line with the connection's number.
// It takes a moment to evict one, though not so long that the newcomer is turned away.
fn serve_numbers(last_number: Size) -> u8 {
  socket = net.listen("127.0.0.1", 8090) catch _ { return 1 }
  serve(
    socket,
    listener.Options { max_connections: 2 },
    last_number,
    (connection, number) => loop {
      connection.mark_idle()
      _ = connection.read_line(8)
      connection.send("{number}")
    },
    (_, reason) => if reason is not :closed { _ = tasks.sleep(200ms) },
  )
  0
}

fn ask(connection: Str, line: Str, timeout: Duration) -> Int? {
  write_bytes(connection, line, timeout).bytes().to_int()
}

test "a connection that has to wait for room is still older than one that's served before it" {
  last_number = arrivals_per_sweep - each(1..=7)  // Each arrival in turn sets off a sweep.
  scenarios.run(
    () => serve_numbers(last_number),
    () => {
      wait(5s)  // for the scene's own connections to leave
      first = ask("talker", "?\n", 1s) else panic("there's room for it")
      _ = ask("silent", "", 10s)

      // While this one waits for the silent one to be evicted, the next takes the talker's place.
      expect ask("older", "?\n", 10ms) is none
      close("talker")
      expect ask("newer", "?\n", 10ms) == first + 3
      expect ask("older", "", 10ms) is none
      expect ask("older", "", 5s) == first + 2
    },
  )
}
