// Helpers for the tests in scenes/, which run the real main on a simulated network, disk and clock.
import server/scenarios { write_bytes }

pub fn with_server(scenario: fn()) {
  scenarios.run(main, settings: ["--listen", "127.0.0.1:8090"], scenario)
}

// Sends a request on the named connection, which stays open. Returns the reply, which is empty if
// there wasn't one.
pub fn send(connection: Str, request: Str) -> Text {
  write_bytes(connection, "{request}\n", 10s).bytes().utf8_lossy().trim_end()
}

// Opens the named connection, and sends nothing on it.
pub fn connect(connection: Str) { _ = write_bytes(connection, "", 100ms) }

// Unlike `send`, this waits through a pause, until each request has a line or the connection ends.
pub fn send_together(connection: Str, requests: [Str]) -> Text {
  replies = scenarios.write_bytes_until(
    connection,
    "{requests.join("\n")}\n",
    60s,
    so_far => so_far.bytes().count(b => b == '\n') == requests.size,
  )
  replies.bytes().utf8_lossy().trim_end()
}

// Plays a conversation, in which "> " begins a request and the lines after it are the reply.
pub fn play(connection: Str, conversation: Str) {
  for exchange in "\n{conversation}".split_text("\n> ").list()[1..] {
    (request, reply) = exchange.cut('\n')
    expect (request, some(send(connection, request)[..])) == (request, reply)
  }
}

// Sends requests that set a test up, none of which may be refused.
pub fn send_all(connection: Str, requests: [Str]) {
  for request in requests {
    expect send(connection, request).cut(' ').0 is "OK" | "STATUS" | "SIDE" | "RECOVERY"
  }
}

// Takes the first `count` sides since the last jam.
pub fn take_sides(connection: Str, count: Size) {
  for step in 1..=count {
    expect send(connection, "NEXT {step}").starts_with("SIDE {step} ")
  }
}

// The restart sequence in a jam's instructions.
pub fn listed_sides(instructions: Str) -> Text {
  instructions.lines().filter(line => line.starts_with("SIDE")).join("\n")
}
