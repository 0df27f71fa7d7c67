// What the server remembers about one connection between its requests. None of it is saved.
import ./protocol { Request }

pub type Session {
  pub readonly connection_number: Size,  // This is higher for one that reached the server later.
  pub readonly has_called_in: Bool = false,

  // It was given a jam's instructions since its last accepted HELLO or CLEARED. While it's the
  // printer, nobody else can clear a jam, so they're the current one's. Comparing the instructions
  // wouldn't do, since two jams can have the same ones.
  pub readonly has_instructions: Bool = false,
}

pub fn Session.new(connection_number: Size) -> Session { Session { connection_number } }

// This is the only way that a session changes. A request that's refused leaves it as it was.
pub fn Session.record_accepted(edit self, request: Request) {
  match request {
    :hello(_) => {
      @has_called_in = true
      @has_instructions = false
    }
    :query(:recovery) | :printer(:jam(_)) => @has_instructions = true
    :printer(:cleared) => @has_instructions = false
    else => {}
  }
}
