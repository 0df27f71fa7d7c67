// A model of the connections, which shares no logic with the server. The spool has one sheet, which
// is begun and never acknowledged, so all its jams look the same.
import random
import server/scenarios { kill, start }
import ../main { connect, send, send_all, with_server }

with scenarios

table Ask   | line: Str {
  hello     | "HELLO 4 2"
  reshape   | "HELLO 8 3"
  recovery  | "RECOVERY"
  next      | "NEXT 1"
  jam       | "JAM 0"
  false_jam | "JAM 2"
  false_ack | "ACK 2"
  cleared   | "CLEARED"
}

// `age` counts back from the newest open connection.
type Move = open | close(age: Size) | restart | ask(age: Size, asks: List<Ask>)

// Generated lists of moves are too short for the connections to get in each other's way.
fn draw_move(edit rng: random.Rng) -> Move {
  match rng.below(40) {
    0 => :restart
    1..=3 => :open
    4..=5 => :close(rng.below(3))
    6..=15 => :ask(1 + rng.below(2), [Ask.all[rng.below(Ask.all.size)]])
    else => :ask(0, [Ask.all[rng.below(Ask.all.size)]])
  }
}

// Connections are numbered in the order that they're opened.
type Switchboard {
  opened: Int = 0,
  open: List<Int> = [],
  callers: List<Int> = [],     // the connection of each HELLO that was accepted
  informed: Set<Int> = Set(),  // those that got this jam's instructions since they last called in
  is_jammed: Bool = false,
  is_fed: Bool = false,
}

fn Switchboard.status(self) -> Text {
  condition = if @is_jammed { "jammed" } else { "running" }
  fed = if @is_fed { 1 } else { 0 }
  "STATUS {condition} collected=0 stacked=0 fed={fed} requested=1 next={fed + 1} shape=4,2"
}

const only_side = "SIDE 1 sheet=1 job=a copy=1/1 leaf=1/1 only=1"

fn Switchboard.instruct(edit self, connection: Int) -> Text {
  @informed.add(connection)
  discards = if @is_fed { "DISCARD path sheets=1-1 unacknowledged\n" } else { "" }
  "RECOVERY keep=0\n{discards}RESEND sheets=1-1\n{only_side}\nEND"
}

fn Switchboard.answer(edit self, connection: Int, ask: Ask) -> Text {
  match ask {
    :recovery => if @is_jammed { @instruct(connection) } else { "ERR running" }
    :hello | :reshape if @callers.any(caller => caller > connection) => "ERR replaced"
    :reshape => if @is_jammed { "ERR jammed" } else { "ERR busy" }
    :hello => {
      @callers.push(connection)
      @informed.swap_remove(connection)
      @status()
    }
    _ if not @callers.has(connection) => "ERR hello"
    _ if @callers.last() != connection => "ERR replaced"
    :next | :false_jam | :false_ack if @is_jammed => "ERR jammed"
    :false_jam => "ERR impossible"
    :false_ack => "ERR unfinished"
    :next => {
      @is_fed = true
      only_side
    }
    :jam => {
      @is_jammed = true
      @instruct(connection)
    }
    :cleared if not @is_jammed => if @is_fed { "ERR running" } else { "OK" }
    :cleared if not @informed.has(connection) => "ERR unread"
    :cleared => {
      @is_jammed = false
      @is_fed = false
      @informed = Set()
      "OK"
    }
  }
}

fn Switchboard.make(edit self, move: Move) {
  match move {
    :open => {
      @opened += 1
      @open.insert(0, @opened)
      connect("{@opened}")
    }
    :close(age) => if age < @open.size { scenarios.close("{@open.remove(age)}") }
    :restart => {
      kill()
      start([])
      @open = []
    }
    :ask(age, asks) => {
      while @open.size <= age { @make(:open) }
      connection = @open[age]
      for ask in asks {
        expect send("{connection}", ask.line) == @answer(connection, ask)
      }
    }
  }
}

test "whichever connections ask, only the right one acts, and a new one can always go on" (
  seed: u64,
) {
  with_server(() => {
    send_all("ann", ["SUBMIT a 1 1 one-sided"])
    var board = Switchboard {}, rng = random.new(seed)
    board.make(:ask(0, [:hello, :next]))
    for _ in 0..500 { board.make(draw_move(edit rng)) }

    board.make(:open)
    board.make(:ask(0, [:hello, :cleared, :recovery, :cleared]))
    expect send("{board.opened}", "NEXT 1") == only_side
  })
}
