// Runs the built server at its limits: a full spool, the largest job, the largest printer, damage
// at the very bottom of the tray, a kill in the middle of the jam, and cancels and rushes that move
// every job.
import exec
import net
import settings
import server/listener

const small_jobs = 9_999
const capacity = 1_000

fn check(edit connection: listener.Connection, request: Str, expected: Str) {
  connection.send("{request}\n")
  reply = connection.read_line(256).utf8_lossy()
  if not reply.starts_with(expected) { panic("{request} got {reply}, and not {expected}") }
}

fn read_through_end(edit connection: listener.Connection) -> List<Text> {
  var lines = List<Text>()
  while lines.last() is not some("END") { lines.push(connection.read_line(256).utf8_lossy()) }

  lines
}

// Runs `work` on a connection to a new server, and then stops or kills the server.
fn with_server(is_killed: Bool, work: fn(edit listener.Connection) fails listener.EndReason) {
  program = Env.get("PROGRAM") else panic("PROGRAM isn't set")
  port = settings.port("PORT") else panic("PORT isn't set")
  command = exec.any_program(program, ["--listen", "127.0.0.1:{port}"])
  :started(server) = exec.start(command, exec.Start { output: :pipe, error: :inherit })
    else panic("the server didn't start")
  if Exec.stream(server, :output)?.next() is none { panic("the server didn't start") }

  socket = net.connect("127.0.0.1", port)
  var connection = listener.wrap_outgoing(socket.id(), 30s)
  work(edit connection)

  stopped = exec.stop(server, if is_killed { :kill } else { :term }, 10s)
  if not is_killed and stopped is not :exited(0) { panic("the server didn't stop cleanly") }
}

fn print_small_jobs(edit connection: listener.Connection) {
  for sheet in 1..=small_jobs {
    check(edit connection, "NEXT {sheet}", "SIDE {sheet} sheet={sheet} ")
    if sheet % capacity == 0 or sheet == small_jobs { check(edit connection, "ACK {sheet}", "OK") }
  }
}

fn fill_and_jam(edit connection: listener.Connection) {
  for job in 1..=small_jobs {
    check(edit connection, "SUBMIT {job.zero_pad(64)} 1 1 one-sided", "OK sheets={job}-{job}")
  }

  check(edit connection, "SUBMIT huge 100000 100000 booklet stapled", "OK sheets=10000-2500009999")
  check(edit connection, "SUBMIT late 1 1 one-sided", "ERR full")
  check(
    edit connection,
    "SHEET 2500009999",
    "SHEET sheet=2500009999 job=huge copy=100000/100000 leaf=25000/25000 front=50002,49999 back=50000,50001 staple",
  )

  check(edit connection, "HELLO {capacity} {capacity}", "STATUS running")
  print_small_jobs(edit connection)
  for step in small_jobs + 1..=small_jobs + capacity {
    check(edit connection, "NEXT {step}", "SIDE")
  }

  check(edit connection, "JAM 9999 damaged 1", "RECOVERY keep=0")
}

fn recover(edit connection: listener.Connection) {
  check(edit connection, "HELLO {capacity} {capacity}", "STATUS jammed")
  check(edit connection, "CLEARED", "ERR unread")
  check(edit connection, "RECOVERY", "RECOVERY keep=0")
  lines = read_through_end(edit connection)
  expected: List<Text> = [
    "DISCARD tray sheets=1-1 damaged",
    "DISCARD tray sheets=2-9999 above-damage",
    "DISCARD path sheets=10000-10999 one-side",
    "RESEND sheets=1-10999",
  ]
  if lines.first_items(4) != expected or lines.size != 1_006 or lines[1_004] != "MORE" {
    panic("the instructions are wrong")
  }

  check(edit connection, "CLEARED", "OK")
  print_small_jobs(edit connection)
  check(edit connection, "COLLECT 9999", "OK")
  check(edit connection, "SUBMIT late 1 1 one-sided", "OK sheets=2500010000-2500010000")
}

fn check_quick(edit connection: listener.Connection, request: Str, expected: Str) {
  started = Clock.monotonic()
  check(edit connection, request, expected)
  took = Clock.monotonic() - started
  if took >= 1s { panic("{request} took {took}") }
}

// The spool begins with `huge`, which has 1,000 sheets begun, and `late`.
fn fill_and_cancel(edit connection: listener.Connection) {
  for job in 1..small_jobs {
    check(edit connection, "SUBMIT {job.zero_pad(64)} 100000 100000 one-sided stapled", "OK")
  }

  check(edit connection, "SUBMIT last 1 1 one-sided", "ERR full")
  check_quick(edit connection, "CANCEL huge", "OK sheets=10000-34999")
  check_quick(edit connection, "CANCEL huge now", "OK sheets=10000-10999")
  check(edit connection, "SUBMIT huge 100000 100000 booklet stapled", "ERR canceled")
  check_quick(edit connection, "CANCEL late", "OK removed")
  check(edit connection, "SUBMIT last 1 1 one-sided", "OK sheets=99980000011000-99980000011000")
}

fn list_jobs(edit connection: listener.Connection) {
  check(
    edit connection,
    "JOBS",
    "JOB huge 100000 100000 booklet stapled sheets=10000-10999 printing canceled",
  )
  lines = read_through_end(edit connection)
  next = "JOB {1.zero_pad(64)} 100000 100000 one-sided stapled sheets=11000-10000010999 queued"
  if lines.size != 1_001 or lines[0] != next or lines[999] != "MORE" { panic("the list is wrong") }

  check(edit connection, "JOB last", "JOB last 1 1 one-sided sheets=99980000011000-99980000011000 ")
}

// Each rush passes every job but `huge`.
fn rush_from_the_back(edit connection: listener.Connection) {
  check_quick(edit connection, "RUSH last", "OK sheets=11000-11000")
  check_quick(edit connection, "RUSH {9_998.zero_pad(64)}", "OK sheets=11000-10000010999")
}

fn find_rushed_jobs(edit connection: listener.Connection) {
  check(edit connection, "JOB last", "JOB last 1 1 one-sided sheets=10000011000-10000011000 ")
  check(
    edit connection,
    "SHEET 99980000011000",
    "SHEET sheet=99980000011000 job={9_997.zero_pad(64)} copy=100000/100000 leaf=100000/100000 ",
  )
}

fn main() {
  with_server(is_killed: true, connection => fill_and_jam(edit connection))
  with_server(is_killed: false, connection => recover(edit connection))
  with_server(is_killed: true, connection => fill_and_cancel(edit connection))
  with_server(is_killed: false, connection => list_jobs(edit connection))
  with_server(is_killed: true, connection => rush_from_the_back(edit connection))
  with_server(is_killed: false, connection => find_rushed_jobs(edit connection))
}
