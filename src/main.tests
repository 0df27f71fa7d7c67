// These tests run the real main on a simulated network, disk and clock.
import tasks
import server/scenarios { checkpoint, power_loss, send_sigterm, set_disk_fault, start, write_bytes }

with scenarios

fn with_server(scenario: fn()) {
  scenarios.run(main, settings: ["--listen", "127.0.0.1:8090"], scenario)
}

// Sends a request on the named connection, which stays open. Returns the reply, which is empty if
// there wasn't one.
fn send(connection: Str, request: Str) -> Text {
  write_bytes(connection, "{request}\n", 10s).bytes().utf8_lossy().trim_end()
}

// ## Jobs

test "each job's sheets follow the last job's, and each copy starts on a new sheet" {
  with_server(() => {
    expect send("ann", "SUBMIT memo 3 2 one-sided") == "OK sheets=1-6"
    expect send("bob", "SUBMIT report 5 2 two-sided stapled") == "OK sheets=7-12"
    expect send("ann", "SUBMIT zine 9 1 booklet") == "OK sheets=13-15"
  })
}

test "a sheet shows its pages, and whether a staple follows it" {
  with_server(() => {
    expect send("ann", "SUBMIT memo 2 1 one-sided") == "OK sheets=1-2"
    expect send("ann", "SUBMIT zine 7 2 booklet stapled") == "OK sheets=3-6"
    expect send("ann", "SHEET 2") == "SHEET sheet=2 job=memo copy=1/1 leaf=2/2 only=2"
    expect send("ann", "SHEET 3")
      == "SHEET sheet=3 job=zine copy=1/2 leaf=1/2 front=blank,1 back=2,7"
    expect send("ann", "SHEET 6")
      == "SHEET sheet=6 job=zine copy=2/2 leaf=2/2 front=6,3 back=4,5 staple"
    expect send("ann", "SHEET 7") == "ERR missing"
    expect send("ann", "SHEET 0") == "ERR bad"
  })
}

test "a job that's sent again isn't queued twice, even after a power failure" {
  with_server(() => {
    expect send("before", "SUBMIT memo 3 1 one-sided") == "OK sheets=1-3"
    power_loss()
    start([])
    expect send("after", "SUBMIT memo 4 1 one-sided") == "ERR exists"
    expect send("after", "SUBMIT memo 3 1 one-sided") == "OK sheets=1-3"
    expect send("after", "SUBMIT note 1 1 one-sided") == "OK sheets=4-4"
  })
}

test "jobs that arrive at once get different sheets" {
  with_server(() => {
    replies = simulate(
      only: [],
      () => tasks.map_index(3, i => send("client-{i}", "SUBMIT job-{i} 2 1 one-sided")),
    )
    expect replies.sorted() == ["OK sheets=1-2", "OK sheets=3-4", "OK sheets=5-6"]
  })
}

test "a job that can't be saved isn't queued" {
  with_server(() => {
    set_disk_fault(:full)
    expect send("ann", "SUBMIT memo 3 1 one-sided") == "ERR down"
    set_disk_fault(:ok)
    expect send("bob", "SUBMIT note 1 1 one-sided") == "OK sheets=1-1"
  })
}

// ## Connections

test "a line that isn't a command closes the connection, and the lines after it aren't run" {
  with_server(() => {
    line = each("PRINT it", "SUBMIT {"a".repeat(300)}")
    reply = write_bytes("stranger", "{line}\nSUBMIT memo 3 1 one-sided\n", 1s)
    expect reply.bytes() == "ERR unknown\n"
    expect reply.is_closed()
    expect send("ann", "SUBMIT note 0 1 one-sided") == "ERR bad"
    expect send("ann", "SUBMIT note 1 1 one-sided") == "OK sheets=1-1"
  })
}

test "a shutdown doesn't wait for an idle client" {
  with_server(() => {
    expect send("ann", "SUBMIT note 1 1 one-sided") == "OK sheets=1-1"
    since = checkpoint()
    send_sigterm()
    expect since.exit_codes() == [0]
    expect checkpoint().at - since.at < 1000
  })
}
