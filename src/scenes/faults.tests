// Requests that are under way when the server crashes, loses power or has a bad disk.
import tasks
import server/scenarios { power_loss, set_disk_fault, start }
import ../main { send, send_all, send_together, take_sides, with_server }

with scenarios

// Sends a request while the server crashes, loses power or has a bad disk, at each write in turn.
// Then it calls in again and repeats the request, as a printer would if it weren't sure. If the
// first try got an answer, the second has to get the same.
fn send_through_faults(request: Str) -> Text {
  first_reply = simulate(() => send("printer", request))
  expect send("again", "HELLO 3 2").starts_with("STATUS")
  reply = send("again", request)
  expect first_reply is "" | "ERR down" or first_reply == reply
  reply
}

// Sheet 1 is in the tray, and sheets 2 and 3 have only their fronts.
fn begin_report() {
  send_all("printer", ["SUBMIT report 6 1 two-sided", "HELLO 3 2"])
  take_sides("printer", 4)
  expect send("printer", "ACK 1") == "OK"
}

test "a job that can't be saved isn't queued" {
  with_server(() => {
    set_disk_fault(:full)
    expect send("ann", "SUBMIT memo 3 1 one-sided") == "ERR down"
    set_disk_fault(:ok)
    expect send("bob", "SUBMIT note 1 1 one-sided") == "OK sheets=1-1"
  })
}

test "whatever fails, a job is queued once" {
  with_server(() => {
    expect send_through_faults("SUBMIT memo 3 1 one-sided") == "OK sheets=1-3"
    expect send("again", "STATUS").contains(" requested=3 ")
  })
}

test "whatever fails, no side is skipped or sent twice" {
  with_server(() => {
    begin_report()
    expect send_through_faults("NEXT 5") == "SIDE 5 sheet=2 job=report copy=1/1 leaf=2/3 back=4"
    expect send("again", "NEXT 6") == "SIDE 6 sheet=3 job=report copy=1/1 leaf=3/3 back=6"
  })
}

test "whatever fails, a printer that asked for several sides at once can go on from its last" {
  with_server(() => {
    send_all("printer", ["SUBMIT report 4 1 two-sided", "HELLO 3 2"])
    received = simulate(() => send_together("printer", ["NEXT 1", "NEXT 2", "NEXT 3"]))
    var sides = received.lines().filter(line => line != "ERR down").map(line => "{line}")

    expect send("again", "HELLO 3 2").starts_with("STATUS")
    for step in sides.size + 1..=3 { sides.push(send("again", "NEXT {step}")) }
    expect sides == [
      "SIDE 1 sheet=1 job=report copy=1/1 leaf=1/2 front=1",
      "SIDE 2 sheet=2 job=report copy=1/1 leaf=2/2 front=3",
      "SIDE 3 sheet=1 job=report copy=1/1 leaf=1/2 back=2",
    ]
  })
}

test "whatever fails, a jam gets one set of instructions" {
  with_server(() => {
    begin_report()
    expect send_through_faults("JAM 1")
      .starts_with("RECOVERY keep=1\nDISCARD path sheets=2-3 one-side\n")
  })
}

test "whatever fails, a cleared jam restarts once" {
  with_server(() => {
    begin_report()
    instructions = send("printer", "JAM 1")
    expect instructions.starts_with("RECOVERY keep=1\n")
    first_reply = simulate(() => send("printer", "CLEARED"))
    expect first_reply is "" | "ERR down" | "OK"

    status = send("again", "HELLO 3 2")
    if status.starts_with("STATUS jammed ") {
      expect first_reply != "OK"
      expect send("again", "CLEARED") == "ERR unread"
      expect send("again", "RECOVERY") == instructions
    } else {
      expect status.starts_with("STATUS running ")
    }

    expect send("again", "CLEARED") == "OK"
    expect send("again", "NEXT 1") == "SIDE 1 sheet=2 job=report copy=1/1 leaf=2/3 front=3"
  })
}

test "whatever fails, a job that two connections send at once is saved before either is told so" {
  with_server(() => {
    replies =
      simulate(() => tasks.map_index(2, i => send("client-{i}", "SUBMIT memo 3 1 one-sided")))
    expect replies.all(reply => reply is "" | "ERR down" | "OK sheets=1-3")

    power_loss()
    start([])
    if replies.has("OK sheets=1-3") { expect send("after", "STATUS").contains(" requested=3 ") }
    expect send("after", "SUBMIT memo 3 1 one-sided") == "OK sheets=1-3"
  })
}

test "whatever fails, a job is shortened once, and the next moves up once" {
  with_server(() => {
    send_all("printer", ["SUBMIT a 2 3 one-sided", "SUBMIT b 1 1 one-sided", "HELLO 3 2", "NEXT 1"])
    expect send_through_faults("CANCEL a") == "OK sheets=1-2"
    expect send("again", "JOB b") == "JOB b 1 1 one-sided sheets=3-3 queued"
  })
}

test "whatever fails, a job that two connections remove at once is gone before either is told so" {
  with_server(() => {
    send_all("ann", ["SUBMIT a 3 1 one-sided", "SUBMIT b 1 1 one-sided"])
    queued = send("ann", "JOBS")
    replies = simulate(() => tasks.map_index(2, i => send("client-{i}", "CANCEL a")))
    expect replies.all(reply => reply is "" | "ERR down" | "OK removed" | "ERR missing")
    expect replies.count(reply => reply == "OK removed") <= 1

    power_loss()
    start([])
    listed = send("after", "JOBS")
    is_answered = replies.any(reply => reply is "OK removed" | "ERR missing")
    expect listed == "JOB b 1 1 one-sided sheets=1-1 queued\nEND"
      or (listed == queued and not is_answered)
  })
}

test "whatever fails, a rush is saved whole before it's answered, or not at all" {
  with_server(() => {
    send_all("ann", ["SUBMIT a 3 1 one-sided", "SUBMIT b 1 1 one-sided"])
    queued = send("ann", "JOBS")
    replies = simulate(() => tasks.map_index(2, i => send("client-{i}", "RUSH b")))
    expect replies.all(reply => reply is "" | "ERR down" | "OK sheets=1-1")

    power_loss()
    start([])
    listed = send("after", "JOBS")
    rushed = "JOB b 1 1 one-sided sheets=1-1 queued\nJOB a 3 1 one-sided sheets=2-4 queued\nEND"
    expect listed == rushed or (listed == queued and not replies.has("OK sheets=1-1"))
  })
}
