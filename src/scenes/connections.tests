// When a connection is closed, which one is the printer, and which may clear a jam.
import tasks
import server/scenarios { checkpoint, kill, power_loss, send_sigterm, start, write_bytes }
import ../main { connect, play, send, send_all, take_sides, with_server }

with scenarios

const empty_status = "STATUS running collected=0 stacked=0 fed=0 requested=0 next=1 shape=1,1"

// ## Lines and closing

test "a line that isn't a command closes the connection, and the lines after it aren't run" {
  with_server(() => {
    line = each("PRINT it", "SUBMIT {"a".repeat(300)}")
    reply = write_bytes("stranger", "{line}\nSUBMIT memo 3 1 one-sided\n", 1s)
    expect reply.bytes() == "ERR unknown\n"
    expect reply.is_closed()
    expect send("ann", "SUBMIT note 0 1 one-sided") == "ERR bad"
    expect send("ann", "SUBMIT note 1 1 one-sided") == "OK sheets=1-1"
  })
}

test "a line can have 256 bytes or end with a carriage return, but 257 close the connection" {
  with_server(() => {
    expect send("A", "STATUS".pad_end(256)) == empty_status
    expect send("A", "STATUS\r") == empty_status
    reply = write_bytes("A", "{"STATUS".pad_end(257)}\n", 1s)
    expect reply.bytes() == "ERR unknown\n"
    expect reply.is_closed()
  })
}

test "a known word with wrong arguments is refused, and the connection stays open" {
  with_server(() => {
    for word in ["STATUS", "RECOVERY", "CLEARED"] { expect send("A", "{word} x") == "ERR bad" }
    for word in ["COLLECT", "SHEET", "JAM", "ACK"] { expect send("A", word) == "ERR bad" }
    for word in ["COLLECT", "NEXT"] { expect send("A", "{word} 0") == "ERR bad" }
    expect send("A", "STATUS") == empty_status
  })
}

test "a name that's missing or malformed is refused, and the connection stays open" {
  with_server(() => {
    for request in ["JOB x", "CANCEL x now"] { expect send("ann", request) == "ERR missing" }
    for request in ["CANCEL", "CANCEL x later", "JOB", "JOBS 0", "JOBS x"] {
      expect send("ann", request) == "ERR bad"
    }

    expect send("ann", "JOBS") == "END"
  })
}

test "a rush of a name that's missing or malformed is refused, and the connection stays open" {
  with_server(() => {
    expect send("ann", "RUSH x") == "ERR missing"
    for request in ["RUSH", "RUSH x now", "RUSH a/b"] { expect send("ann", request) == "ERR bad" }
    expect send("ann", "JOBS") == "END"
  })
}

test "a shutdown doesn't wait for an idle client" {
  with_server(() => {
    expect send("ann", "SUBMIT note 1 1 one-sided") == "OK sheets=1-1"
    since = checkpoint()
    send_sigterm()
    expect since.exit_codes() == [0]
    expect checkpoint().at - since.at < 1000
  })
}

// ## Calling in again

test "a printer that lost a reply calls in again and gets the same side, and its old call is over" {
  with_server(() => {
    send_all("old", ["SUBMIT memo 3 1 one-sided", "HELLO 3 2", "NEXT 1", "NEXT 2"])
    play(
      "new",
      """
        > HELLO 4 2
        ERR busy
        > HELLO 3 2
        STATUS running collected=0 stacked=0 fed=2 requested=3 next=3 shape=3,2
        > NEXT 2
        SIDE 2 sheet=2 job=memo copy=1/1 leaf=2/3 only=2
        > NEXT 1
        SIDE 1 sheet=1 job=memo copy=1/1 leaf=1/3 only=1
        > NEXT 4
        ERR step
        > ACK 2
        OK
        > NEXT 2
        ERR step
        """,
    )
    expect send("old", each("NEXT 3", "ACK 1")) == "ERR replaced"
  })
}

test "a printer that lost several replies gets the same sides again, even after a power failure" {
  with_server(() => {
    send_all("old", ["SUBMIT report 6 1 two-sided", "HELLO 3 2", "NEXT 1"])
    lost = send("old", "NEXT 2\nNEXT 3\nNEXT 4")
    power_loss()
    start([])
    expect send("new", "HELLO 3 2").contains(" next=5 ")
    expect send("new", "NEXT 2\nNEXT 3\nNEXT 4") == lost
  })
}

test "a late HELLO and ACK from an abandoned connection change nothing" {
  with_server(() => {
    send_all("A", ["SUBMIT a 2 1 one-sided stapled", "HELLO 4 2", "NEXT 1", "ACK 1"])
    connect("B")
    send_all("C", ["HELLO 4 2", "ACK 1", "JAM 1", "CLEARED", "NEXT 1"])
    expect send("B", "HELLO 4 2\nACK 1") == "ERR replaced\nERR hello"
    play(
      "C",
      """
        > JAM 0
        RECOVERY keep=0
        DISCARD path sheets=1-1 unacknowledged
        RESEND sheets=1-1
        SIDE 1 sheet=1 job=a copy=1/1 leaf=1/2 only=1
        END
        """,
    )
  })
}

test "an older connection can't call in again, but a newer one can, even after a restart" {
  with_server(() => {
    send_all("A", ["HELLO 4 2"])
    send_all("B", ["HELLO 4 2", "SUBMIT a 2 1 one-sided", "NEXT 1"])
    scenarios.close("B")
    for request in ["HELLO 4 2", "HELLO 8 3", "NEXT 2"] {
      expect send("A", request) == "ERR replaced"
    }

    expect send("A", "HELLO 2 3") == "ERR bad"
    expect send("A", "SUBMIT b 1 1 one-sided") == "OK sheets=3-3"

    status = "STATUS running collected=0 stacked=0 fed=1 requested=3 next=2 shape=4,2"
    for _ in 0..2 { expect send("C", "HELLO 4 2") == status }
    kill()
    start([])
    expect send("D", "HELLO 4 2") == status
  })
}

test "a HELLO that's refused doesn't shut out an older connection" {
  with_server(() => {
    send_all("A", ["SUBMIT a 2 1 one-sided", "HELLO 4 2", "NEXT 1"])
    connect("B")
    expect send("C", "HELLO 8 3") == "ERR busy"
    send_all("B", ["HELLO 4 2"])
    expect send("B", "ACK 1") == "OK"
  })
}

test "when two printers call in at once, only one can go on" {
  with_server(() => {
    expect send("ann", "SUBMIT memo 1 1 one-sided") == "OK sheets=1-1"
    calls = simulate(only: [], () => tasks.map_index(2, i => send("printer-{i}", "HELLO 3 2")))
    replies = tasks.map_index(2, i => send("printer-{i}", "NEXT 1"))
    refusal = if calls.has("ERR replaced") { "ERR hello" } else { "ERR replaced" }
    expect replies.sorted() == [refusal, "SIDE 1 sheet=1 job=memo copy=1/1 leaf=1/1 only=1"]
  })
}

test "when several connections call in at once, the newest ends up as the printer" {
  with_server(() => {
    for i in 0..3 { connect("printer-{i}") }
    calls = simulate(only: [], () => tasks.map_index(3, i => send("printer-{i}", "HELLO 4 2")))
    expect calls[2].starts_with("STATUS running ")
    expect send("printer-2", "NEXT 1") == "IDLE"
    for i in 0..2 {
      reply = send("printer-{i}", "NEXT 1")
      expect (calls[i] == calls[2] and reply == "ERR replaced")
        or (calls[i] == "ERR replaced" and reply == "ERR hello")
    }
  })
}

// ## Who may clear a jam

test "a repeated CLEARED doesn't clear the jam that was reported after it" {
  with_server(() => {
    send_all("A", ["SUBMIT a 3 1 one-sided stapled", "SUBMIT b 1 1 one-sided", "HELLO 4 2"])
    take_sides("A", 4)
    send_all("A", ["ACK 3", "JAM 3", "CLEARED", "JAM 3 damaged 3"])
    if each(false, true) {
      kill()
      start([])
    }

    play(
      "B",
      """
        > HELLO 4 2
        STATUS jammed collected=0 stacked=3 fed=3 requested=4 next=1 shape=4,2
        > CLEARED
        ERR unread
        > JAM 3 damaged 3
        RECOVERY keep=0
        DISCARD tray sheets=1-2 spoiled-set
        DISCARD tray sheets=3-3 damaged
        RESEND sheets=1-4
        SIDE 1 sheet=1 job=a copy=1/1 leaf=1/3 only=1
        SIDE 2 sheet=2 job=a copy=1/1 leaf=2/3 only=2
        SIDE 3 sheet=3 job=a copy=1/1 leaf=3/3 only=3 staple
        SIDE 4 sheet=4 job=b copy=1/1 leaf=1/1 only=1
        END
        > CLEARED
        OK
        > CLEARED
        OK
        """,
    )
  })
}

test "a printer that calls in during a jam has to ask for the instructions before it clears it" {
  with_server(() => {
    send_all("A", ["SUBMIT a 2 1 one-sided stapled", "HELLO 4 2", "NEXT 1", "ACK 1"])
    instructions = send("A", "JAM 1")
    expect instructions.starts_with("RECOVERY keep=0\n")

    expect send("B", "CLEARED") == "ERR hello"
    send_all("B", ["HELLO 4 2"])
    expect send("B", "CLEARED") == "ERR unread"
    expect send("A", "RECOVERY") == instructions
    expect send("A", "CLEARED") == "ERR replaced"
    expect send("B", "JAM 1 damaged 1") == "ERR jammed"
    expect send("B", "CLEARED") == "ERR unread"
    send_all("B", ["RECOVERY", "HELLO 4 2"])
    expect send("B", "CLEARED") == "ERR unread"
    expect send("B", "RECOVERY") == instructions
    expect send("B", "CLEARED") == "OK"

    send_all("C", ["HELLO 4 2"])
    expect send("C", "CLEARED") == "OK"
  })
}

test "one jam's instructions don't count for another that looks the same" {
  with_server(() => {
    send_all("A", ["SUBMIT a 1 1 one-sided", "HELLO 4 2", "NEXT 1", "JAM 0"])
    send_all("B", ["RECOVERY"])
    send_all("A", ["CLEARED", "NEXT 1", "JAM 0"])
    send_all("B", ["HELLO 4 2"])
    expect send("B", "CLEARED") == "ERR unread"
    expect send("B", "STATUS")
      == "STATUS jammed collected=0 stacked=0 fed=1 requested=1 next=2 shape=4,2"
  })
}

test "a HELLO that's refused doesn't cost a connection its instructions" {
  with_server(() => {
    send_all("A", ["SUBMIT a 1 1 one-sided", "HELLO 4 2", "NEXT 1", "JAM 0"])
    send_all("B", ["HELLO 4 2", "RECOVERY"])
    expect send("B", "HELLO 8 3") == "ERR jammed"
    expect send("B", "HELLO 2 3") == "ERR bad"
    expect send("B", "SUBMIT b 1 1 one-sided") == "OK sheets=2-2"
    expect send("B", "CLEARED") == "OK"
  })
}
