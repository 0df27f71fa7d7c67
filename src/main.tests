// These tests run the real main on a simulated network, disk and clock.
import tasks
import server/scenarios { kill, power_loss, start, write_bytes }

with scenarios

pub fn with_server(scenario: fn()) {
  scenarios.run(main, settings: ["--listen", "127.0.0.1:8090"], scenario)
}

// Sends a request on the named connection, which stays open. Returns the reply, which is empty if
// there wasn't one.
pub fn send(connection: Str, request: Str) -> Text {
  write_bytes(connection, "{request}\n", 10s).bytes().utf8_lossy().trim_end()
}

// Opens the named connection, and sends nothing on it.
pub fn connect(connection: Str) { _ = write_bytes(connection, "", 100ms) }

// Unlike `send`, this waits through a pause, until each request has a line or the connection ends.
pub fn send_together(connection: Str, requests: [Str]) -> Text {
  replies = scenarios.write_bytes_until(
    connection,
    "{requests.join("\n")}\n",
    60s,
    so_far => so_far.bytes().count(b => b == '\n') == requests.size,
  )
  replies.bytes().utf8_lossy().trim_end()
}

// Plays a conversation, in which "> " begins a request and the lines after it are the reply.
pub fn play(connection: Str, conversation: Str) {
  for exchange in "\n{conversation}".split_text("\n> ").list()[1..] {
    (request, reply) = exchange.cut('\n')
    expect (request, some(send(connection, request)[..])) == (request, reply)
  }
}

// Sends requests that set a test up, none of which may be refused.
pub fn send_all(connection: Str, requests: [Str]) {
  for request in requests {
    expect send(connection, request).cut(' ').0 is "OK" | "STATUS" | "SIDE" | "RECOVERY"
  }
}

// Takes the first `count` sides since the last jam.
pub fn take_sides(connection: Str, count: Size) {
  for step in 1..=count {
    expect send(connection, "NEXT {step}").starts_with("SIDE {step} ")
  }
}

// The restart sequence in a jam's instructions.
pub fn listed_sides(instructions: Str) -> Text {
  instructions.lines().filter(line => line.starts_with("SIDE")).join("\n")
}

// ## Jobs

test "each job's sheets follow the last job's, and each copy starts on a new sheet" {
  with_server(() => {
    expect send("ann", "SUBMIT memo 3 2 one-sided") == "OK sheets=1-6"
    expect send("bob", "SUBMIT report 5 2 two-sided stapled") == "OK sheets=7-12"
    expect send("ann", "SUBMIT zine 9 1 booklet") == "OK sheets=13-15"
  })
}

test "a sheet shows its pages, and whether a staple follows it" {
  with_server(() => {
    expect send("ann", "SUBMIT memo 2 1 one-sided") == "OK sheets=1-2"
    expect send("ann", "SUBMIT zine 7 2 booklet stapled") == "OK sheets=3-6"
    expect send("ann", "SHEET 2") == "SHEET sheet=2 job=memo copy=1/1 leaf=2/2 only=2"
    expect send("ann", "SHEET 3")
      == "SHEET sheet=3 job=zine copy=1/2 leaf=1/2 front=blank,1 back=2,7"
    expect send("ann", "SHEET 6")
      == "SHEET sheet=6 job=zine copy=2/2 leaf=2/2 front=6,3 back=4,5 staple"
    expect send("ann", "SHEET 7") == "ERR missing"
    expect send("ann", "SHEET 0") == "ERR bad"
  })
}

test "a job that's sent again isn't queued twice, even after a power failure" {
  with_server(() => {
    expect send("before", "SUBMIT memo 3 1 one-sided") == "OK sheets=1-3"
    power_loss()
    start([])
    expect send("after", "SUBMIT memo 4 1 one-sided") == "ERR exists"
    expect send("after", "SUBMIT memo 3 1 one-sided") == "OK sheets=1-3"
    expect send("after", "SUBMIT note 1 1 one-sided") == "OK sheets=4-4"
  })
}

test "the queue is listed in the order of the tray, from any sheet on" {
  with_server(
    () => play(
      "ann",
      """
        > JOBS
        END
        > JOB zine
        ERR missing
        > SUBMIT zine 7 2 booklet stapled
        OK sheets=1-4
        > SUBMIT memo 3 1 one-sided
        OK sheets=5-7
        > JOB memo
        JOB memo 3 1 one-sided sheets=5-7 queued
        > JOBS 4
        JOB zine 7 2 booklet stapled sheets=1-4 queued
        JOB memo 3 1 one-sided sheets=5-7 queued
        END
        > JOBS 5
        JOB memo 3 1 one-sided sheets=5-7 queued
        END
        > JOBS 8
        END
        """,
    )
  )
}

// ## Printing

test "the printer takes interleaved sides, across jobs, and no more than it holds" {
  with_server(
    () => play(
      "printer",
      """
        > NEXT 1
        ERR hello
        > HELLO 3 2
        STATUS running collected=0 stacked=0 fed=0 requested=0 next=1 shape=3,2
        > NEXT 1
        IDLE
        > SUBMIT report 5 1 two-sided stapled
        OK sheets=1-3
        > SUBMIT note 1 1 one-sided
        OK sheets=4-4
        > NEXT 1
        SIDE 1 sheet=1 job=report copy=1/1 leaf=1/3 front=1
        > NEXT 2
        SIDE 2 sheet=2 job=report copy=1/1 leaf=2/3 front=3
        > ACK 1
        ERR unfinished
        > NEXT 3
        SIDE 3 sheet=1 job=report copy=1/1 leaf=1/3 back=2
        > NEXT 4
        SIDE 4 sheet=3 job=report copy=1/1 leaf=3/3 front=5
        > NEXT 5
        SIDE 5 sheet=2 job=report copy=1/1 leaf=2/3 back=4
        > NEXT 6
        SIDE 6 sheet=3 job=report copy=1/1 leaf=3/3 back=blank staple
        > NEXT 7
        WAIT
        > ACK 1
        OK
        > NEXT 7
        SIDE 7 sheet=4 job=note copy=1/1 leaf=1/1 only=1
        > ACK 4
        OK
        > ACK 2
        OK
        > NEXT 8
        IDLE
        > STATUS
        STATUS running collected=0 stacked=4 fed=4 requested=4 next=8 shape=3,2
        """,
    )
  )
}

// ## Jams

test "a jam in a stapled booklet restarts its set, and the printer gets the sides that were listed" {
  with_server(() => {
    send_all("printer", ["SUBMIT zine 8 3 booklet stapled", "HELLO 6 2"])
    take_sides("printer", 9)
    play(
      "printer",
      """
        > ACK 3
        OK
        > JAM 4
        RECOVERY keep=2
        DISCARD tray sheets=3-3 spoiled-set
        DISCARD tray sheets=4-4 unacknowledged
        DISCARD path sheets=5-5 one-side
        RESEND sheets=3-5
        SIDE 1 sheet=3 job=zine copy=2/3 leaf=1/2 front=8,1
        SIDE 2 sheet=4 job=zine copy=2/3 leaf=2/2 front=6,3
        SIDE 3 sheet=3 job=zine copy=2/3 leaf=1/2 back=2,7
        SIDE 4 sheet=5 job=zine copy=3/3 leaf=1/2 front=8,1
        SIDE 5 sheet=4 job=zine copy=2/3 leaf=2/2 back=4,5 staple
        SIDE 6 sheet=5 job=zine copy=3/3 leaf=1/2 back=2,7
        END
        """,
    )

    listed = listed_sides(send("operator", "RECOVERY"))
    expect send("printer", "CLEARED") == "OK"
    expect send("printer", List.filled_by(6, i => "NEXT {i + 1}").join("\n")) == listed
    expect send("printer", "NEXT 7") == "SIDE 7 sheet=6 job=zine copy=3/3 leaf=2/2 front=6,3"
  })
}

test "a jam during a restart still owes the sheets of the jam before it" {
  with_server(() => {
    send_all("printer", ["SUBMIT a 12 1 two-sided", "HELLO 4 3"])
    take_sides("printer", 3)
    send_all("printer", ["JAM 0", "CLEARED"])
    redone = each(0, 1)
    take_sides("printer", redone)

    discards = if redone == 1 { "DISCARD path sheets=1-1 one-side\n" } else { "" }
    sides = """
      SIDE 1 sheet=1 job=a copy=1/1 leaf=1/6 front=1
      SIDE 2 sheet=2 job=a copy=1/1 leaf=2/6 front=3
      SIDE 3 sheet=3 job=a copy=1/1 leaf=3/6 front=5
      SIDE 4 sheet=1 job=a copy=1/1 leaf=1/6 back=2
      SIDE 5 sheet=2 job=a copy=1/1 leaf=2/6 back=4
      SIDE 6 sheet=3 job=a copy=1/1 leaf=3/6 back=6
      """
    expect send("printer", "JAM 0") == "RECOVERY keep=0\n{discards}RESEND sheets=1-3\n{sides}\nEND"
    expect send("printer", "CLEARED") == "OK"
    expect send("printer", "HELLO 2 1") == "ERR busy"
    expect send("printer", List.filled_by(6, i => "NEXT {i + 1}").join("\n")) == sides
    expect send("printer", "NEXT 7") == "SIDE 7 sheet=4 job=a copy=1/1 leaf=4/6 front=7"
  })
}

test "sheets that were discarded from the tray don't count towards the next jam's top" {
  with_server(() => {
    send_all("printer", [
      "SUBMIT memo 3 1 one-sided stapled",
      "HELLO 3 2",
      "NEXT 1",
      "NEXT 2",
      "ACK 2",
    ])
    expect send("printer", "JAM 2").contains("\nDISCARD tray sheets=1-2 spoiled-set\n")
    send_all("printer", ["CLEARED", "NEXT 1"])
    expect send("printer", "JAM 2") == "ERR impossible"
    expect send("printer", "JAM 0").contains("\nDISCARD path sheets=1-1 unacknowledged\n")
  })
}

test "nothing moves during a jam, and its instructions outlast a power failure" {
  with_server(() => {
    send_all("before", ["SUBMIT memo 3 1 one-sided", "HELLO 3 2", "NEXT 1", "NEXT 2", "ACK 1"])
    instructions = send("before", "JAM 1")
    expect instructions.starts_with("RECOVERY keep=1\nDISCARD path sheets=2-2 unacknowledged\n")

    power_loss()
    start([])
    expect send("after", "HELLO 3 2")
      == "STATUS jammed collected=0 stacked=1 fed=2 requested=3 next=3 shape=3,2"
    for request in ["NEXT 2", "NEXT 3", "ACK 2", "JAM 2", "HELLO 4 2"] {
      expect send("after", request) == "ERR jammed"
    }

    expect send("after", "JAM 1") == instructions
    play(
      "after",
      """
        > CLEARED
        OK
        > CLEARED
        OK
        > ACK 2
        ERR unfinished
        > NEXT 1
        SIDE 1 sheet=2 job=memo copy=1/1 leaf=2/3 only=2
        > CLEARED
        ERR running
        > RECOVERY
        ERR running
        """,
    )
  })
}

test "a jam with no paper moving costs only an unfinished stapled set" {
  with_server(() => {
    send_all("printer", [
      "SUBMIT memo 2 2 one-sided stapled",
      "HELLO 3 2",
      "NEXT 1",
      "NEXT 2",
      "ACK 2",
    ])
    play(
      "printer",
      """
        > JAM 3
        ERR impossible
        > JAM 2
        RECOVERY keep=2
        END
        > CLEARED
        OK
        > NEXT 1
        SIDE 1 sheet=3 job=memo copy=2/2 leaf=1/2 only=1
        > ACK 3
        OK
        > JAM 3
        RECOVERY keep=2
        DISCARD tray sheets=3-3 spoiled-set
        RESEND sheets=3-3
        SIDE 1 sheet=3 job=memo copy=2/2 leaf=1/2 only=1
        END
        """,
    )
  })
}

test "damage can be reported in a finished job, until that job is collected" {
  with_server(() => {
    send_all("printer", ["SUBMIT a 2 1 one-sided", "SUBMIT b 2 1 one-sided"])
    send_all("printer", ["SUBMIT c 1 1 one-sided", "HELLO 5 2"])
    take_sides("printer", 5)
    play(
      "printer",
      """
        > COLLECT 2
        ERR partial
        > ACK 5
        OK
        > COLLECT 3
        ERR partial
        > COLLECT 2
        OK
        > SHEET 2
        ERR missing
        > JAM 5 damaged 2
        ERR missing
        > JAM 5 damaged 4
        RECOVERY keep=3
        DISCARD tray sheets=4-4 damaged
        DISCARD tray sheets=5-5 above-damage
        RESEND sheets=4-5
        SIDE 1 sheet=4 job=b copy=1/1 leaf=2/2 only=2
        SIDE 2 sheet=5 job=c copy=1/1 leaf=1/1 only=1
        END
        > COLLECT 4
        ERR jammed
        > COLLECT 2
        OK
        > SUBMIT a 1 1 booklet
        OK sheets=6-6
        > STATUS
        STATUS jammed collected=2 stacked=5 fed=5 requested=6 next=6 shape=5,2
        """,
    )
  })
}

// ## Cancels

test "a queued job is removed for good, the next moves up, and its name is free" {
  with_server(() => {
    send_all("before", ["SUBMIT a 3 1 one-sided", "SUBMIT b 40 5000 two-sided"])
    expect send("before", "SUBMIT c 8 1 booklet stapled") == "OK sheets=100004-100005"
    expect send("before", "CANCEL b") == "OK removed"
    expect send("before", "CANCEL b") == "ERR missing"
    kill()
    start([])
    play(
      "after",
      """
        > JOBS
        JOB a 3 1 one-sided sheets=1-3 queued
        JOB c 8 1 booklet stapled sheets=4-5 queued
        END
        > SHEET 4
        SHEET sheet=4 job=c copy=1/1 leaf=1/2 front=8,1 back=2,7
        > SHEET 6
        ERR missing
        > SUBMIT b 40 5 two-sided
        OK sheets=6-105
        """,
    )
  })
}

test "a cancel finishes the copy that has begun, and a repeated SUBMIT restores nothing" {
  with_server(() => {
    send_all("printer", ["SUBMIT a 6 5 two-sided stapled", "SUBMIT b 1 1 one-sided", "HELLO 4 2"])
    take_sides("printer", 2)
    play(
      "printer",
      """
        > CANCEL a
        OK sheets=1-3
        > NEXT 1
        SIDE 1 sheet=1 job=a copy=1/5 leaf=1/3 front=1
        > NEXT 3
        SIDE 3 sheet=1 job=a copy=1/5 leaf=1/3 back=2
        > NEXT 4
        SIDE 4 sheet=3 job=a copy=1/5 leaf=3/3 front=5
        > NEXT 5
        SIDE 5 sheet=2 job=a copy=1/5 leaf=2/3 back=4
        > NEXT 6
        SIDE 6 sheet=3 job=a copy=1/5 leaf=3/3 back=6 staple
        > NEXT 7
        SIDE 7 sheet=4 job=b copy=1/1 leaf=1/1 only=1
        > NEXT 8
        IDLE
        > ACK 4
        OK
        > CANCEL a
        OK sheets=1-3
        > SUBMIT a 6 5 two-sided stapled
        ERR canceled
        > SUBMIT a 6 1 two-sided stapled
        ERR exists
        > JOB a
        JOB a 6 5 two-sided stapled sheets=1-3 done canceled
        > COLLECT 3
        OK
        > CANCEL a
        ERR missing
        """,
    )
  })
}

test "a set that's cut short has no staple, and for jams it ends where it was cut" {
  with_server(() => {
    send_all("printer", ["SUBMIT a 6 5 two-sided stapled", "SUBMIT b 2 1 two-sided", "HELLO 4 2"])
    take_sides("printer", 2)
    play(
      "printer",
      """
        > CANCEL a
        OK sheets=1-3
        > CANCEL a now
        OK sheets=1-2
        > CANCEL a
        OK sheets=1-2
        > NEXT 3
        SIDE 3 sheet=1 job=a copy=1/5 leaf=1/3 back=2
        > NEXT 4
        SIDE 4 sheet=3 job=b copy=1/1 leaf=1/1 front=1
        > NEXT 5
        SIDE 5 sheet=2 job=a copy=1/5 leaf=2/3 back=4
        > NEXT 6
        SIDE 6 sheet=3 job=b copy=1/1 leaf=1/1 back=2
        > ACK 2
        OK
        > JAM 2
        RECOVERY keep=2
        DISCARD path sheets=3-3 unacknowledged
        RESEND sheets=3-3
        SIDE 1 sheet=3 job=b copy=1/1 leaf=1/1 front=1
        SIDE 2 sheet=3 job=b copy=1/1 leaf=1/1 back=2
        END
        > CLEARED
        OK
        > JOB a
        JOB a 6 5 two-sided stapled sheets=1-2 done canceled
        > JAM 2 damaged 2
        RECOVERY keep=0
        DISCARD tray sheets=1-1 spoiled-set
        DISCARD tray sheets=2-2 damaged
        RESEND sheets=1-3
        SIDE 1 sheet=1 job=a copy=1/5 leaf=1/3 front=1
        SIDE 2 sheet=2 job=a copy=1/5 leaf=2/3 front=3
        SIDE 3 sheet=1 job=a copy=1/5 leaf=1/3 back=2
        SIDE 4 sheet=3 job=b copy=1/1 leaf=1/1 front=1
        SIDE 5 sheet=2 job=a copy=1/5 leaf=2/3 back=4
        SIDE 6 sheet=3 job=b copy=1/1 leaf=1/1 back=2
        END
        > JOB a
        JOB a 6 5 two-sided stapled sheets=1-2 printing canceled
        """,
    )
  })
}

test "a cancel during a jam doesn't change its instructions" {
  with_server(() => {
    send_all("printer", ["SUBMIT a 2 3 one-sided stapled", "SUBMIT b 1 1 one-sided", "HELLO 4 2"])
    take_sides("printer", 3)
    expect send("printer", "ACK 1") == "OK"
    instructions = send("printer", "JAM 1")
    expect instructions.starts_with("RECOVERY keep=0\n")
    expect instructions.contains("\nRESEND sheets=1-3\n")

    expect send("ann", "CANCEL a") == "OK sheets=1-4"
    expect send("ann", "RECOVERY") == instructions
    expect send("printer", "CLEARED") == "OK"
    expect send("printer", "NEXT 1\nNEXT 2\nNEXT 3") == listed_sides(instructions)
    expect send("printer", "NEXT 4") == "SIDE 4 sheet=4 job=a copy=2/3 leaf=2/2 only=2 staple"
    expect send("printer", "ACK 4") == "OK"
    expect send("printer", "NEXT 5") == "SIDE 5 sheet=5 job=b copy=1/1 leaf=1/1 only=1"
  })
}

test "a cancel keeps the sheets that a jam discarded" {
  with_server(() => {
    send_all("printer", ["SUBMIT a 1 1 one-sided", "SUBMIT b 5 1 one-sided", "HELLO 4 2"])
    take_sides("printer", 3)
    send_all("printer", ["JAM 0", "CLEARED"])
    play(
      "ann",
      """
        > CANCEL b now
        OK sheets=2-3
        > CANCEL a
        OK sheets=1-1
        > JOBS
        JOB a 1 1 one-sided sheets=1-1 printing
        JOB b 5 1 one-sided sheets=2-3 printing canceled
        END
        > STATUS
        STATUS running collected=0 stacked=0 fed=0 requested=3 next=1 shape=4,2
        """,
    )
  })
}

test "a job that was cut short is only reprinted under another name, or once it's collected" {
  with_server(() => {
    send_all("A", ["SUBMIT b 100 1 one-sided", "HELLO 4 2", "NEXT 1", "NEXT 2", "CANCEL b now"])
    expect send("A", "SUBMIT b 100 1 one-sided") == "ERR canceled"
    expect send("A", "SUBMIT b 99 1 one-sided") == "ERR exists"
    expect send("A", "SUBMIT b2 100 1 one-sided") == "OK sheets=3-102"
    send_all("A", ["ACK 2", "COLLECT 2"])
    expect send("A", "SUBMIT b 100 1 one-sided") == "OK sheets=103-202"
  })
}

test "a SUBMIT can still be repeated after a cancel that took nothing" {
  with_server(() => {
    send_all("A", ["SUBMIT a 3 1 one-sided", "HELLO 4 2", "NEXT 1"])
    expect send("A", "CANCEL a") == "OK sheets=1-3"
    expect send("A", "JOB a") == "JOB a 3 1 one-sided sheets=1-3 printing"
    expect send("A", "SUBMIT a 3 1 one-sided") == "OK sheets=1-3"
  })
}

// ## Rushes

test "a rushed job goes to the front for good, until a later rush goes ahead of it" {
  with_server(() => {
    send_all("before", ["SUBMIT a 3 1 one-sided", "SUBMIT b 40 5 two-sided"])
    send_all("before", ["SUBMIT c 8 1 booklet stapled", "SUBMIT d 1 1 one-sided"])
    for _ in 0..2 { expect send("before", "RUSH c") == "OK sheets=1-2" }
    kill()
    start([])
    play(
      "after",
      """
        > JOBS
        JOB c 8 1 booklet stapled sheets=1-2 queued
        JOB a 3 1 one-sided sheets=3-5 queued
        JOB b 40 5 two-sided sheets=6-105 queued
        JOB d 1 1 one-sided sheets=106-106 queued
        END
        > SHEET 1
        SHEET sheet=1 job=c copy=1/1 leaf=1/2 front=8,1 back=2,7
        > STATUS
        STATUS running collected=0 stacked=0 fed=0 requested=106 next=1 shape=1,1
        > RUSH d
        OK sheets=1-1
        > JOBS
        JOB d 1 1 one-sided sheets=1-1 queued
        JOB c 8 1 booklet stapled sheets=2-3 queued
        JOB a 3 1 one-sided sheets=4-6 queued
        JOB b 40 5 two-sided sheets=7-106 queued
        END
        > SUBMIT a 3 1 one-sided
        OK sheets=4-6
        """,
    )
  })
}

test "a rushed job's sides are interleaved with those of the job that's printing" {
  with_server(() => {
    send_all("ann", ["SUBMIT a 4 1 two-sided stapled", "SUBMIT b 5 1 one-sided"])
    send_all("printer", ["SUBMIT c 2 1 two-sided", "HELLO 4 2", "NEXT 1"])
    expect send("ann", "RUSH c") == "OK sheets=3-3"
    play(
      "printer",
      """
        > NEXT 2
        SIDE 2 sheet=2 job=a copy=1/1 leaf=2/2 front=3
        > NEXT 3
        SIDE 3 sheet=1 job=a copy=1/1 leaf=1/2 back=2
        > NEXT 4
        SIDE 4 sheet=3 job=c copy=1/1 leaf=1/1 front=1
        > NEXT 5
        SIDE 5 sheet=2 job=a copy=1/1 leaf=2/2 back=4 staple
        > NEXT 6
        SIDE 6 sheet=3 job=c copy=1/1 leaf=1/1 back=2
        > NEXT 7
        SIDE 7 sheet=4 job=b copy=1/1 leaf=1/5 only=1
        """,
    )
  })
}

test "a rushed job waits for all the copies of the job that's printing, unless they're canceled" {
  with_server(() => {
    send_all("ann", ["SUBMIT a 2 50 one-sided stapled", "SUBMIT b 3 1 one-sided"])
    send_all("printer", ["SUBMIT c 1 1 one-sided", "HELLO 4 2", "NEXT 1"])
    play(
      "ann",
      """
        > RUSH c
        OK sheets=101-101
        > CANCEL a
        OK sheets=1-2
        > JOBS
        JOB a 2 50 one-sided stapled sheets=1-2 printing canceled
        JOB c 1 1 one-sided sheets=3-3 queued
        JOB b 3 1 one-sided sheets=4-6 queued
        END
        """,
    )
  })
}

test "a rushed job follows the sheets that were collected, and can't be rushed once it's begun" {
  with_server(() => {
    send_all("printer", ["SUBMIT a 1 1 one-sided", "SUBMIT b 2 1 one-sided"])
    send_all("printer", ["SUBMIT c 1 1 one-sided", "HELLO 4 2", "NEXT 1", "ACK 1", "COLLECT 1"])
    play(
      "printer",
      """
        > RUSH c
        OK sheets=2-2
        > NEXT 2
        SIDE 2 sheet=2 job=c copy=1/1 leaf=1/1 only=1
        > RUSH c
        ERR busy
        > ACK 2
        OK
        > RUSH c
        ERR busy
        > COLLECT 2
        OK
        > RUSH c
        ERR missing
        > JOBS
        JOB b 2 1 one-sided sheets=3-4 queued
        END
        """,
    )
  })
}

test "a rush during a jam or its restart passes no job that has discards to redo" {
  with_server(() => {
    send_all("ann", ["SUBMIT a 1 1 one-sided", "SUBMIT b 1 1 one-sided", "SUBMIT c 2 1 one-sided"])
    send_all("printer", ["SUBMIT d 1 1 one-sided", "SUBMIT e 1 1 one-sided", "HELLO 4 2"])
    take_sides("printer", 3)
    expect send("printer", "ACK 1") == "OK"
    instructions = send("printer", "JAM 1")
    expect instructions.contains("\nRESEND sheets=2-3\n")

    // Sheet `fed` is in c during the jam, and after each of these it's in a, no job, b and c.
    restart = ["CLEARED", "COLLECT 1", "NEXT 1", "NEXT 2"]
    done = each(0..=4)
    send_all("printer", restart[..done])
    expect send("ann", "RUSH c") == "ERR busy"
    expect send("ann", "RUSH e") == "OK sheets=5-5"
    if done == 0 {
      expect send("ann", "RECOVERY") == instructions
      expect send("printer", "CLEARED") == "OK"
    }

    expect send("printer", "NEXT 1\nNEXT 2") == listed_sides(instructions)
    expect send("printer", "NEXT 3") == "SIDE 3 sheet=4 job=c copy=1/1 leaf=2/2 only=2"
    expect send("printer", "NEXT 4") == "SIDE 4 sheet=5 job=e copy=1/1 leaf=1/1 only=1"
  })
}
