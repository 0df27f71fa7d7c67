// What a cancel leaves of a job, and when a canceled job can be printed again.
import server/scenarios { kill, start }
import ../main { listed_sides, play, send, send_all, take_sides, with_server }

with scenarios

test "a queued job is removed for good, the next moves up, and its name is free" {
  with_server(() => {
    send_all("before", ["SUBMIT a 3 1 one-sided", "SUBMIT b 40 5000 two-sided"])
    expect send("before", "SUBMIT c 8 1 booklet stapled") == "OK sheets=100004-100005"
    expect send("before", "CANCEL b") == "OK removed"
    expect send("before", "CANCEL b") == "ERR missing"
    kill()
    start([])
    play(
      "after",
      """
        > JOBS
        JOB a 3 1 one-sided sheets=1-3 queued
        JOB c 8 1 booklet stapled sheets=4-5 queued
        END
        > SHEET 4
        SHEET sheet=4 job=c copy=1/1 leaf=1/2 front=8,1 back=2,7
        > SHEET 6
        ERR missing
        > SUBMIT b 40 5 two-sided
        OK sheets=6-105
        """,
    )
  })
}

test "a cancel finishes the copy that has begun, and a repeated SUBMIT restores nothing" {
  with_server(() => {
    send_all("printer", ["SUBMIT a 6 5 two-sided stapled", "SUBMIT b 1 1 one-sided", "HELLO 4 2"])
    take_sides("printer", 2)
    play(
      "printer",
      """
        > CANCEL a
        OK sheets=1-3
        > NEXT 1
        SIDE 1 sheet=1 job=a copy=1/5 leaf=1/3 front=1
        > NEXT 3
        SIDE 3 sheet=1 job=a copy=1/5 leaf=1/3 back=2
        > NEXT 4
        SIDE 4 sheet=3 job=a copy=1/5 leaf=3/3 front=5
        > NEXT 5
        SIDE 5 sheet=2 job=a copy=1/5 leaf=2/3 back=4
        > NEXT 6
        SIDE 6 sheet=3 job=a copy=1/5 leaf=3/3 back=6 staple
        > NEXT 7
        SIDE 7 sheet=4 job=b copy=1/1 leaf=1/1 only=1
        > NEXT 8
        IDLE
        > ACK 4
        OK
        > CANCEL a
        OK sheets=1-3
        > SUBMIT a 6 5 two-sided stapled
        ERR canceled
        > SUBMIT a 6 1 two-sided stapled
        ERR exists
        > JOB a
        JOB a 6 5 two-sided stapled sheets=1-3 done canceled
        > COLLECT 3
        OK
        > CANCEL a
        ERR missing
        """,
    )
  })
}

test "a set that's cut short has no staple, and for jams it ends where it was cut" {
  with_server(() => {
    send_all("printer", ["SUBMIT a 6 5 two-sided stapled", "SUBMIT b 2 1 two-sided", "HELLO 4 2"])
    take_sides("printer", 2)
    play(
      "printer",
      """
        > CANCEL a
        OK sheets=1-3
        > CANCEL a now
        OK sheets=1-2
        > CANCEL a
        OK sheets=1-2
        > NEXT 3
        SIDE 3 sheet=1 job=a copy=1/5 leaf=1/3 back=2
        > NEXT 4
        SIDE 4 sheet=3 job=b copy=1/1 leaf=1/1 front=1
        > NEXT 5
        SIDE 5 sheet=2 job=a copy=1/5 leaf=2/3 back=4
        > NEXT 6
        SIDE 6 sheet=3 job=b copy=1/1 leaf=1/1 back=2
        > ACK 2
        OK
        > JAM 2
        RECOVERY keep=2
        DISCARD path sheets=3-3 unacknowledged
        RESEND sheets=3-3
        SIDE 1 sheet=3 job=b copy=1/1 leaf=1/1 front=1
        SIDE 2 sheet=3 job=b copy=1/1 leaf=1/1 back=2
        END
        > CLEARED
        OK
        > JOB a
        JOB a 6 5 two-sided stapled sheets=1-2 done canceled
        > JAM 2 damaged 2
        RECOVERY keep=0
        DISCARD tray sheets=1-1 spoiled-set
        DISCARD tray sheets=2-2 damaged
        RESEND sheets=1-3
        SIDE 1 sheet=1 job=a copy=1/5 leaf=1/3 front=1
        SIDE 2 sheet=2 job=a copy=1/5 leaf=2/3 front=3
        SIDE 3 sheet=1 job=a copy=1/5 leaf=1/3 back=2
        SIDE 4 sheet=3 job=b copy=1/1 leaf=1/1 front=1
        SIDE 5 sheet=2 job=a copy=1/5 leaf=2/3 back=4
        SIDE 6 sheet=3 job=b copy=1/1 leaf=1/1 back=2
        END
        > JOB a
        JOB a 6 5 two-sided stapled sheets=1-2 printing canceled
        """,
    )
  })
}

test "a booklet that's cut short keeps its layout" {
  with_server(() => {
    send_all("ann", ["SUBMIT z 12 2 booklet stapled", "SUBMIT n 1 1 one-sided"])
    send_all("printer", ["HELLO 4 2", "NEXT 1"])
    play(
      "printer",
      """
        > CANCEL z now
        OK sheets=1-1
        > SHEET 1
        SHEET sheet=1 job=z copy=1/2 leaf=1/3 front=12,1 back=2,11
        > NEXT 2
        SIDE 2 sheet=1 job=z copy=1/2 leaf=1/3 back=2,11
        > NEXT 3
        SIDE 3 sheet=2 job=n copy=1/1 leaf=1/1 only=1
        """,
    )
  })
}

test "a cancel during a jam doesn't change its instructions" {
  with_server(() => {
    send_all("printer", ["SUBMIT a 2 3 one-sided stapled", "SUBMIT b 1 1 one-sided", "HELLO 4 2"])
    take_sides("printer", 3)
    expect send("printer", "ACK 1") == "OK"
    instructions = send("printer", "JAM 1")
    expect instructions.starts_with("RECOVERY keep=0\n")
    expect instructions.contains("\nRESEND sheets=1-3\n")

    expect send("ann", "CANCEL a") == "OK sheets=1-4"
    expect send("ann", "RECOVERY") == instructions
    expect send("printer", "CLEARED") == "OK"
    expect send("printer", "NEXT 1\nNEXT 2\nNEXT 3") == listed_sides(instructions)
    expect send("printer", "NEXT 4") == "SIDE 4 sheet=4 job=a copy=2/3 leaf=2/2 only=2 staple"
    expect send("printer", "ACK 4") == "OK"
    expect send("printer", "NEXT 5") == "SIDE 5 sheet=5 job=b copy=1/1 leaf=1/1 only=1"
  })
}

test "a cancel keeps the sheets that a jam discarded" {
  with_server(() => {
    send_all("printer", ["SUBMIT a 1 1 one-sided", "SUBMIT b 5 1 one-sided", "HELLO 4 2"])
    take_sides("printer", 3)
    send_all("printer", ["JAM 0", "CLEARED"])
    play(
      "ann",
      """
        > CANCEL b now
        OK sheets=2-3
        > CANCEL a
        OK sheets=1-1
        > JOBS
        JOB a 1 1 one-sided sheets=1-1 printing
        JOB b 5 1 one-sided sheets=2-3 printing canceled
        END
        > STATUS
        STATUS running collected=0 stacked=0 fed=0 requested=3 next=1 shape=4,2
        """,
    )
  })
}

test "a job that was cut short is only reprinted under another name, or once it's collected" {
  with_server(() => {
    send_all("A", ["SUBMIT b 100 1 one-sided", "HELLO 4 2", "NEXT 1", "NEXT 2", "CANCEL b now"])
    expect send("A", "SUBMIT b 100 1 one-sided") == "ERR canceled"
    expect send("A", "SUBMIT b 99 1 one-sided") == "ERR exists"
    expect send("A", "SUBMIT b2 100 1 one-sided") == "OK sheets=3-102"
    send_all("A", ["ACK 2", "COLLECT 2"])
    expect send("A", "SUBMIT b 100 1 one-sided") == "OK sheets=103-202"
  })
}

test "a SUBMIT can still be repeated after a cancel that took nothing" {
  with_server(() => {
    send_all("A", ["SUBMIT a 3 1 one-sided", "HELLO 4 2", "NEXT 1"])
    expect send("A", "CANCEL a") == "OK sheets=1-3"
    expect send("A", "JOB a") == "JOB a 3 1 one-sided sheets=1-3 printing"
    expect send("A", "SUBMIT a 3 1 one-sided") == "OK sheets=1-3"
  })
}

test "a canceled job is still canceled after a kill" {
  with_server(() => {
    send_all("A", ["SUBMIT b 2 3 one-sided", "HELLO 4 2", "NEXT 1", "CANCEL b", "JAM 0"])
    kill()
    start([])
    expect send("B", "SUBMIT b 2 3 one-sided") == "ERR canceled"
    expect send("B", "SUBMIT b 2 3 one-sided stapled") == "ERR exists"
    expect send("B", "JOB b") == "JOB b 2 3 one-sided sheets=1-2 printing canceled"
  })
}
