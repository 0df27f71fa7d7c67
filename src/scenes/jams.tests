// What a jam discards, and how printing restarts.
import server/scenarios { power_loss, start }
import ../main { listed_sides, play, send, send_all, take_sides, with_server }

with scenarios

test "a jam in a stapled booklet restarts its set, and the printer gets the sides that were listed" {
  with_server(() => {
    send_all("printer", ["SUBMIT zine 8 3 booklet stapled", "HELLO 6 2"])
    take_sides("printer", 9)
    play(
      "printer",
      """
        > ACK 3
        OK
        > JAM 4
        RECOVERY keep=2
        DISCARD tray sheets=3-3 spoiled-set
        DISCARD tray sheets=4-4 unacknowledged
        DISCARD path sheets=5-5 one-side
        RESEND sheets=3-5
        SIDE 1 sheet=3 job=zine copy=2/3 leaf=1/2 front=8,1
        SIDE 2 sheet=4 job=zine copy=2/3 leaf=2/2 front=6,3
        SIDE 3 sheet=3 job=zine copy=2/3 leaf=1/2 back=2,7
        SIDE 4 sheet=5 job=zine copy=3/3 leaf=1/2 front=8,1
        SIDE 5 sheet=4 job=zine copy=2/3 leaf=2/2 back=4,5 staple
        SIDE 6 sheet=5 job=zine copy=3/3 leaf=1/2 back=2,7
        END
        """,
    )

    listed = listed_sides(send("operator", "RECOVERY"))
    expect send("printer", "CLEARED") == "OK"
    expect send("printer", List.filled_by(6, i => "NEXT {i + 1}").join("\n")) == listed
    expect send("printer", "NEXT 7") == "SIDE 7 sheet=6 job=zine copy=3/3 leaf=2/2 front=6,3"
  })
}

test "a jam during a restart still owes the sheets of the jam before it" {
  with_server(() => {
    send_all("printer", ["SUBMIT a 12 1 two-sided", "HELLO 4 3"])
    take_sides("printer", 3)
    send_all("printer", ["JAM 0", "CLEARED"])
    redone = each(0, 1)
    take_sides("printer", redone)

    discards = if redone == 1 { "DISCARD path sheets=1-1 one-side\n" } else { "" }
    sides = """
      SIDE 1 sheet=1 job=a copy=1/1 leaf=1/6 front=1
      SIDE 2 sheet=2 job=a copy=1/1 leaf=2/6 front=3
      SIDE 3 sheet=3 job=a copy=1/1 leaf=3/6 front=5
      SIDE 4 sheet=1 job=a copy=1/1 leaf=1/6 back=2
      SIDE 5 sheet=2 job=a copy=1/1 leaf=2/6 back=4
      SIDE 6 sheet=3 job=a copy=1/1 leaf=3/6 back=6
      """
    expect send("printer", "JAM 0") == "RECOVERY keep=0\n{discards}RESEND sheets=1-3\n{sides}\nEND"
    expect send("printer", "CLEARED") == "OK"
    expect send("printer", "HELLO 2 1") == "ERR busy"
    expect send("printer", List.filled_by(6, i => "NEXT {i + 1}").join("\n")) == sides
    expect send("printer", "NEXT 7") == "SIDE 7 sheet=4 job=a copy=1/1 leaf=4/6 front=7"
  })
}

test "sheets that were discarded from the tray don't count towards the next jam's top" {
  with_server(() => {
    send_all("printer", [
      "SUBMIT memo 3 1 one-sided stapled",
      "HELLO 3 2",
      "NEXT 1",
      "NEXT 2",
      "ACK 2",
    ])
    expect send("printer", "JAM 2").contains("\nDISCARD tray sheets=1-2 spoiled-set\n")
    send_all("printer", ["CLEARED", "NEXT 1"])
    expect send("printer", "JAM 2") == "ERR impossible"
    expect send("printer", "JAM 0").contains("\nDISCARD path sheets=1-1 unacknowledged\n")
  })
}

test "nothing moves during a jam, and its instructions outlast a power failure" {
  with_server(() => {
    send_all("before", ["SUBMIT memo 3 1 one-sided", "HELLO 3 2", "NEXT 1", "NEXT 2", "ACK 1"])
    instructions = send("before", "JAM 1")
    expect instructions.starts_with("RECOVERY keep=1\nDISCARD path sheets=2-2 unacknowledged\n")

    power_loss()
    start([])
    expect send("after", "HELLO 3 2")
      == "STATUS jammed collected=0 stacked=1 fed=2 requested=3 next=3 shape=3,2"
    for request in ["NEXT 2", "NEXT 3", "ACK 2", "JAM 2", "HELLO 4 2"] {
      expect send("after", request) == "ERR jammed"
    }

    expect send("after", "JAM 1") == instructions
    play(
      "after",
      """
        > CLEARED
        OK
        > CLEARED
        OK
        > ACK 2
        ERR unfinished
        > NEXT 1
        SIDE 1 sheet=2 job=memo copy=1/1 leaf=2/3 only=2
        > CLEARED
        ERR running
        > RECOVERY
        ERR running
        """,
    )
  })
}

test "a jam with no paper moving costs only an unfinished stapled set" {
  with_server(() => {
    send_all("printer", [
      "SUBMIT memo 2 2 one-sided stapled",
      "HELLO 3 2",
      "NEXT 1",
      "NEXT 2",
      "ACK 2",
    ])
    play(
      "printer",
      """
        > JAM 3
        ERR impossible
        > JAM 2
        RECOVERY keep=2
        END
        > CLEARED
        OK
        > NEXT 1
        SIDE 1 sheet=3 job=memo copy=2/2 leaf=1/2 only=1
        > ACK 3
        OK
        > JAM 3
        RECOVERY keep=2
        DISCARD tray sheets=3-3 spoiled-set
        RESEND sheets=3-3
        SIDE 1 sheet=3 job=memo copy=2/2 leaf=1/2 only=1
        END
        """,
    )
  })
}

test "damage can be reported in a finished job, until that job is collected" {
  with_server(() => {
    send_all("printer", ["SUBMIT a 2 1 one-sided", "SUBMIT b 2 1 one-sided"])
    send_all("printer", ["SUBMIT c 1 1 one-sided", "HELLO 5 2"])
    take_sides("printer", 5)
    play(
      "printer",
      """
        > COLLECT 2
        ERR partial
        > ACK 5
        OK
        > COLLECT 3
        ERR partial
        > COLLECT 2
        OK
        > SHEET 2
        ERR missing
        > JAM 5 damaged 2
        ERR missing
        > JAM 5 damaged 4
        RECOVERY keep=3
        DISCARD tray sheets=4-4 damaged
        DISCARD tray sheets=5-5 above-damage
        RESEND sheets=4-5
        SIDE 1 sheet=4 job=b copy=1/1 leaf=2/2 only=2
        SIDE 2 sheet=5 job=c copy=1/1 leaf=1/1 only=1
        END
        > COLLECT 4
        ERR jammed
        > COLLECT 2
        OK
        > SUBMIT a 1 1 booklet
        OK sheets=6-6
        > STATUS
        STATUS jammed collected=2 stacked=5 fed=5 requested=6 next=6 shape=5,2
        """,
    )
  })
}

test "once the tray is emptied, a jam's top is the last sheet that was collected" {
  with_server(() => {
    send_all("printer", ["SUBMIT a 2 1 one-sided", "SUBMIT b 2 1 two-sided", "HELLO 4 2"])
    take_sides("printer", 3)
    send_all("printer", ["ACK 2", "COLLECT 2"])
    play(
      "printer",
      """
        > JAM 0
        ERR impossible
        > JAM 2
        RECOVERY keep=2
        DISCARD path sheets=3-3 one-side
        RESEND sheets=3-3
        SIDE 1 sheet=3 job=b copy=1/1 leaf=1/1 front=1
        SIDE 2 sheet=3 job=b copy=1/1 leaf=1/1 back=2
        END
        """,
    )
  })
}
