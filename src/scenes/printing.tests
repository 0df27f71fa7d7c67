// The sides that the printer takes, when nothing jams.
import server/scenarios
import ../main { play, send_all, with_server }

with scenarios

test "the printer takes interleaved sides, across jobs, and no more than it holds" {
  with_server(
    () => play(
      "printer",
      """
        > NEXT 1
        ERR hello
        > HELLO 3 2
        STATUS running collected=0 stacked=0 fed=0 requested=0 next=1 shape=3,2
        > NEXT 1
        IDLE
        > SUBMIT report 5 1 two-sided stapled
        OK sheets=1-3
        > SUBMIT note 1 1 one-sided
        OK sheets=4-4
        > NEXT 1
        SIDE 1 sheet=1 job=report copy=1/1 leaf=1/3 front=1
        > NEXT 2
        SIDE 2 sheet=2 job=report copy=1/1 leaf=2/3 front=3
        > ACK 1
        ERR unfinished
        > NEXT 3
        SIDE 3 sheet=1 job=report copy=1/1 leaf=1/3 back=2
        > NEXT 4
        SIDE 4 sheet=3 job=report copy=1/1 leaf=3/3 front=5
        > NEXT 5
        SIDE 5 sheet=2 job=report copy=1/1 leaf=2/3 back=4
        > NEXT 6
        SIDE 6 sheet=3 job=report copy=1/1 leaf=3/3 back=blank staple
        > NEXT 7
        WAIT
        > ACK 1
        OK
        > NEXT 7
        SIDE 7 sheet=4 job=note copy=1/1 leaf=1/1 only=1
        > ACK 4
        OK
        > ACK 2
        OK
        > NEXT 8
        IDLE
        > STATUS
        STATUS running collected=0 stacked=4 fed=4 requested=4 next=8 shape=3,2
        """,
    )
  )
}

test "steps go on across a change of shape" {
  with_server(() => {
    send_all("ann", ["SUBMIT a 2 1 two-sided", "SUBMIT b 6 1 two-sided"])
    send_all("printer", ["HELLO 1 1", "NEXT 1", "NEXT 2"])
    play(
      "printer",
      """
        > HELLO 3 3
        ERR busy
        > ACK 1
        OK
        > HELLO 3 3
        STATUS running collected=0 stacked=1 fed=1 requested=4 next=3 shape=3,3
        > NEXT 3
        SIDE 3 sheet=2 job=b copy=1/1 leaf=1/3 front=1
        > NEXT 4
        SIDE 4 sheet=3 job=b copy=1/1 leaf=2/3 front=3
        > NEXT 5
        SIDE 5 sheet=4 job=b copy=1/1 leaf=3/3 front=5
        > NEXT 6
        SIDE 6 sheet=2 job=b copy=1/1 leaf=1/3 back=2
        """,
    )
  })
}
