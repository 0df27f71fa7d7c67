// Where a rush puts a job, and what it never passes.
import server/scenarios { kill, start }
import ../main { listed_sides, play, send, send_all, take_sides, with_server }

with scenarios

test "a rushed job goes to the front for good, until a later rush goes ahead of it" {
  with_server(() => {
    send_all("before", ["SUBMIT a 3 1 one-sided", "SUBMIT b 40 5 two-sided"])
    send_all("before", ["SUBMIT c 8 1 booklet stapled", "SUBMIT d 1 1 one-sided"])
    for _ in 0..2 { expect send("before", "RUSH c") == "OK sheets=1-2" }
    kill()
    start([])
    play(
      "after",
      """
        > JOBS
        JOB c 8 1 booklet stapled sheets=1-2 queued
        JOB a 3 1 one-sided sheets=3-5 queued
        JOB b 40 5 two-sided sheets=6-105 queued
        JOB d 1 1 one-sided sheets=106-106 queued
        END
        > SHEET 1
        SHEET sheet=1 job=c copy=1/1 leaf=1/2 front=8,1 back=2,7
        > STATUS
        STATUS running collected=0 stacked=0 fed=0 requested=106 next=1 shape=1,1
        > RUSH d
        OK sheets=1-1
        > JOBS
        JOB d 1 1 one-sided sheets=1-1 queued
        JOB c 8 1 booklet stapled sheets=2-3 queued
        JOB a 3 1 one-sided sheets=4-6 queued
        JOB b 40 5 two-sided sheets=7-106 queued
        END
        > SUBMIT a 3 1 one-sided
        OK sheets=4-6
        """,
    )
  })
}

test "a rushed job's sides are interleaved with those of the job that's printing" {
  with_server(() => {
    send_all("ann", ["SUBMIT a 4 1 two-sided stapled", "SUBMIT b 5 1 one-sided"])
    send_all("printer", ["SUBMIT c 2 1 two-sided", "HELLO 4 2", "NEXT 1"])
    expect send("ann", "RUSH c") == "OK sheets=3-3"
    play(
      "printer",
      """
        > NEXT 2
        SIDE 2 sheet=2 job=a copy=1/1 leaf=2/2 front=3
        > NEXT 3
        SIDE 3 sheet=1 job=a copy=1/1 leaf=1/2 back=2
        > NEXT 4
        SIDE 4 sheet=3 job=c copy=1/1 leaf=1/1 front=1
        > NEXT 5
        SIDE 5 sheet=2 job=a copy=1/1 leaf=2/2 back=4 staple
        > NEXT 6
        SIDE 6 sheet=3 job=c copy=1/1 leaf=1/1 back=2
        > NEXT 7
        SIDE 7 sheet=4 job=b copy=1/1 leaf=1/5 only=1
        """,
    )
  })
}

test "a rushed job waits for all the copies of the job that's printing, unless they're canceled" {
  with_server(() => {
    send_all("ann", ["SUBMIT a 2 50 one-sided stapled", "SUBMIT b 3 1 one-sided"])
    send_all("printer", ["SUBMIT c 1 1 one-sided", "HELLO 4 2", "NEXT 1"])
    play(
      "ann",
      """
        > RUSH c
        OK sheets=101-101
        > CANCEL a
        OK sheets=1-2
        > JOBS
        JOB a 2 50 one-sided stapled sheets=1-2 printing canceled
        JOB c 1 1 one-sided sheets=3-3 queued
        JOB b 3 1 one-sided sheets=4-6 queued
        END
        """,
    )
  })
}

test "a rushed job follows the sheets that were collected, and can't be rushed once it's begun" {
  with_server(() => {
    send_all("printer", ["SUBMIT a 1 1 one-sided", "SUBMIT b 2 1 one-sided"])
    send_all("printer", ["SUBMIT c 1 1 one-sided", "HELLO 4 2", "NEXT 1", "ACK 1", "COLLECT 1"])
    play(
      "printer",
      """
        > RUSH c
        OK sheets=2-2
        > NEXT 2
        SIDE 2 sheet=2 job=c copy=1/1 leaf=1/1 only=1
        > RUSH c
        ERR busy
        > ACK 2
        OK
        > RUSH c
        ERR busy
        > COLLECT 2
        OK
        > RUSH c
        ERR missing
        > JOBS
        JOB b 2 1 one-sided sheets=3-4 queued
        END
        """,
    )
  })
}

test "a rush during a jam or its restart passes no job that has discards to redo" {
  with_server(() => {
    send_all("ann", ["SUBMIT a 1 1 one-sided", "SUBMIT b 1 1 one-sided", "SUBMIT c 2 1 one-sided"])
    send_all("printer", ["SUBMIT d 1 1 one-sided", "SUBMIT e 1 1 one-sided", "HELLO 4 2"])
    take_sides("printer", 3)
    expect send("printer", "ACK 1") == "OK"
    instructions = send("printer", "JAM 1")
    expect instructions.contains("\nRESEND sheets=2-3\n")

    // Sheet `fed` is in c during the jam, and after each of these it's in a, no job, b and c.
    restart = ["CLEARED", "COLLECT 1", "NEXT 1", "NEXT 2"]
    done = each(0..=4)
    send_all("printer", restart[..done])
    expect send("ann", "RUSH c") == "ERR busy"
    expect send("ann", "RUSH e") == "OK sheets=5-5"
    if done == 0 {
      expect send("ann", "RECOVERY") == instructions
      expect send("printer", "CLEARED") == "OK"
    }

    expect send("printer", "NEXT 1\nNEXT 2") == listed_sides(instructions)
    expect send("printer", "NEXT 3") == "SIDE 3 sheet=4 job=c copy=1/1 leaf=2/2 only=2"
    expect send("printer", "NEXT 4") == "SIDE 4 sheet=5 job=e copy=1/1 leaf=1/1 only=1"
  })
}
