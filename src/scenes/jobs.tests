// Submitting jobs, and looking at them and their sheets.
import server/scenarios { power_loss, start }
import ../main { play, send, send_all, with_server }

with scenarios

test "each job's sheets follow the last job's, and each copy starts on a new sheet" {
  with_server(() => {
    expect send("ann", "SUBMIT memo 3 2 one-sided") == "OK sheets=1-6"
    expect send("bob", "SUBMIT report 5 2 two-sided stapled") == "OK sheets=7-12"
    expect send("ann", "SUBMIT zine 9 1 booklet") == "OK sheets=13-15"
  })
}

test "a sheet shows its pages, and whether a staple follows it" {
  with_server(() => {
    expect send("ann", "SUBMIT memo 2 1 one-sided") == "OK sheets=1-2"
    expect send("ann", "SUBMIT zine 7 2 booklet stapled") == "OK sheets=3-6"
    expect send("ann", "SHEET 2") == "SHEET sheet=2 job=memo copy=1/1 leaf=2/2 only=2"
    expect send("ann", "SHEET 3")
      == "SHEET sheet=3 job=zine copy=1/2 leaf=1/2 front=blank,1 back=2,7"
    expect send("ann", "SHEET 6")
      == "SHEET sheet=6 job=zine copy=2/2 leaf=2/2 front=6,3 back=4,5 staple"
    expect send("ann", "SHEET 7") == "ERR missing"
    expect send("ann", "SHEET 0") == "ERR bad"
  })
}

test "a job that's sent again isn't queued twice, even after a power failure" {
  with_server(() => {
    expect send("before", "SUBMIT memo 3 1 one-sided") == "OK sheets=1-3"
    power_loss()
    start([])
    expect send("after", "SUBMIT memo 4 1 one-sided") == "ERR exists"
    expect send("after", "SUBMIT memo 3 1 one-sided") == "OK sheets=1-3"
    expect send("after", "SUBMIT note 1 1 one-sided") == "OK sheets=4-4"
  })
}

test "the queue is listed in the order of the tray, from any sheet on" {
  with_server(
    () => play(
      "ann",
      """
        > JOBS
        END
        > JOB zine
        ERR missing
        > SUBMIT zine 7 2 booklet stapled
        OK sheets=1-4
        > SUBMIT memo 3 1 one-sided
        OK sheets=5-7
        > JOB memo
        JOB memo 3 1 one-sided sheets=5-7 queued
        > JOBS 4
        JOB zine 7 2 booklet stapled sheets=1-4 queued
        JOB memo 3 1 one-sided sheets=5-7 queued
        END
        > JOBS 5
        JOB memo 3 1 one-sided sheets=5-7 queued
        END
        > JOBS 8
        END
        """,
    )
  )
}

test "a job's name can look like one of the protocol's words" {
  with_server(() => {
    send_all("ann", ["SUBMIT now 1 1 one-sided", "SUBMIT END 2 1 one-sided"])
    play(
      "ann",
      """
        > SUBMIT end 3 1 one-sided
        OK sheets=4-6
        > RUSH end
        OK sheets=1-3
        > CANCEL now now
        OK removed
        > JOBS
        JOB end 3 1 one-sided sheets=1-3 queued
        JOB END 2 1 one-sided sheets=4-5 queued
        END
        """,
    )
  })
}
