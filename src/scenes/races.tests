// Requests that change the spool at the same moment, in any order that they could be served.
import tasks
import server/scenarios
import ../main { send, send_all, with_server }

with scenarios

test "jobs that arrive at once get different sheets" {
  with_server(() => {
    replies = simulate(
      only: [],
      () => tasks.map_index(3, i => send("client-{i}", "SUBMIT job-{i} 2 1 one-sided")),
    )
    expect replies.sorted() == ["OK sheets=1-2", "OK sheets=3-4", "OK sheets=5-6"]
  })
}

test "when a job is canceled just as it's begun, it's removed only if the printer didn't get it" {
  with_server(() => {
    send_all("printer", ["SUBMIT a 2 3 one-sided", "SUBMIT b 1 1 one-sided", "HELLO 3 2"])
    (cancel, side) = simulate(
      only: [],
      () => tasks.all(() => send("ann", "CANCEL a"), () => send("printer", "NEXT 1")),
    )
    expect (cancel == "OK removed" and side == "SIDE 1 sheet=1 job=b copy=1/1 leaf=1/1 only=1")
      or (cancel == "OK sheets=1-2" and side == "SIDE 1 sheet=1 job=a copy=1/3 leaf=1/2 only=1")
  })
}

test "when two jobs are rushed at once, each goes to the front in its turn" {
  with_server(() => {
    send_all("ann", ["SUBMIT a 3 1 one-sided", "SUBMIT b 2 1 one-sided", "SUBMIT c 1 1 one-sided"])
    replies =
      simulate(only: [], () => tasks.all(() => send("ann", "RUSH b"), () => send("bob", "RUSH c")))
    expect replies == ("OK sheets=1-2", "OK sheets=1-1")

    owners = List.filled_by(6, at => "{send("ann", "SHEET {at + 1}").words().list()[2]}")
    expect owners.join("").replace("job=", "") is "bbcaaa" | "cbbaaa"
  })
}

test "when a job is rushed just as another is begun, it's first only if the printer got it first" {
  with_server(() => {
    send_all("printer", ["SUBMIT a 2 1 one-sided", "SUBMIT b 1 1 one-sided", "HELLO 3 2"])
    (rush, side) = simulate(
      only: [],
      () => tasks.all(() => send("ann", "RUSH b"), () => send("printer", "NEXT 1")),
    )
    expect (rush == "OK sheets=1-1" and side == "SIDE 1 sheet=1 job=b copy=1/1 leaf=1/1 only=1")
      or (rush == "OK sheets=3-3" and side == "SIDE 1 sheet=1 job=a copy=1/1 leaf=1/2 only=1")
  })
}

test "when a job is collected just as its damage is reported, only one of the two is accepted" {
  with_server(() => {
    send_all("printer", ["SUBMIT note 1 1 one-sided", "HELLO 3 2", "NEXT 1", "ACK 1"])
    (collection, jam) = simulate(
      only: [],
      () => tasks.all(() => send("ann", "COLLECT 1"), () => send("printer", "JAM 1 damaged 1")),
    )
    expect (collection == "OK" and jam == "ERR missing")
      or (collection == "ERR jammed" and jam.starts_with("RECOVERY keep=0\n"))
  })
}
