import ./path { Shape }
import ./recovery { Report }

fn one_sheet(name: Name) -> Ticket {
  Ticket { name, pages: 1, copies: 1, layout: :one_sided, is_stapled: false }
}

// Two jobs of one sheet each, of which the first is in the tray.
fn half_printed() -> State {
  var state = State.new()
  _ = state.submit(one_sheet("a"))
  _ = state.submit(one_sheet("b"))
  state.printer.call_in(Shape { capacity: 3, duplex: 1 })
  _ = state.printer.take_side(1, :one_sided)
  state.printer.acknowledge(1)
  state
}

test "a full spool refuses a job, until one is collected" {
  var state = half_printed()
  for index in 2..max_jobs { _ = state.submit(one_sheet("job-{index}")) }

  expect state.submit(one_sheet("late")) fails :full
  expect state.submit(one_sheet("b")).first_sheet == 2
  state.collect(1)
  expect state.submit(one_sheet("late")).first_sheet == max_jobs + 1
}

test "each sheet's job is found, until it's collected" {
  var state = half_printed()
  _ = state.submit(Ticket { ..one_sheet("c"), copies: 3 })
  state.collect(1)
  names = List.filled_by(7, sheet => state.job_of(sheet)?.ticket.name else "-")
  expect names.join(" ") == "- - b c c c -"
}

// ## The rules
// These tests break each rule on purpose, which the commands never do.

fn is_allowed(make_edit: fn(edit State) fails Refusal) -> Bool {
  before = half_printed()
  var after = copy before, tx = saved_state.fake_tx("", Moment.epoch())
  make_edit(edit after)
  saved_state.run_rules(before, after, edit tx)
  tx.broken_rule is none
}

test "a job can't overlap another, change or vanish" {
  expect is_allowed(state => { _ = state.submit(one_sheet("c")) })
  expect not is_allowed(state => {
    state.requested = 3
    state.jobs.insert(3, Job { ticket: Ticket { ..one_sheet("c"), copies: 2 }, first_sheet: 2 })
  })

  expect not is_allowed(state => {
    _ = state.jobs.update(2, job => { job.ticket.layout = :booklet })
  })

  expect not is_allowed(state => state.jobs.remove(2))
}

test "a sheet that nobody asked for can't be fed" {
  expect not is_allowed(state => {
    for step in 2..4 { _ = state.printer.take_side(step, :one_sided) }
  })
}

test "the tray can't go back without a jam" {
  expect not is_allowed(state => { state.printer = Printer.new() })
}

test "a sheet can't be collected unless it's staying in the tray" {
  expect is_allowed(state => state.collect(1))
  expect not is_allowed(state => { state.collected = 2 })
  expect not is_allowed(state => {
    state.printer.report_jam(Report { top: 1, damaged: 1 }, state.job_of(1))
    state.collected = 1
  })
}
