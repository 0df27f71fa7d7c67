import ./path { Shape }
import ./recovery { Report }

pub fn one_sheet(name: Name) -> Ticket {
  Ticket { name, pages: 1, copies: 1, layout: :one_sided, is_stapled: false }
}

// Two jobs of one sheet each, of which the first is in the tray.
fn half_printed() -> State {
  var state = State.new()
  _ = state.submit(one_sheet("a"))
  _ = state.submit(one_sheet("b"))
  state.printer.call_in(connection_number: 1, Shape { capacity: 3, duplex: 1 })
  _ = state.printer.take_side(1, :one_sided)
  state.printer.acknowledge(1)
  state
}

test "a full spool refuses a job, until one is collected" {
  var state = half_printed()
  for index in 2..max_jobs { _ = state.submit(one_sheet("job-{index}")) }

  expect state.submit(one_sheet("late")) fails :full
  expect state.submit(one_sheet("b")).first_sheet == 2
  state.collect(1)
  expect state.submit(one_sheet("late")).first_sheet == max_jobs + 1
}

test "each sheet's job is found, until it's collected" {
  var state = half_printed()
  _ = state.submit(Ticket { ..one_sheet("c"), copies: 3 })
  state.collect(1)
  names = List.filled_by(7, sheet => state.job_of(sheet)?.ticket.name else "-")
  expect names.join(" ") == "- - b c c c -"
}

// ## The rules
// These tests break each rule on purpose, which the commands never do.

fn is_allowed(make_edit: fn(edit State) fails Refusal) -> Bool {
  is_allowed_from(half_printed(), make_edit)
}

fn is_allowed_from(before: State, make_edit: fn(edit State) fails Refusal) -> Bool {
  var after = copy before, tx = saved_state.fake_tx("", Moment.epoch())
  make_edit(edit after)
  saved_state.run_rules(before, after, edit tx)
  tx.broken_rule is none
}

test "without a cancel, a job can't overlap another, change or vanish" {
  expect is_allowed(state => { _ = state.submit(one_sheet("c")) })
  expect not is_allowed(state => {
    state.requested = 3
    state.jobs.insert(3, Job { ticket: Ticket { ..one_sheet("c"), copies: 2 }, first_sheet: 2 })
  })

  expect not is_allowed(state => {
    _ = state.jobs.update(2, job => { job.ticket.layout = :booklet })
  })

  expect not is_allowed(state => state.jobs.remove(2))
}

// Job a has sheets 1 to 3, b has 4 and 5, and c has 6. A jam has cost the first two.
fn partly_begun() -> State {
  var state = State.new()
  _ = state.submit(Ticket { ..one_sheet("a"), copies: 3 })
  _ = state.submit(Ticket { ..one_sheet("b"), copies: 2 })
  _ = state.submit(one_sheet("c"))
  state.printer.call_in(connection_number: 1, Shape { capacity: 3, duplex: 1 })
  for step in 1..=2 { _ = state.printer.take_side(step, :one_sided) }
  state.printer.report_jam(Report { top: 0, damaged: none }, state.job_of(1))
  state.printer.clear_jam(has_instructions: true)
  state
}

test "a cancel can't take a sheet that was begun, even one that a jam discarded" {
  count = each<Size>(1, 2, 3)
  expect (count == 1) == is_allowed_from(partly_begun(), state => {
    left = state.job_of(3)?.shortened(count)
    state.jobs.remove(3)
    if left is some(rest) { state.jobs.insert(rest.last_sheet(), rest) }
    state.shift_jobs(4, 6, offset: -count)
    state.requested -= count
  })
}

test "a cancel can't change another job, or cost it a sheet" {
  slip = each("none", "changes", "drops", "shortens")
  expect (slip == "none") == is_allowed_from(partly_begun(), state => {
    _ = state.cancel("a", :now)
    match slip {
      "changes" => _ = state.jobs.update(4, job => { job.ticket.layout = :booklet })
      "drops" => state.jobs.remove(4)
      "shortens" =>
        _ = state.jobs.update(4, job => { job = Job { ..job, first_sheet: 4, canceled_sheets: 1 } })
      else => {}
    }
  })
}

test "a rush can't pass a sheet that was begun, even one that a jam discarded" {
  place = each<SheetNumber>(1, 4)
  expect (place == 4) == is_allowed_from(partly_begun(), state => {
    state.jobs.remove(6)
    state.shift_jobs(place, 5, offset: 1)
    state.jobs.insert(place, Job { ticket: one_sheet("c"), first_sheet: place })
  })
}

test "a rush can't change a job that it passes, or cost it a sheet" {
  slip = each("none", "changes", "drops", "shortens", "overlaps")
  expect (slip == "none") == is_allowed_from(partly_begun(), state => {
    _ = state.rush("c")
    match slip {
      "changes" => _ = state.jobs.update(6, job => { job.ticket.is_stapled = true })
      "drops" => state.jobs.remove(6)
      "shortens" => _ = state.jobs.update(6, job => { job.canceled_sheets = 1 })
      "overlaps" => _ = state.jobs.update(6, job => { job.first_sheet = 4 })
      else => {}
    }
  })
}

test "a sheet that nobody asked for can't be fed" {
  expect not is_allowed(state => {
    for step in 2..4 { _ = state.printer.take_side(step, :one_sided) }
  })
}

test "the tray can't go back without a jam" {
  expect not is_allowed(state => { state.printer = Printer.new() })
}

test "a sheet can't be collected unless it's staying in the tray" {
  expect is_allowed(state => state.collect(1))
  expect not is_allowed(state => { state.collected = 2 })
  expect not is_allowed(state => {
    state.printer.report_jam(Report { top: 1, damaged: 1 }, state.job_of(1))
    state.collected = 1
  })
}
