// The rules that every change to the saved spool has to follow.
part of state

pub State is saved_state.Stored {
  // This runs after every change, and nothing is saved if a rule is broken.
  fn rules(before: State, after: State, edit tx: saved_state.Tx) {
    jobs_follow_on = after.jobs.all_changes(
      before.jobs,
      (key, old_job, new_job) => is_allowed_edit(before, after, key, old_job, new_job),
    )
    tx.guard_rule(
      "a job follows the last one, and until it's collected, only a cancel or a rush changes it",
      jobs_follow_on,
    )

    path = after.printer.path
    feeds_requested = path.fed <= after.requested
    tx.guard_rule("only a sheet that was asked for is fed", feeds_requested)

    tray_stays = path.stacked >= before.printer.last_kept()
    tx.guard_rule("an acknowledged sheet is only redone after a jam", tray_stays)

    collected_stays = before.collected <= after.collected <= after.printer.last_kept()
    tx.guard_rule("a collected sheet was acknowledged, and is never redone", collected_stays)

    // Every change is proved to keep these, including any that's added later.
    if not tx.skips_proof {
      proved require if is_valid(before) { is_valid(after) }
      proved require if is_valid(before) {
        jobs_follow_on and feeds_requested and tray_stays and collected_stays
      }
    }
  }
}

// ## Edits to the jobs

type Change = submit_or_collect | cancel | rush

// The rules see the spool before and after a change, and not its request. But the counters tell the
// requests apart: only a cancel lowers `requested`, a submit raises it, a collection raises
// `collected`, and only a rush edits jobs and leaves both alone. `commands.run` claims that no
// request is refused because it's taken for another.
//
// This only picks a test, and allows nothing by itself. If a faulty change is taken for a cancel or
// a rush, each row that it edits still has to fit one.
fn change_between(before: State, after: State) -> Change {
  if after.requested < before.requested { return :cancel }
  if after.requested == before.requested and after.collected == before.collected { return :rush }
  :submit_or_collect
}

// Whether a submit, a collection, a cancel or a rush could have changed this row of the jobs.
pub fn is_allowed_edit(
  before: State,
  after: State,
  key: Int,
  old_job: Job?,
  new_job: Job?,
) -> Bool {
  match change_between(before, after) {
    :submit_or_collect => match (old_job, new_job) {
      (none, some(job)) => fits_a_submit(before, after, key, job)
      (some(_), none) => key <= after.collected
      else => false
    }
    :cancel => fits_a_cancel(before, after, key)
    :rush => fits_a_rush(before, after, key)
  }
}

// Whether a submit could have added this row. The job has just the sheets that `requested` rose by.
fn fits_a_submit(before: State, after: State, key: Int, job: Job) -> Bool {
  job.first_sheet == before.requested + 1 and job.last_sheet() == key and key == after.requested
}

// Whether a cancel could have changed this row. Each job that it touches ends sooner by as many
// sheets as `requested` fell, and none of those was begun.
fn fits_a_cancel(before: State, after: State, key: Int) -> Bool {
  count = before.requested - after.requested
  begun = before.printer.path.last_begun()
  if before.jobs.get(key) is some(job) {
    is_removed = job.first_sheet + count == key + 1
    if key - count < begun { return false }
    if not is_removed and not ends_sooner(job, after.jobs.get(key - count), count, begun) {
      return false
    }
  }

  job = after.jobs.get(key) else return true
  after.has_no_gap_before(job)
    and before.jobs.get(key + count) is some(was)
    and ends_sooner(was, job, count, begun)
}

// The job has lost its last `count` sheets, or else it has moved up by that many.
fn ends_sooner(was: Job, now: Job?, count: Int, begun: Size) -> Bool {
  now is some(job)
    and job.ticket == was.ticket
    and job.last_sheet() == was.last_sheet() - count
    and (job.first_sheet == was.first_sheet or begun < job.first_sheet == was.first_sheet - count)
}

// Whether a rush could have changed this row. The job that left it is still in the spool, and the
// one that came to it already was.
fn fits_a_rush(before: State, after: State, key: Int) -> Bool {
  begun = before.printer.path.last_begun()
  if before.jobs.get(key) is some(was) and not after.has_at_any_place(was, begun) { return false }

  job = after.jobs.get(key) else return true
  key == job.last_sheet() and after.has_no_gap_before(job) and before.has_at_any_place(job, begun)
}

// The spool has the same job, though maybe on other sheets. Neither place has a begun sheet.
fn State.has_at_any_place(self, job: Job, begun: Size) -> Bool {
  @job_named(job.ticket.name) is some(own)
    and own.ticket == job.ticket
    and own.canceled_sheets == job.canceled_sheets
    and begun < min(own.first_sheet, job.first_sheet)
}

fn State.has_no_gap_before(self, job: Job) -> Bool {
  job.first_sheet - 1 == @collected or @jobs.has(job.first_sheet - 1)
}

// Every row that a rush edits passes `fits_a_rush`.
proof fn a_rush_fits(before: State, after: State, job: Job, place: Int, key: Int) {
  require before.has_jobs_in_line() and after.has_jobs_in_line()
  require queue.is_first_start(
    before.jobs.contents(),
    before.collected,
    before.printer.path.last_begun(),
    place,
  )
  require queue.is_rushed(before.jobs.contents(), after.jobs.contents(), job, place)

  claim if after.jobs.row(key) != before.jobs.row(key) { fits_a_rush(before, after, key) }

  spec count = job.last_sheet() - job.first_sheet + 1
  if place <= key <= job.last_sheet() {
    prove queue.has_moved(job, after.jobs.row(place + count - 1), job.first_sheet - place)
    prove if key < job.first_sheet {
      queue.has_moved(before.jobs.row(key), after.jobs.row(key + count), -count)
    }

    prove if key >= place + count {
      queue.has_moved(before.jobs.row(key - count), after.jobs.row(key), -count)
    }

    prove if job.first_sheet <= key < job.last_sheet() { before.jobs.row(key) is none }
  }
}
