// What CANCEL does to the spool.
part of state

// Takes sheets that aren't begun from the end of a job, and returns what's left of it.
pub fn State.cancel(edit self, name: Name, stop: Stop) -> Job? {
  spec was_in_line = (old self).has_jobs_in_line()
  spec named = (old self).job_named(name)
  spec begun = (old self).printer.path.last_begun()

  // **Refusals.** Any job can be canceled, and a cancel that takes no sheet changes nothing.
  claim if named is none { fails :missing } else { succeeds }
  claim if fails or @requested >= old @requested { identical(self, old self) }

  // **The job** ends where its owner wants, and `requested` falls to match.
  claim if succeeds and named is some(job) {
    job.is_stopped_as(result, lost: old @requested - @requested, begun, stop)
  }

  // **Whole copies.** Without `now`, a job that loses any sheets is left with no part of a copy.
  claim if succeeds and stop is :after_copy and @requested < old @requested {
    if result is some(rest) { rest.has_only_whole_copies() }
  }

  // **Other jobs.** Earlier jobs stay as they are, and later ones move up with all their sheets.
  claim if was_in_line and succeeds and named is some(job) {
    specs.closes_up_behind(old self, self, job, result)
  }

  // **Begun sheets** stay as they are, and so do the printer and the tray.
  claim identical(@printer, old @printer) and @collected == old @collected
  claim if was_in_line and begun <= old @requested {
    begun <= @requested and specs.keeps_what_is_begun(old self, self)
  }

  // The user's promises end here. These two are for the proof of the saved spool's rules.
  claim if was_in_line { @has_jobs_in_line() }
  claim if was_in_line and named is some(job) and @requested < old @requested {
    has_rows_of_a_cancel(old self, self, job)
  }

  job = @job_named(name) else fail Refusal.missing
  count = job.sheets_to_cancel(@printer.path.last_begun(), stop)
  if count == 0 { return job }

  left = job.shortened(count)
  @jobs.remove(job.last_sheet())
  if left is some(rest) { @jobs.insert(rest.last_sheet(), rest) }
  @shift_jobs(job.last_sheet() + 1, @requested, offset: -count)
  @requested -= count

  // Without this step, the prover needs its longer search.
  prove if was_in_line { @has_jobs_in_line() } by {
    queue.a_cut_leaves_no_gap(
      (old @jobs).contents(),
      @jobs.contents(),
      @collected,
      old @requested,
      job,
      count,
    )
  }

  left
}

// `job` has been cut by as many sheets as `requested` fell, and the rules allow each edited row.
spec fn has_rows_of_a_cancel(before: State, after: State, job: Job) -> Bool {
  lost = before.requested - after.requested
  queue.is_cut(before.jobs.contents(), after.jobs.contents(), job, lost) and every key: Int {
    if after.jobs.row(key) != before.jobs.row(key) { fits_a_cancel(before, after, key) }
  }
}
