// What RUSH does to the spool.
part of state

// Moves a queued job ahead of all the other queued jobs, and returns it in its new place.
pub fn State.rush(edit self, name: Name) -> Job {
  spec was_valid = is_valid(old self)
  spec named = (old self).job_named(name)
  spec begun = (old self).printer.path.last_begun()

  // **Refusals.** Any queued job can be rushed, and a rush that doesn't move it changes nothing.
  claim match named {
    some(job) => if job.first_sheet <= begun { fails :busy } else { succeeds }
    none => fails :missing
  }

  claim if fails or named == result { identical(self, old self) }

  // **The place.** It follows the last job that has begun, or else goes to the front. Unless
  // discards are waiting to be fed again, that's the job with sheet `fed`.
  claim if was_valid and succeeds {
    result.first_sheet - 1 == ((old self).owner(begun)?.last_sheet() else @collected)
  }

  // **Every job.** The rushed job and those that it passes move whole, and the rest stay.
  claim if was_valid and succeeds and named is some(job) {
    result.is_moved_from(job, job.first_sheet - result.first_sheet)
      and queue.is_rushed((old @jobs).contents(), @jobs.contents(), job, result.first_sheet)
  }

  // **Begun sheets** stay as they are, and so do the printer and the counters.
  claim identical(@printer, old @printer)
  claim @collected == old @collected and @requested == old @requested
  claim if was_valid { specs.keeps_what_is_begun(old self, self) }

  // The user's promises end here. These two are for the proof of the saved spool's rules.
  claim if was_valid { @has_jobs_in_line() }
  claim if was_valid {
    every key: Int {
      if @jobs.row(key) != (old @jobs).row(key) { fits_a_rush(old self, self, key) }
    }
  }

  job = @job_named(name) else fail Refusal.missing
  if @printer.progress_of(job) is not :queued { fail Refusal.busy }
  place = @first_queued_sheet()
  if job.first_sheet == place { return job }

  rushed = job.moved_to(place)
  @jobs.remove(job.last_sheet())
  @shift_jobs(place, job.first_sheet - 1, offset: job.sheet_count())
  @jobs.insert(rushed.last_sheet(), rushed)
  prove if was_valid {
    queue.is_rushed((old @jobs).contents(), @jobs.contents(), job, place)
  }

  prove if was_valid { @has_jobs_in_line() } by {
    queue.a_rush_leaves_no_gap(
      (old @jobs).contents(),
      @jobs.contents(),
      @collected,
      @requested,
      job,
      place,
    )
  }

  prove every key: Int {
    if was_valid and @jobs.row(key) != (old @jobs).row(key) { fits_a_rush(old self, self, key) }
  } by {
    if was_valid { a_rush_fits(old self, self, job, place, key) }
  }

  rushed
}

// The sheet after the last job that has begun. That's the job with sheet `fed`, unless a jam has
// left later jobs with discards to redo, which have to keep their numbers.
fn State.first_queued_sheet(self) -> SheetNumber {
  claim if @has_jobs_in_line() {
    result - 1 == (@owner(@printer.path.last_begun())?.last_sheet() else @collected)
  }

  claim if is_valid(self) {
    queue.is_first_start(@jobs.contents(), @collected, @printer.path.last_begun(), result)
  }

  begun = @printer.path.last_begun()
  (@job_of(begun)?.last_sheet() else @collected) + 1
}
