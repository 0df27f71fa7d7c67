// What CANCEL does to the spool.
part of state

// Takes sheets that aren't begun from the end of a job, and returns what's left of it.
pub fn State.cancel(edit self, name: Name, stop: Stop) -> Job? {
  spec was_in_line = (old self).has_jobs_in_line()
  spec named = (old self).job_named(name)
  claim if named is none { fails :missing } else { succeeds }
  claim identical(@printer, old @printer) and @collected == old @collected
  claim if fails or @requested >= old @requested { identical(self, old self) }
  claim if was_in_line { @has_jobs_in_line() }

  // The job ends where its owner wants, and `requested` falls to match.
  claim if succeeds and named is some(job) {
    lost = old @requested - @requested
    end = job.last_sheet() - lost
    job.should_end_at(end, @printer.path.last_begun(), stop)
      and (lost == 0 or end >= @printer.path.last_begun())
      and match result {
        some(rest) => rest.is_start_of(job, lost)
        none => end < job.first_sheet
      }
  }

  claim if was_in_line and named is some(job) and @requested < old @requested {
    queue.is_cut((old @jobs).contents(), @jobs.contents(), job, old @requested - @requested)
  }

  claim if was_in_line and @printer.path.last_begun() <= old @requested {
    @printer.path.last_begun() <= @requested and specs.keeps_what_is_begun(old self, self)
  }

  claim if was_in_line and @requested < old @requested {
    every key: Int {
      if @jobs.row(key) != (old @jobs).row(key) { fits_a_cancel(old self, self, key) }
    }
  }

  // **Other jobs.** Earlier jobs stay as they are, and later ones move up with all their sheets.
  claim if was_in_line and succeeds and named is some(job) {
    lost = old @requested - @requested
    every sheet: Int {
      if sheet < job.first_sheet {
        @owner(sheet) == (old self).owner(sheet)
      } else if sheet <= job.last_sheet() - lost {
        @owner(sheet) == result
      } else {
        queue.has_moved((old self).owner(sheet + lost), @owner(sheet), lost)
      }
    }
  }

  // **Whole copies.** Without `now`, a job that loses any sheets is left with no part of a copy.
  claim if succeeds
      and stop is :after_copy
      and @requested < old @requested
      and result is some(rest) {
    (rest.last_sheet() + 1 - rest.first_sheet) % rest.ticket.sheets_per_set() == 0
  }

  job = @job_named(name) else fail Refusal.missing
  count = job.sheets_to_cancel(@printer.path.last_begun(), stop)
  if count == 0 { return job }

  left = job.shortened(count)
  @jobs.remove(job.last_sheet())
  if left is some(rest) { @jobs.insert(rest.last_sheet(), rest) }
  @shift_jobs(job.last_sheet() + 1, @requested, offset: -count)
  @requested -= count

  // Without this step, the prover needs its longer search.
  prove if was_in_line { @has_jobs_in_line() } by {
    queue.a_cut_leaves_no_gap(
      (old @jobs).contents(),
      @jobs.contents(),
      @collected,
      old @requested,
      job,
      count,
    )
  }

  left
}
