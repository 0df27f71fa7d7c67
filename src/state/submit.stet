// What SUBMIT does to the spool.
part of state

// Queues a job. A repeat of a ticket gets the job that's already there, unless that has lost
// sheets.
pub fn State.submit(edit self, ticket: Ticket) -> Job {
  claim match (old self).job_named(ticket.name) {
    some(existing) => if existing.ticket != ticket {
      fails :exists
    } else if existing.canceled_sheets > 0 {
      fails :canceled
    } else {
      succeeds and result == existing
    }
    none => if (old @jobs).size() >= max_jobs { fails :full } else { succeeds }
  }

  // **The whole job.** New or not, a job that's accepted has every sheet of every copy in the
  // spool.
  claim if succeeds {
    result.ticket == ticket
      and result.last_sheet() + 1 - result.first_sheet == ticket.copies * ticket.sheets_per_set()
  }

  claim if (old self).has_jobs_in_line() and succeeds {
    every sheet in result.first_sheet..result.last_sheet() + 1 { @owner(sheet) == result }
  }

  // A new job gets the sheets after the last one's, and every other sheet keeps its job.
  claim if succeeds and (old self).job_named(ticket.name) is none {
    result.first_sheet == old @requested + 1 and @requested == result.last_sheet()
  } else {
    identical(self, old self)
  }

  claim if (old self).has_jobs_in_line() { @has_jobs_in_line() }
  claim if (old self).has_jobs_in_line() and succeeds {
    every sheet: Int {
      @owner(sheet)
        == if old @requested < sheet <= @requested { some(result) } else { (old self).owner(sheet) }
    }
  }

  if @job_named(ticket.name) is some(existing) {
    if existing.ticket != ticket { fail Refusal.exists }
    if existing.is_canceled() { fail Refusal.canceled }
    return existing
  }

  if @jobs.size() >= max_jobs { fail Refusal.full }
  job = Job { ticket, first_sheet: @requested + 1 }
  @requested = job.last_sheet()
  @jobs.insert(@requested, job)
  job
}
