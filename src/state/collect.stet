// What COLLECT does to the spool.
part of state

// Forgets the jobs up to this sheet, which someone has taken from the bottom of the tray.
pub fn State.collect(edit self, sheet: SheetNumber) {
  // Outside a jam, any job that's all in the tray can be collected, and later jobs are untouched.
  claim if (old self).has_jobs_in_line() and sheet > old @collected {
    ends_a_job = (old self).owner(sheet)?.last_sheet() == sheet
    succeeds == (@printer.jam is none and sheet <= @printer.path.stacked and ends_a_job)
  }

  claim if succeeds { @collected == max(old @collected, sheet) } else { identical(self, old self) }
  claim if (old self).has_jobs_in_line() { @has_jobs_in_line() }
  claim if (old self).has_jobs_in_line() {
    every later: Int {
      if later > @collected { @owner(later) == (old self).owner(later) }
    }
  }

  if sheet <= @collected { return }
  @printer.check_not_jammed()
  if sheet > @printer.path.stacked or not @jobs.has(sheet) { fail Refusal.partial }

  _ = @jobs.remove_range(:before(sheet + 1))
  @collected = sheet
}
