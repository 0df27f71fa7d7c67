// Three copies of three sheets, on sheets 11 to 19.
fn report() -> Job {
  Job {
    ticket: Ticket { name: "report", pages: 6, copies: 3, layout: :two_sided, is_stapled: true },
    first_sheet: 11,
  }
}

fn after_cancel(job: Job, begun: Size, stop: Stop) -> Job? {
  job.shortened(job.sheets_to_cancel(begun, stop))
}

// Where a cancel ends the job, as each sheet from 10 to 20 is begun.
fn ends(job: Job, stop: Stop) -> Text {
  jobs = List.filled_by(11, at => after_cancel(job, 10 + at, stop))
  jobs.map(left => if left is some(rest) { "{rest.last_sheet()}" } else { "-" }).join(" ")
}

expect ends(report(), :after_copy) == "- 13 13 13 16 16 16 19 19 19 19"
expect ends(report(), :now) == "- 11 12 13 14 15 16 17 18 19 19"

test "a cancel doesn't finish a copy that an earlier one cut short" {
  cut = after_cancel(report(), 15, :now) else panic("the job has begun")
  expect ends(cut, :after_copy) == "- 13 13 13 15 15 15 15 15 15 15"
}
