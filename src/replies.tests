import ./state { one_sheet }

// The lines for the jobs from j`first` to j`last`, which have one sheet each, once j1 is removed.
fn listing(first: Int, last: Int) -> Text {
  lines = List.filled_by(last - first + 1, at => {
    sheet = first + at - 1
    "JOB j{sheet + 1} 1 1 one-sided sheets={sheet}-{sheet} queued"
  })

  lines.join("\n")
}

test "a cancel makes room in a full spool, which is listed 1,000 jobs at a time" {
  var state = State.new()
  for number in 1..=10_000 { _ = state.submit(one_sheet("j{number}")) }

  expect canceled(state.cancel("j1", :after_copy)) == "OK removed"
  expect jobs(state, 1) == "{listing(2, 1_001)}\nMORE\nEND"
  expect jobs(state, 8_999) == "{listing(9_000, 9_999)}\nMORE\nEND"
  expect jobs(state, 9_000) == "{listing(9_001, 10_000)}\nEND"
  expect jobs(state, 10_000) == "END"
  expect ok_with_sheets(state.submit(one_sheet("k"))) == "OK sheets=10000-10000"
}

test "the last job of a full spool can be rushed past all the others" {
  var state = State.new()
  for number in 1..=10_000 { _ = state.submit(one_sheet("j{number}")) }

  expect ok_with_sheets(state.rush("j10000")) == "OK sheets=1-1"
  expect job(state, "j1") == "JOB j1 1 1 one-sided sheets=2-2 queued"
  expect job(state, "j9999") == "JOB j9999 1 1 one-sided sheets=10000-10000 queued"
}
