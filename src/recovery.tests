import ./job { Ticket }
import ./path { Shape }

// Three copies of three two-sided sheets.
fn report_job(is_stapled: Bool) -> Job {
  Job {
    ticket: Ticket { name: "report", pages: 6, copies: 3, layout: :two_sided, is_stapled },
    first_sheet: 1,
  }
}

// Sheets 1 to 6 have both sides, and 7 and 8 have only their fronts.
fn busy_path(stacked: SheetNumber) -> Path {
  var path = Path.new()
  path.reshape(Shape { capacity: 9, duplex: 3 })
  while path.printed < 6 { _ = path.take_side(:two_sided) }
  path.acknowledge(stacked)
  path
}

fn discards_for(stacked: SheetNumber, report: Report, is_stapled: Bool) -> List<Text> {
  path = busy_path(stacked)
  runs = plan(path, report, report_job(is_stapled)).discards(path)
  runs.map(run => "{run.place.name} {run.first}-{run.last} {run.reason.word}")
}

test "what's in the printer is discarded, and the tray is left alone" {
  expect discards_for(5, Report { top: 5, damaged: none }, is_stapled: false)
    == ["path 6-6 unacknowledged", "path 7-8 one-side"]
}

test "a sheet that was pushed into the tray with one side is discarded" {
  expect discards_for(6, Report { top: 7, damaged: none }, is_stapled: each(true, false))
    == ["tray 7-7 one-side", "path 8-8 one-side"]
}

test "a stapled set goes back to its first sheet, and the finished set below it stays" {
  expect discards_for(5, Report { top: 6, damaged: none }, is_stapled: true)
    == ["tray 4-5 spoiled-set", "tray 6-6 unacknowledged", "path 7-8 one-side"]
}

test "a damaged sheet takes those above it, and its set if that's stapled" {
  report = Report { top: 6, damaged: 2 }
  from_damage: List<Text> = ["tray 2-2 damaged", "tray 3-6 above-damage", "path 7-8 one-side"]
  expect discards_for(6, report, is_stapled: false) == from_damage
  expect discards_for(6, report, is_stapled: true) == ["tray 1-1 spoiled-set"] + from_damage
}

test "damage to a sheet that wasn't acknowledged costs nothing more" {
  expect discards_for(4, Report { top: 6, damaged: each(5, 6) }, is_stapled: false)
    == ["tray 5-6 unacknowledged", "path 7-8 one-side"]
}

test "a report that can't be true is refused" {
  report = each(
    Report { top: 4, damaged: none },
    Report { top: 9, damaged: none },
    Report { top: 5, damaged: 6 },
  )
  expect discards_for(5, report, is_stapled: false) fails :impossible
}

test "a jam in an empty printer with no jobs costs nothing" {
  expect plan(Path.new(), Report { top: 0, damaged: none }, none).discards(Path.new()).is_empty()
}
