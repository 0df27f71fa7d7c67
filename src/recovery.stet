// Works out which sheets a jam has cost. They're always the top of the tray and all that's in the
// printer, so that what's left is in order and printing can go on from there.
import server/store
import ./job { Job, SheetNumber }
import ./paper { is_perfect, is_tracked, Paper, without }
import ./path { Path }
import ./refusal { Refusal }

// What the printer says about a jam.
pub data Report {
  top: Size,              // the last sheet that reached the tray, acknowledged or not
  damaged: SheetNumber?,  // the lowest sheet in the tray that's damaged
}

pub type Recovery {
  pub readonly report: Report,
  pub readonly kept: Size,  // the last sheet that stays in the tray
}

pub Recovery is store.Row

pub type Place = tray | path

pub table Reason | word: Str {
  spoiled_set    | "spoiled-set"  // It's good, but a later sheet of its stapled set isn't.
  damaged        | "damaged"
  above_damage   | "above-damage"    // It's good, but would be below a sheet that it should follow.
  unacknowledged | "unacknowledged"  // Its sides were all sent, but may not have been printed.
  one_side       | "one-side"        // Its back was never sent.
}

// What each reason tells an engineer about a sheet. Just one is true of any sheet that was fed.
// A good sheet is only discarded with the rest of its stapled set, as `plan` claims.
pub spec fn Reason.is_true_of(self, sheet: Int, path: Path, report: Report) -> Bool {
  is_acknowledged = sheet <= path.stacked
  match self {
    :spoiled_set => is_acknowledged and (report.damaged is not some(lowest) or sheet < lowest)
    :damaged => is_acknowledged and report.damaged is some(lowest) and sheet == lowest
    :above_damage => is_acknowledged and report.damaged is some(lowest) and sheet > lowest
    :unacknowledged => not is_acknowledged and sheet <= path.printed
    :one_side => path.printed < sheet <= path.fed
  }
}

// A run of sheets to throw away, including both ends.
pub data Discard { place: Place, first: Int, last: Int, reason: Reason }

// The tray has every sheet that was acknowledged, none that wasn't fed, and the damaged one.
pub spec fn Report.is_possible(self, path: Path) -> Bool {
  path.stacked <= @top <= path.fed and (@damaged else 0) <= @top
}

// The first sheet that isn't known to be whole, undamaged and in the tray.
pub fn Report.first_lost(self, path: Path) -> Int {
  claim result == min(path.stacked + 1, @damaged else path.stacked + 1)

  if @damaged is some(sheet) and sheet <= path.stacked { sheet } else { path.stacked + 1 }
}

// `job` is the job of `report.first_lost(path)`, if the spool has that sheet.
pub fn plan(path: Path, report: Report, job: Job?) -> Recovery {
  require job is not some(owner) or owner.has_sheet(report.first_lost(path))

  spec lost = report.first_lost(path)
  claim succeeds == (report.is_possible(path) and (job is not none or lost > path.fed))

  // No sheet is kept unless it was acknowledged, and is below any damage.
  claim if succeeds { result.report == report and result.kept <= path.stacked }
  claim if succeeds and report.damaged is some(sheet) { result.kept < sheet }

  // **Stapled sets.** The set of the first lost sheet restarts from its first sheet, and earlier
  // sets are left alone. With no staples, every good sheet below the first lost one is kept.
  claim if succeeds {
    if job is some(owner) and owner.ticket.is_stapled {
      kept_of_job = result.kept + 1 - owner.first_sheet
      kept_of_job >= 0
        and kept_of_job % owner.ticket.sheets_per_set() == 0
        and lost - owner.ticket.sheets_per_set() <= result.kept
    } else {
      result.kept == path.stacked or report.damaged == result.kept + 1
    }
  }

  if not (path.stacked <= report.top <= path.fed) { fail Refusal.impossible }
  if report.damaged is some(sheet) and sheet > report.top { fail Refusal.impossible }

  first_lost = report.first_lost(path)
  if job is none and first_lost <= path.fed { fail Refusal.missing }
  restart = match job {
    some(owner) if owner.ticket.is_stapled => first_lost - (owner.position_of(first_lost).leaf - 1)
    else => first_lost
  }

  Recovery { report, kept: restart - 1 }
}

// Lists the discards in the order of their sheets. There are never more than a few runs.
pub fn Recovery.discards(self, path: Path) -> List<Discard> {
  // **Discards.** Each sheet that was fed and isn't kept is listed once, and no other is.
  claim every sheet: Int {
    result.count(run => run.first <= sheet <= run.last)
      == if @kept < sheet <= path.fed { 1 } else { 0 }
  }

  // So removing them leaves just the sheets that are kept.
  claim every pile: [Paper] {
    if is_tracked(pile, path) and @kept <= path.stacked {
      without(pile, result) == pile[..@kept] and is_perfect(without(pile, result), @kept)
    }
  } by {
    paper.discards_take_the_top(pile, path, result, @kept)
  }

  // Each is looked for where the printer said that it is.
  claim every run in result {
    run.first <= run.last
      and if run.place is :tray { run.last <= @report.top } else { run.first > @report.top }
  }

  // **Reasons.** A run's reason is true of every sheet in it.
  claim every run in result {
    every sheet in run.first..run.last + 1 { run.reason.is_true_of(sheet, path, @report) }
  }

  // The runs go from the bottom of the pile up.
  claim every at in 1..result.size { result[at].first == result[at - 1].last + 1 }

  var runs = List<Discard>(), done: Int = @kept
  while done < path.fed {
    invariant @kept <= done and (done == @kept or done <= path.fed)
    invariant runs.size == 0 or runs[runs.size - 1].last == done

    // The runs so far list each sheet up to `done` once.
    invariant every sheet: Int {
      runs.count(run => run.first <= sheet <= run.last) == if @kept < sheet <= done { 1 } else { 0 }
    }

    run = @run_from(path, done + 1)
    runs.push(run)
    done = run.last
  }

  runs
}

// The sheets from `first` on that are in the same place and are discarded for the same reason.
fn Recovery.run_from(self, path: Path, first: Int) -> Discard {
  first_lost = @report.first_lost(path)
  (reason, last_for_reason): (Reason, Int) = if first < first_lost {
    (:spoiled_set, first_lost - 1)
  } else if first <= path.stacked {
    if first == first_lost { (:damaged, first) } else { (:above_damage, path.stacked) }
  } else if first <= path.printed {
    (:unacknowledged, path.printed)
  } else {
    (:one_side, path.fed)
  }

  if first <= @report.top {
    Discard { place: :tray, first, last: min(last_for_reason, @report.top), reason }
  } else {
    Discard { place: :path, first, last: last_for_reason, reason }
  }
}
