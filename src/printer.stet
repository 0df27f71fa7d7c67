// What the spool remembers about its one printer. Its requests have to bear repeating, since it
// can't tell a lost request from a lost reply.
//
// Every method claims that the path still describes the real paper, which paper.stet defines.
import server/store
import ./imprint { Imprint }
import ./job { Job, SheetNumber }
import ./paper { is_perfect, is_tracked, Paper, with_side, without }
import ./path { Offer, Path, Shape, Side, Upcoming }
import ./recovery { Recovery, Report }
import ./refusal { Refusal }

// The printer numbers the sides that it takes, from 1, and starts again after a jam.
pub type Step = Int where it >= 1

pub type Printer {
  pub readonly caller: Size = 0,  // the number of the connection that last called in
  pub readonly path: Path = Path.new(),
  pub readonly steps: Size = 0,               // how many sides it has taken
  pub readonly sent: Map<Int, Side> = Map(),  // each step's side, until its sheet is acknowledged
  pub readonly jam: Recovery? = none,
}
  claim @jam is not some(jam) or jam.kept <= @path.stacked
  claim every step, side in @sent { 1 <= step <= @steps and side.sheet > @path.stacked }

  // **No way back.** A connection that's older than the caller can never become it.
  claim every method { @caller >= old @caller }

pub Printer is store.Row {
  version = 2
  caller as "calls"  // An older build's count of calls will do, as numbers go on from this one.

  fn upgrade(take old: PrinterV1) -> Printer {
    var sent = Map<Int, Side>()
    if old.steps > 0 and old.last_side is some(side) and side.sheet > old.path.stacked {
      sent[old.steps] = side
    }

    Printer { caller: old.calls, path: old.path, steps: old.steps, sent, jam: old.jam }
  }
}

// A Printer as older builds saved it.
type PrinterV1 {
  calls: Size = 0,
  path: Path = Path.new(),
  steps: Size = 0,
  last_side: Side? = none,
  jam: Recovery? = none,
}
  claim @jam is not some(jam) or jam.kept <= @path.stacked

pub PrinterV1 is store.Row

pub fn Printer.new() -> Printer {
  claim is_tracked([], result.path)

  Printer {}
}

pub fn Printer.call_in(edit self, connection_number: Size, shape: Shape) {
  claim every pile: [Paper] {
    if is_tracked(pile, old @path) { is_tracked(pile, @path) }
  }

  // On its own connection or a newer one, a printer can always call in as it was, and in a new
  // shape once it has nothing left to finish.
  claim if connection_number < old @caller {
    fails :replaced
  } else if shape == old @path.shape {
    succeeds
  } else if @jam is not none {
    fails :jammed
  } else if @path.stacked < max(@path.fed, @path.discarded) {
    fails :busy
  } else {
    succeeds
  }

  claim if succeeds {
    @path.shape == shape and @caller == connection_number
  } else {
    self == old self
  }

  if connection_number < @caller { fail Refusal.replaced }
  if shape != @path.shape { @check_not_jammed() }
  @path.reshape(shape)
  @caller = connection_number
}

pub fn Printer.take_side(edit self, step: Step, upcoming: Upcoming) -> Offer {
  claim every pile: [Paper] {
    if is_tracked(pile, old @path) {
      if succeeds and step > old @steps and result is :side(side) {
        every sent: Imprint {
          if sent.sheet == side.sheet and sent.face == side.face {
            is_tracked(with_side(pile, sent), @path)
          }
        }
      } else {
        is_tracked(pile, @path)
      }
    }
  }

  // **Retries.** Only the next step moves any paper, and asking again gets the same side.
  claim if step != old @steps + 1 { self == old self }
  claim if succeeds and result is :side(side) {
    @steps == max(old @steps, step) and @sent.get(step) == side
  }

  // **Never stuck.** Outside a jam, the next step is always answered, and so is an earlier one
  // until its sheet is acknowledged.
  spec is_next = step == old @steps + 1
  spec is_repeat = (old @sent).has(step)
  claim if old @jam is not none {
    fails :jammed
  } else if is_next {
    succeeds
  } else if is_repeat {
    succeeds and result is :side(_)
  } else {
    fails :step
  }

  // It only waits when it's full and has a finished sheet to acknowledge.
  claim if succeeds and result is :wait {
    @path.fed - @path.stacked == @path.shape.capacity and @path.stacked < @path.printed
  }

  claim if succeeds and is_next {
    (result is :idle) == (upcoming is :nothing and old @path.printed == old @path.fed)
  }

  claim if fails or result is not :side(_) { self == old self }

  @check_not_jammed()
  if @sent.get(step) is some(side) { return :side(side) }
  if step != @steps + 1 { fail Refusal.step }

  offer = @path.take_side(upcoming)
  if offer is :side(side) {
    @steps = step
    @sent[step] = side
  }

  offer
}

pub fn Printer.acknowledge(edit self, sheet: SheetNumber) {
  claim every pile: [Paper] {
    if is_tracked(pile, old @path) { is_tracked(pile, @path) }
  }

  // Outside a jam, any sheet whose sides were all sent can be acknowledged.
  claim if old @jam is not none {
    fails :jammed
  } else if sheet > old @path.printed {
    fails :unfinished
  } else {
    succeeds
  }

  claim if succeeds { @path.stacked == max(old @path.stacked, sheet) } else { self == old self }

  @check_not_jammed()
  @path.acknowledge(sheet)
  @sent.retain((_, side) => side.sheet > sheet)
}

// The last sheet that stays in the tray. It's acknowledged, and no current jam discards it.
pub fn Printer.last_kept(self) -> Size { @jam?.kept else @path.stacked }

pub type Progress = queued | printing | done

// A job that was done is printing again as soon as a jam costs it a sheet.
pub fn Printer.progress_of(self, job: Job) -> Progress {
  if job.first_sheet > @path.last_begun() { return :queued }
  if job.last_sheet() <= @last_kept() { :done } else { :printing }
}

// ## Jams

pub fn Printer.check_not_jammed(self) {
  if @jam is not none { fail Refusal.jammed }
}

// `job` is as for `recovery.plan`. The instructions don't change once they've been issued, since
// someone may be following them.
pub fn Printer.report_jam(edit self, report: Report, job: Job?) {
  claim @path == old @path
  claim if old @jam is not none { @jam == old @jam }
  claim if succeeds and old @jam is none { @jam == recovery.plan(@path, report, job) }

  // Any report that could be true is accepted, and so is a repeat of it.
  claim if old @jam is some(jam) {
    if jam.report == report { succeeds } else { fails :jammed }
  } else if not report.is_possible(@path) {
    fails :impossible
  } else if job is none and report.first_lost(@path) <= @path.fed {
    fails :missing
  } else {
    succeeds
  }

  claim if fails { self == old self }

  if @jam is some(jam) and jam.report == report { return }
  @check_not_jammed()
  @jam = recovery.plan(@path, report, job)
}

// Records that the discards have been removed. A sender without this jam's instructions can't have
// done that, and may be repeating what it said of an earlier jam.
pub fn Printer.clear_jam(edit self, has_instructions: Bool) {
  claim if old @jam is not none {
    if has_instructions { succeeds } else { fails :unread and self == old self }
  }

  // **The tray.** Once the listed discards are removed, what's left is every sheet up to the
  // restart, once each, whole and in order, and printing goes on from the next.
  claim if succeeds and old @jam is some(jam) {
    @jam is none and every pile: [Paper] {
      if is_tracked(pile, old @path) {
        left = without(pile, jam.discards(old @path))
        left == pile[..jam.kept] and is_perfect(left, jam.kept) and is_tracked(left, @path)
      }
    }
  }

  // A repeat does nothing, and is accepted until the printer takes another side.
  claim if old @jam is none { self == old self and succeeds == (@steps == 0) }
  claim if succeeds { @steps == 0 }

  jam = @jam else {
    if @steps > 0 { fail Refusal.running }
    return  // It's a repeat.
  }

  if not has_instructions { fail Refusal.unread }

  @path.restart_after(jam.kept)
  @jam = none
  @steps = 0
  @sent.clear()
}
