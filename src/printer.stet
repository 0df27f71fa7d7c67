// What the spool remembers about its one printer. Each request is safe to repeat, since the
// printer can't tell a lost request from a lost reply.
//
// Every method claims that the path still describes the real paper, which paper.stet defines.
import server/store
import ./job { Job, SheetNumber }
import ./paper { is_perfect, is_tracked, Paper, with_side, without }
import ./path { Offer, Path, Shape, Side, Upcoming }
import ./recovery { Recovery, Report }
import ./refusal { Refusal }

// The printer numbers the sides that it takes, from 1, and starts again after a jam.
pub type Step = Int where it >= 1

pub type Printer {
  pub readonly calls: Size = 0,  // how many times it has called in
  pub readonly path: Path = Path.new(),
  pub readonly steps: Size = 0,  // how many sides it has taken
  last_side: Side? = none,
  pub readonly jam: Recovery? = none,
}
  claim @jam is not some(jam) or jam.kept <= @path.stacked

pub Printer is store.Row

pub fn Printer.new() -> Printer {
  claim is_tracked([], result.path)

  Printer {}
}

pub fn Printer.call_in(edit self, shape: Shape) {
  claim every pile: [Paper] {
    if is_tracked(pile, old @path) { is_tracked(pile, @path) }
  }

  if shape != @path.shape { @check_not_jammed() }
  @path.reshape(shape)
  @calls += 1
}

pub fn Printer.take_side(edit self, step: Step, upcoming: Upcoming) -> Offer {
  claim every pile: [Paper] {
    if is_tracked(pile, old @path) {
      if succeeds and step > old @steps and result is :side(side) {
        is_tracked(with_side(pile, side), @path)
      } else {
        is_tracked(pile, @path)
      }
    }
  }

  // **Retries.** Only the next step moves any paper, and asking again gets the same side.
  claim if step != old @steps + 1 { self == old self }
  claim if succeeds and result is :side(side) { @steps == step and @last_side == side }

  @check_not_jammed()
  if step == @steps and @last_side is some(side) and side.sheet > @path.stacked {
    return :side(side)
  }

  if step != @steps + 1 { fail Refusal.step }

  offer = @path.take_side(upcoming)
  if offer is :side(side) {
    @steps = step
    @last_side = side
  }

  offer
}

pub fn Printer.acknowledge(edit self, sheet: SheetNumber) {
  claim every pile: [Paper] {
    if is_tracked(pile, old @path) { is_tracked(pile, @path) }
  }

  claim if succeeds { @path.stacked == max(old @path.stacked, sheet) }

  @check_not_jammed()
  @path.acknowledge(sheet)
}

// ## Jams

pub fn Printer.check_not_jammed(self) {
  if @jam is not none { fail Refusal.jammed }
}

// `job` is as for `recovery.plan`. The instructions don't change once they've been issued, since
// someone may be following them.
pub fn Printer.report_jam(edit self, report: Report, job: Job?) {
  claim @path == old @path
  claim if old @jam is not none { @jam == old @jam }
  claim if succeeds and old @jam is none { @jam == recovery.plan(@path, report, job) }

  if @jam is some(jam) and jam.report == report { return }
  @check_not_jammed()
  @jam = recovery.plan(@path, report, job)
}

// Records that the discards have been removed.
pub fn Printer.clear_jam(edit self) {
  // **The tray.** Once the listed discards are removed, what's left is every sheet up to the
  // restart, once each, whole and in order, and printing goes on from the next.
  claim if old @jam is some(jam) {
    succeeds and @jam is none and every pile: [Paper] {
      if is_tracked(pile, old @path) {
        left = without(pile, jam.discards(old @path))
        is_perfect(left, jam.kept) and is_tracked(left, @path)
      }
    }
  }

  claim if old @jam is none { self == old self }

  jam = @jam else {
    if @steps > 0 { fail Refusal.running }
    return  // It's a repeat.
  }

  @path.restart_after(jam.kept)
  @jam = none
  @steps = 0
  @last_side = none
}
