// What the spool remembers about its one printer. Each request is safe to repeat, since the
// printer can't tell a lost request from a lost reply.
import server/store
import ./job { Job, SheetNumber }
import ./path { Offer, Path, Shape, Side, Upcoming }
import ./recovery { Recovery, Report }
import ./refusal { Refusal }

// The printer numbers the sides that it takes, from 1, and starts again after a jam.
pub type Step = Int where it >= 1

pub type Printer {
  pub readonly calls: Size = 0,  // how many times it has called in
  pub readonly path: Path = Path.new(),
  pub readonly steps: Size = 0,  // how many sides it has taken
  last_side: Side? = none,
  pub readonly jam: Recovery? = none,
}
  claim @jam is not some(jam) or jam.kept <= @path.stacked

pub Printer is store.Row

pub fn Printer.new() -> Printer { Printer {} }

pub fn Printer.call_in(edit self, shape: Shape) {
  if shape != @path.shape { @check_not_jammed() }
  @path.reshape(shape)
  @calls += 1
}

pub fn Printer.take_side(edit self, step: Step, upcoming: Upcoming) -> Offer {
  // **Retries.** Only the next step moves any paper, and asking again gets the same side.
  claim if step != old @steps + 1 { self == old self }
  claim if succeeds and result is :side(side) { @steps == step and @last_side == side }

  @check_not_jammed()
  if step == @steps and @last_side is some(side) and side.sheet > @path.stacked {
    return :side(side)
  }

  if step != @steps + 1 { fail Refusal.step }

  offer = @path.take_side(upcoming)
  if offer is :side(side) {
    @steps = step
    @last_side = side
  }

  offer
}

pub fn Printer.acknowledge(edit self, sheet: SheetNumber) {
  @check_not_jammed()
  @path.acknowledge(sheet)
}

// ## Jams

pub fn Printer.check_not_jammed(self) {
  if @jam is not none { fail Refusal.jammed }
}

// `job` is as for `recovery.plan`. The instructions don't change once they've been issued, since
// someone may be following them.
pub fn Printer.report_jam(edit self, report: Report, job: Job?) {
  if @jam is some(jam) and jam.report == report { return }
  @check_not_jammed()
  @jam = recovery.plan(@path, report, job)
}

// Records that the discards have been removed.
pub fn Printer.clear_jam(edit self) {
  jam = @jam else {
    if @steps > 0 { fail Refusal.running }
    return  // It's a repeat.
  }

  @path.restart_after(jam.kept)
  @jam = none
  @steps = 0
  @last_side = none
}
