// What's true of the whole spool between requests. These are only for claims.
import ./job { Job }
import ./order { interleaved, Turn }
import ./paper { is_tracked, Paper }
import ./path { Path, Shape, Side }
import ./queue
import ./recovery { Report }
import ./state { State }

// A new spool is valid, and State.rules has every change proved to keep it so.
pub spec fn is_valid(state: State) -> Bool {
  path = state.printer.path
  state.has_jobs_in_line()
    and state.collected <= (state.printer.jam?.kept else path.stacked)
    and max(path.fed, path.discarded) <= state.requested
    and (every _, side in state.printer.sent { is_wanted(state, side) and side.sheet <= path.fed })
    and every sheet in path.printed + 1..path.fed + 1 { is_two_sided(state, sheet) }
}

pub spec fn is_two_sided(state: State, sheet: Int) -> Bool {
  state.owner(sheet) is some(job) and job.ticket.layout is not :one_sided
}

// A job has this sheet, and its layout has this face.
pub spec fn is_wanted(state: State, side: Side) -> Bool {
  state.owner(side.sheet) is some(job) and (side.face is :only) == (job.ticket.layout is :one_sided)
}

// `job` has shrunk to `rest`, by as many sheets as `requested` fell. Each sheet before it has the
// same job as it had, and those after it have moved up.
pub spec fn closes_up_behind(before: State, after: State, job: Job, rest: Job?) -> Bool {
  lost = before.requested - after.requested
  every sheet: Int {
    if sheet < job.first_sheet {
      after.owner(sheet) == before.owner(sheet)
    } else if sheet <= job.last_sheet() - lost {
      after.owner(sheet) == rest
    } else {
      queue.has_moved(before.owner(sheet + lost), after.owner(sheet), lost)
    }
  }
}

// ## What the spool was told

// The spool can't see any of this for itself, so only the request that says so may change a field.
pub spec data Told {
  requested: Int,
  collected: Int,
  caller: Int,
  shape: Shape,
  acknowledged: Int,
  jam: Report?,
}

pub spec fn told(state: State) -> Told {
  Told {
    requested: state.requested,
    collected: state.collected,
    caller: state.printer.caller,
    shape: state.printer.path.shape,
    acknowledged: state.printer.path.stacked,
    jam: state.printer.jam?.report,
  }
}

// ## The paper

// The spool's counters tell the truth about the pile, and each sheet that isn't collected has what
// its job wants on it. Collected sheets stay at the bottom of the pile.
pub spec fn describes(state: State, pile: [Paper]) -> Bool {
  is_tracked(pile, state.printer.path) and every at in state.collected..pile.size {
    state.owner(at + 1) is some(job) and pile[at].is_right_for(job)
  }
}

// A request that moves no paper leaves the spool right about it.
pub spec fn keeps_the_pile(before: State, after: State) -> Bool {
  every pile: [Paper] {
    if describes(before, pile) { describes(after, pile) }
  }
}

// **The tray.** Each acknowledged sheet is at its own height in the tray, with every side that its
// job asked for.
pub proof fn the_tray_is_right(state: State, pile: [Paper], sheet: Int) {
  require describes(state, pile) and state.collected < sheet <= state.printer.path.stacked

  spec paper = pile[sheet - 1]
  claim paper.sheet() == sheet
  claim state.owner(sheet) is some(job) and paper.is_right_for(job)
  claim (paper.back is not none) == is_two_sided(state, sheet)
}

// Each sheet that was begun and isn't collected has the same ticket and first sheet as before.
// Those are all that its copy, pages and staple depend on.
pub spec fn keeps_what_is_begun(before: State, after: State) -> Bool {
  every sheet in after.collected + 1..before.printer.path.last_begun() + 1 {
    before.owner(sheet) is some(was)
      and after.owner(sheet) is some(job)
      and job.ticket == was.ticket
      and job.first_sheet == was.first_sheet
  }
}

// ## The order of the sides

// Whether each sheet after `done` and up to `last` is two-sided.
pub spec fn kinds(state: State, done: Int, last: Int) -> [Bool] {
  opaque

  claim result.size == max(last - done, 0)
  claim every at, kind in result { kind == is_two_sided(state, done + at + 1) }

  range_list(done + 1, last + 1).map(sheet => is_two_sided(state, sheet))
}

// What's left of the restart sequence. During a jam that's all of it, from an empty printer.
pub spec fn owed(state: State) -> [Turn] {
  path = state.printer.path
  kept = state.printer.jam?.kept else return owed_on(state, path)
  interleaved(kept, kept, kinds(state, kept, max(path.fed, path.discarded)), path.shape.duplex)
}

pub spec fn owed_on(state: State, path: Path) -> [Turn] {
  if path.printed < path.discarded {
    path.sides_for(kinds(state, path.fed, path.discarded))
  } else {
    []
  }
}

// The sides that would finish every job, when there's no restart under way.
pub spec fn unsent(state: State) -> [Turn] {
  state.printer.path.sides_for(kinds(state, state.printer.path.fed, state.requested))
}

// The same sides are owed at the same steps, and a step can be repeated until its sheet is
// acknowledged.
pub spec fn keeps_the_sequence(before: State, after: State) -> Bool {
  owed(after) == owed(before)
    and after.printer.jam == before.printer.jam
    and after.printer.steps == before.printer.steps
    and every step: Int {
      side = before.printer.sent.get(step)
      after.printer.sent.get(step)
        == if (side?.sheet else 0) > after.printer.path.stacked { side } else { none }
    }
}

// **Resending.** A jam's restart sequence has each side of each sheet that was ever begun and isn't
// kept, once, and nothing else. So a sheet that had only its front is redone in full.
pub proof fn a_restart_redoes_just_the_discards(state: State, turn: Turn) {
  require state.printer.jam is not none

  spec path = state.printer.path
  spec kept = state.printer.jam?.kept else 0
  spec last = max(path.fed, path.discarded)
  spec is_a_side = (turn.face is not :only) == is_two_sided(state, turn.sheet)
  claim owed(state).count_of(turn) == if kept < turn.sheet <= last and is_a_side { 1 } else { 0 }

  order.each_side_comes_once(turn, kept, kept, kinds(state, kept, last), path.shape.duplex)
}

// Feeding a sheet takes it off the front of the queue.
pub proof fn the_queue_moves_on(before: State, after: State, last: Size) {
  require every sheet: Int { after.owner(sheet) == before.owner(sheet) }

  spec was_fed = before.printer.path.fed
  spec fed = after.printer.path.fed
  claim if was_fed <= fed <= last {
    kinds(after, fed, last) == kinds(before, was_fed, last)[fed - was_fed..]
  }
}

// The paper and the restart sequence only depend on the sheets that were begun.
pub proof fn only_begun_sheets_matter(before: State, after: State) {
  require is_valid(before) and after.has_jobs_in_line() and keeps_what_is_begun(before, after)
  require identical(after.printer, before.printer) and after.collected == before.collected
  require after.printer.path.last_begun() <= after.requested

  claim is_valid(after)
  claim keeps_the_pile(before, after)
  claim keeps_the_sequence(before, after)

  spec path = before.printer.path
  prove every sheet in after.collected + 1..path.last_begun() + 1 {
    is_two_sided(after, sheet) == is_two_sided(before, sheet)
  }
}
