// What's true of the whole spool between requests. These are only for claims.
import ./paper { is_tracked, Paper }
import ./path { Side }
import ./state { State }

// A new spool is valid, and State.rules has every change proved to keep it so.
pub spec fn is_valid(state: State) -> Bool {
  path = state.printer.path
  state.has_jobs_in_line()
    and state.collected <= (state.printer.jam?.kept else path.stacked)
    and max(path.fed, path.discarded) <= state.requested
    and (state.printer.last_side is not some(side)
      or side.sheet <= state.collected
      or is_wanted(state, side))
    and every sheet in path.printed + 1..path.fed + 1 { is_two_sided(state, sheet) }
}

pub spec fn is_two_sided(state: State, sheet: Int) -> Bool {
  state.owner(sheet) is some(job) and job.ticket.layout is not :one_sided
}

// A job has this sheet, and its layout has this face.
pub spec fn is_wanted(state: State, side: Side) -> Bool {
  state.owner(side.sheet) is some(job) and (side.face is :only) == (job.ticket.layout is :one_sided)
}

// ## The paper

// The spool's counters tell the truth about the pile, and each sheet that isn't collected has what
// its job wants on it. Collected sheets stay at the bottom of the pile.
pub spec fn describes(state: State, pile: [Paper]) -> Bool {
  is_tracked(pile, state.printer.path) and every at in state.collected..pile.size {
    state.owner(at + 1) is some(job) and pile[at].is_right_for(job)
  }
}

// A request that moves no paper leaves the spool right about it.
pub spec fn keeps_the_pile(before: State, after: State) -> Bool {
  every pile: [Paper] {
    if describes(before, pile) { describes(after, pile) }
  }
}

// **The tray.** Each acknowledged sheet is at its own height in the tray, with every side that its
// job asked for.
pub proof fn the_tray_is_right(state: State, pile: [Paper], sheet: Int) {
  require describes(state, pile) and state.collected < sheet <= state.printer.path.stacked

  spec paper = pile[sheet - 1]
  claim paper.sheet() == sheet
  claim state.owner(sheet) is some(job) and paper.is_right_for(job)
  claim (paper.back is not none) == is_two_sided(state, sheet)
}
