// What's true of the whole spool between requests. These are only for claims.
import ./path { Side }
import ./state { State }

// A new spool is valid, and State.rules has every change proved to keep it so.
pub spec fn is_valid(state: State) -> Bool {
  path = state.printer.path
  state.has_jobs_in_line()
    and state.collected <= (state.printer.jam?.kept else path.stacked)
    and max(path.fed, path.discarded) <= state.requested
    and (state.printer.last_side is not some(side)
      or side.sheet <= state.collected
      or is_wanted(state, side))
    and every sheet in path.printed + 1..path.fed + 1 { is_two_sided(state, sheet) }
}

pub spec fn is_two_sided(state: State, sheet: Int) -> Bool {
  state.owner(sheet) is some(job) and job.ticket.layout is not :one_sided
}

// A job has this sheet, and its layout has this face.
pub spec fn is_wanted(state: State, side: Side) -> Bool {
  state.owner(side.sheet) is some(job) and (side.face is :only) == (job.ticket.layout is :one_sided)
}
