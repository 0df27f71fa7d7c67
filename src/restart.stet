// Works out a jam's restart sequence, by a dry run of the restart on a copy of the paper path.
import ./order { turn_of }
import ./path { Side }
import ./refusal { Refusal }
import ./specs { is_two_sided, is_valid, is_wanted, kinds, owed, owed_on }
import ./state { State }

// Returns the sides that redo the discards, up to `limit` of them.
pub fn sequence(state: State, limit: Size) -> List<Side> {
  claim terminates
  claim succeeds == (state.printer.jam is not none)
  claim if succeeds and is_valid(state) {
    result.size == min(limit, owed(state).size)
      and every at, side in result { turn_of(side) == owed(state)[at] and is_wanted(state, side) }
  }

  jam = state.printer.jam else fail Refusal.running
  var path = state.printer.path, sides = List<Side>()
  path.restart_after(jam.kept)
  while path.printed < path.discarded and sides.size < limit {
    decreases (limit - sides.size, path.printed - path.stacked)
    invariant sides.size <= limit
      and path.discarded == state.printer.path.last_begun()
      and jam.kept <= path.printed
    invariant if is_valid(state) { owed(state) == sides.map(turn_of) + owed_on(state, path) }
    invariant if is_valid(state) {
      every side in sides { is_wanted(state, side) }
    }

    invariant if is_valid(state) {
      every sheet in path.printed + 1..path.fed + 1 { is_two_sided(state, sheet) }
    }

    prove if path.fed < path.discarded {
      kinds(state, path.fed, path.discarded)[1..] == kinds(state, path.fed + 1, path.discarded)
    }

    match path.take_side(state.upcoming(path)) {
      :side(side) => sides.push(side)
      :wait => path.acknowledge(path.printed) catch _ {
        panic("a printed sheet can be acknowledged")
      }
      :idle => {
        prove not is_valid(state)  // So no request gets here.
        panic("a discarded sheet has a job")
      }
    }
  }

  sides
}
