// The paper path of the invented printer, and the order in which it takes sides.
//
// A two-sided sheet gets its front, waits in the duplex loop while other fronts are printed, and
// comes round for its back. No sheet overtakes another, so three counters say where each one is:
//
//     1 … stacked | … printed           | … fed                    | …
//     in the tray | on its way there    | in the loop, with no back | not fed
//
// A sheet is *fed* when its first side is sent, and has to be fed again if a jam discards it. It's
// *begun* from the first time that it's fed, and stays so.
import server/store
import ./job { SheetNumber }
import ./layout { Face }
import ./order { interleaved, Turn, turn_of }
import ./refusal { Refusal }

const max_capacity = 1_000

pub type SheetCount = Int where 1 <= it <= max_capacity

// How many sheets the printer holds at once, and how many of those fit in its duplex loop.
pub data Shape { capacity: SheetCount, duplex: SheetCount } where duplex <= capacity

pub data Side { sheet: SheetNumber, face: Face }

// The next sheet to be fed. During a restart, that may be one that's already begun.
pub type Upcoming = nothing | one_sided | two_sided

// `queue` says whether each sheet that's still to be fed is two-sided.
pub spec fn Upcoming.is_first_of(self, queue: [Bool]) -> Bool {
  match self {
    :nothing => queue.size == 0
    :one_sided => queue.size > 0 and not queue[0]
    :two_sided => queue.size > 0 and queue[0]
  }
}

pub type Offer =
  | side(Side)
  | wait  // The printer is full, until it acknowledges a sheet.
  | idle  // Every side has been sent.

pub type Path {
  pub readonly shape: Shape = Shape { capacity: 1, duplex: 1 },
  pub readonly stacked: Size = 0,    // the last sheet that was acknowledged
  pub readonly printed: Size = 0,    // the last sheet whose sides were all sent
  pub readonly fed: Size = 0,        // the last sheet whose first side was sent
  pub readonly discarded: Size = 0,  // the last sheet that any jam has cost
}
  // A sheet is only counted as in the tray once all of its sides have been sent.
  claim @stacked <= @printed <= @fed

  // No discarded sheet is forgotten, however many jams follow.
  claim every method {
    @discarded >= old @discarded and (@fed >= old @fed or @discarded >= old @fed)
  }

  // No new sheet is begun until every discarded one has all its sides again.
  claim @fed <= @discarded or @printed >= @discarded

  // The shape only changes when every sheet that was ever begun is in the tray.
  claim every method {
    @shape == old @shape or old @stacked >= max(old @fed, old @discarded)
  }

  // The printer is never given more than it holds, and nor is its loop.
  claim @fed - @stacked <= @shape.capacity and @fed - @printed <= @shape.duplex

pub Path is store.Row

pub fn Path.new() -> Path { Path {} }

// The last sheet that was ever begun. During a restart, that's later than `fed`.
pub fn Path.last_begun(self) -> Size { max(@fed, @discarded) }

pub fn Path.reshape(edit self, shape: Shape) {
  if shape == @shape { return }
  if @stacked < @last_begun() { fail Refusal.busy }
  @shape = shape
}

// The loop is filled first, and then backs and fronts alternate, as in F1 F2 F3 B1 F4 B2. This
// doesn't look at `stacked`, so the order is the same however late the acknowledgments come.
fn Path.due_side(self, upcoming: Upcoming) -> Side? {
  in_loop = @fed - @printed

  // A restart sequence is announced in advance, so a job that arrives later mustn't join in.
  is_ending_restart = @printed < @discarded and @fed == @discarded
  match upcoming {
    :two_sided if in_loop < @shape.duplex and not is_ending_restart => Side {
      sheet: @fed + 1,
      face: :front,
    }

    // A one-sided sheet skips the loop, so it would overtake any sheet that's in there.
    :one_sided if in_loop == 0 => Side { sheet: @fed + 1, face: :only }
    else => if in_loop > 0 { Side { sheet: @printed + 1, face: :back } } else { none }
  }
}

// The sides that finish the sheets in the loop, and those of `queue` after them.
pub spec fn Path.sides_for(self, queue: [Bool]) -> [Turn] {
  interleaved(@printed, @fed, queue, @shape.duplex)
}

pub fn Path.take_side(edit self, upcoming: Upcoming) -> Offer {
  claim @stacked == old @stacked and @shape == old @shape and @discarded == old @discarded
  claim if result is not :side(_) { self == old self }

  // Sheets are fed in order and finished in order, and only if they were asked for.
  claim if result is :side(side) {
    match side.face {
      :front => upcoming is :two_sided
        and side.sheet == @fed
        and @fed == old @fed + 1
        and @printed == old @printed
      :back => side.sheet == @printed and @printed == old @printed + 1 and @fed == old @fed
      :only => upcoming is :one_sided
        and side.sheet == @fed
        and @fed == old @fed + 1
        and @printed == @fed
        and @printed == old @printed + 1
    }
  }

  // **Order.** This is the first side of the interleaved order, and the others are still to come.
  // During a restart, the queue ends with the last discarded sheet.
  spec is_ending_restart = old @printed < old @discarded and old @fed == old @discarded
  claim if result is :side(side) {
    every queue: [Bool] {
      if (if is_ending_restart { queue.size == 0 } else { upcoming.is_first_of(queue) }) {
        (old self).sides_for(queue) == [turn_of(side)] + @sides_for(queue[@fed - old @fed..])
      }
    }
  }

  // **Never stuck.** The printer only waits when it's full and has a finished sheet to acknowledge,
  // and is only idle when there's nothing left to send.
  claim if result is :wait { @fed - @stacked == @shape.capacity and @stacked < @printed }
  claim (result is :idle) == (upcoming is :nothing and old @printed == old @fed)

  side = @due_side(upcoming) else return :idle
  if side.face is not :back {
    if @fed - @stacked == @shape.capacity { return :wait }
    @fed = side.sheet
  }

  if side.face is not :front { @printed = side.sheet }
  :side(side)
}

// Records that this sheet and all those before it are whole and in the tray. A repeat does nothing.
pub fn Path.acknowledge(edit self, sheet: SheetNumber) {
  claim succeeds == (sheet <= @printed)
  claim @stacked == if succeeds { max(old @stacked, sheet) } else { old @stacked }
  claim @printed == old @printed and @fed == old @fed

  if sheet > @printed { fail Refusal.unfinished }
  @stacked = max(@stacked, sheet)
}

// Goes back to an empty printer, with sheet `kept` on top of the tray.
pub fn Path.restart_after(edit self, kept: Size) {
  proved require kept <= @stacked

  claim @stacked == kept and @printed == kept and @fed == kept and @shape == old @shape
  claim @discarded == max(old @fed, old @discarded)

  self = Path { shape: @shape, stacked: kept, printed: kept, fed: kept, discarded: @last_begun() }
}
