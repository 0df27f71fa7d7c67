// The order in which sides are sent, for claims. path.stet's code is proved to follow it.
import ./layout { Face }
import ./path { Side }

// A Side whose number has no limit.
pub spec data Turn { sheet: Int, face: Face }

pub spec fn turn_of(side: Side) -> Turn { Turn { sheet: side.sheet, face: side.face } }

// The sides still to send, when the sheets after `printed` and up to `fed` are in the loop. `queue`
// says whether each sheet after those is two-sided.
pub spec fn interleaved(printed: Int, fed: Int, queue: [Bool], duplex: Int) -> [Turn] {
  decreases 2 * queue.size + max(fed - printed, 0)

  if queue.size > 0 and queue[0] and fed - printed < duplex {
    [Turn { sheet: fed + 1, face: :front }] + interleaved(printed, fed + 1, queue[1..], duplex)
  } else if printed < fed {
    [Turn { sheet: printed + 1, face: :back }] + interleaved(printed + 1, fed, queue, duplex)
  } else if queue.size > 0 {
    [Turn { sheet: fed + 1, face: :only }] + interleaved(fed + 1, fed + 1, queue[1..], duplex)
  } else {
    []
  }
}

// ## What that order comes to

// A sheet in the loop is owed its back, and one in the queue is owed all its sides.
pub spec fn is_owed(turn: Turn, printed: Int, fed: Int, queue: [Bool]) -> Bool {
  if turn.sheet <= fed {
    printed < turn.sheet and turn.face is :back
  } else {
    turn.sheet <= fed + queue.size and queue[turn.sheet - fed - 1] == (turn.face is not :only)
  }
}

pub proof fn each_side_comes_once(turn: Turn, printed: Int, fed: Int, queue: [Bool], duplex: Int) {
  require printed <= fed and duplex >= 1
  decreases 2 * queue.size + fed - printed

  claim interleaved(printed, fed, queue, duplex).count_of(turn)
    == if is_owed(turn, printed, fed, queue) { 1 } else { 0 }

  if queue.size > 0 and queue[0] and fed - printed < duplex {
    each_side_comes_once(turn, printed, fed + 1, queue[1..], duplex)
  } else if printed < fed {
    each_side_comes_once(turn, printed + 1, fed, queue, duplex)
  } else if queue.size > 0 {
    each_side_comes_once(turn, fed + 1, fed + 1, queue[1..], duplex)
  }
}

// How many sides come before this one, in a run of two-sided sheets from `first` to `last`. A front
// follows the back of the sheet `duplex` before it, and a back follows the front that refilled the
// loop. So a loop of three gives F1 F2 F3 B1 F4 B2 F5 B3 B4 B5.
pub spec fn place_in_run(turn: Turn, first: Int, last: Int, duplex: Int) -> Int {
  earlier = turn.sheet - first
  if turn.face is :front {
    earlier + max(earlier - duplex + 1, 0)
  } else {
    earlier + min(earlier + duplex, last - first + 1)
  }
}

// **Interleaving.** From an empty loop, a run of `count` two-sided sheets is sent in that pattern,
// and is finished before the one-sided sheet that ends it is fed.
pub proof fn a_run_alternates(done: Int, count: Int, queue: [Bool], duplex: Int) {
  require begins_with_run(queue, count) and duplex >= 1

  spec sides = interleaved(done, done, queue, duplex)
  spec last = done + count
  claim sides.size >= 2 * count
  claim every at in 0..2 * count {
    sides[at].face is not :only and place_in_run(sides[at], done + 1, last, duplex) == at
  }

  claim sides[2 * count..] == interleaved(last, last, queue[count..], duplex)

  the_rest_of_a_run_alternates(done + 1, done, done, count, queue, duplex)
}

pub spec fn begins_with_run(queue: [Bool], count: Int) -> Bool {
  0 <= count <= queue.size
    and (count == queue.size or not queue[count])
    and every at in 0..count { queue[at] }
}

// The same, from partway through the run that began with sheet `first`.
proof fn the_rest_of_a_run_alternates(
  first: Int,
  printed: Int,
  fed: Int,
  count: Int,
  queue: [Bool],
  duplex: Int,
) {
  require begins_with_run(queue, count) and duplex >= 1
  require first - 1 <= printed <= fed <= printed + duplex
  require printed == first - 1 or count == 0 or fed - printed >= duplex - 1
  decreases 2 * count + fed - printed

  spec sides = interleaved(printed, fed, queue, duplex)
  spec last = fed + count
  spec sent = (printed - first + 1) + (fed - first + 1)
  spec left = 2 * count + fed - printed
  claim sides.size >= left
  claim every at in 0..left {
    sides[at].face is not :only and place_in_run(sides[at], first, last, duplex) == sent + at
  }

  claim sides[left..] == interleaved(last, last, queue[count..], duplex)

  if count > 0 and fed - printed < duplex {
    the_rest_of_a_run_alternates(first, printed, fed + 1, count - 1, queue[1..], duplex)
  } else if printed < fed {
    the_rest_of_a_run_alternates(first, printed + 1, fed, count, queue, duplex)
  }
}
