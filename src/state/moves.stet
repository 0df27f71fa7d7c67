// Moves jobs to other sheets, for a cancel or a rush.
part of state

// Closes the gap of `count` sheets that ends at sheet `gap_end`. The earliest job goes first, so
// each one's new key is free.
fn State.move_up(edit self, gap_end: Int, count: Size) {
  spec was = (old @jobs).contents()
  spec has_gap = count > 0 and every key: Int {
    if gap_end - count < key <= gap_end or key > old @requested { was.get(key) is none }
  }

  claim @requested == old @requested - count
  claim if has_gap {
    every key: Int {
      if key > gap_end - count {
        queue.has_moved(was.get(key + count), @jobs.contents().get(key), count)
      } else {
        @jobs.contents().get(key) == was.get(key)
      }
    }
  }

  keys = @jobs.keys_in(:between(gap_end + 1, @requested + 1))
  for done, key in keys {
    // The jobs up to this sheet have moved, and the gap is behind them.
    spec reached = if done == 0 { gap_end } else { keys[done - 1] }

    invariant if has_gap {
      every other: Int {
        if other <= gap_end - count or other > reached {
          @jobs.contents().get(other) == was.get(other)
        } else if other <= reached - count {
          queue.has_moved(was.get(other + count), @jobs.contents().get(other), count)
        } else {
          @jobs.contents().get(other) is none
        }
      }
    }

    job = @jobs.get(key) else panic("a job stays where it is until its turn")
    @jobs.remove(key)
    @jobs.insert(key - count, job.moved_up(count))
  }

  @requested -= count
}

// Moves the jobs from sheet `first` on into the gap of `count` sheets that starts at `gap_start`.
// The latest job goes first, so each one's new key is free.
fn State.move_back(edit self, first: Int, gap_start: Int, count: Size) {
  spec was = (old @jobs).contents()
  spec has_gap = count > 0
    and first <= gap_start
    and every key in gap_start..gap_start + count { was.get(key) is none }
  claim if has_gap {
    queue.is_moved_back(was, @jobs.contents(), first, gap_start, count)
  }

  keys = @jobs.keys_in(:between(first, gap_start))
  for left, key in reverse keys {
    // The jobs from this sheet on have moved, and the gap is ahead of them.
    spec reached = if left == keys.size { gap_start } else { keys[left] }

    invariant if has_gap {
      queue.is_moved_back(was, @jobs.contents(), reached, gap_start, count)
    }

    spec next = if left + 1 == keys.size { gap_start } else { keys[left + 1] }
    prove key < next <= gap_start
    prove every other in key + 1..next { was.get(other) is none }
    job = @jobs.get(key) else panic("a job stays where it is until its turn")
    prove if has_gap { was.get(key) == job }
    @jobs.remove(key)
    @jobs.insert(key + count, job.moved_to(job.first_sheet + count))
  }
}
