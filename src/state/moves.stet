// Moves jobs to other sheets, for a cancel or a rush.
part of state

// Adds `offset` to the sheet numbers of the jobs on sheets `first` to `last`. A negative one moves
// them up. The caller has to have freed the sheets that they move onto.
fn State.shift_jobs(edit self, first: Int, last: Int, offset: Int) {
  spec was = (old @jobs).contents()
  spec has_room = queue.has_room_to_shift(was, first, last, offset)
  claim if has_room { queue.is_shifted(was, @jobs.contents(), first, last, offset) }

  keys = @jobs.keys_in(:between(first, last + 1))
  for done in 0..keys.size {
    // The jobs that ended on sheets `low` to `high` have moved.
    spec low = if offset <= 0 {
      first
    } else if done == 0 {
      last + 1
    } else {
      keys[keys.size - done]
    }

    spec high = if offset > 0 { last } else if done == 0 { first - 1 } else { keys[done - 1] }

    invariant if has_room { queue.is_shifted(was, @jobs.contents(), low, high, offset) }

    // The job that's nearest to the free sheets goes first, so each one's new key is free.
    key = if offset > 0 { keys[keys.size - 1 - done] } else { keys[done] }
    prove first <= key <= last and if offset > 0 { key < low } else { high < key }
    prove every other in key + 1..low { was.get(other) is none }
    prove every other in high + 1..key { was.get(other) is none }

    job = @jobs.get(key) else panic("a job stays where it is until its turn")
    prove if has_room { was.get(key) == job }
    @jobs.remove(key)
    @jobs.insert(key + offset, job.moved_to(job.first_sheet + offset))
  }
}
