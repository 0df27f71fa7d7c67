// How the spool's jobs share out the sheets, for claims. A job's key is its last sheet.
import ./job { Job }

// The jobs have the sheets after `collected` and up to `requested`, with no gap and no overlap.
pub spec fn is_in_line(jobs: SpecMap<Int, Job>, collected: Size, requested: Size) -> Bool {
  opaque
  (requested == collected or jobs.get(requested) is not none) and every key: Int {
    if jobs.get(key) is some(job) {
      collected < job.first_sheet
        and key == job.last_sheet()
        and key <= requested
        and (job.first_sheet - 1 == collected or jobs.get(job.first_sheet - 1) is not none)
        and every inner in job.first_sheet..key { jobs.get(inner) is none }
    }
  }
}

// The job that has this sheet, by a search of them all.
pub spec fn owner(jobs: SpecMap<Int, Job>, sheet: Int) -> Job? {
  opaque

  claim if result is some(job) {
    any key: Int { jobs.get(key) == job and job.first_sheet <= sheet <= key }
  }

  jobs.entry_list().first_where(entry => entry.value.first_sheet <= sheet <= entry.key)?.value
}

// Every sheet that was requested and isn't collected has a job, which is all still in the spool.
pub proof fn each_sheet_has_a_job(
  jobs: SpecMap<Int, Job>,
  collected: Size,
  requested: Size,
  sheet: Int,
) {
  require is_in_line(jobs, collected, requested)

  about is_in_line(jobs, collected, requested), owner(jobs, sheet)

  decreases max(requested - sheet, 0)

  claim (owner(jobs, sheet) is not none) == (collected < sheet <= requested)
  claim if owner(jobs, sheet) is some(job) {
    collected < job.first_sheet <= sheet <= job.last_sheet() <= requested
      and jobs.get(job.last_sheet()) == job
  }

  // A sheet that doesn't end a job has the same job as the next sheet.
  if collected < sheet <= requested and not jobs.has(sheet) {
    each_sheet_has_a_job(jobs, collected, requested, sheet + 1)
  }
}

// ## Moving jobs

// There's a job now just if there was one, and it has moved up by `count` sheets, or back if that's
// negative.
pub spec fn has_moved(was: Job?, now: Job?, count: Int) -> Bool {
  match (was, now) {
    (some(before), some(after)) => after.is_moved_from(before, count)
    (none, none) => true
    else => false
  }
}

// No job ends on the sheets that those from `first` to `last` would move over.
pub spec fn has_room_to_shift(jobs: SpecMap<Int, Job>, first: Int, last: Int, offset: Int) -> Bool {
  every key: Int {
    if first + offset <= key < first or last < key <= last + offset { jobs.get(key) is none }
  }
}

// The jobs that ended on sheets `first` to `last` have moved by `offset`, and that's all.
pub spec fn is_shifted(
  before: SpecMap<Int, Job>,
  after: SpecMap<Int, Job>,
  first: Int,
  last: Int,
  offset: Int,
) -> Bool {
  every key: Int {
    if first <= key - offset <= last {
      has_moved(before.get(key - offset), after.get(key), -offset)
    } else if first <= key <= last {
      after.get(key) is none
    } else {
      after.get(key) == before.get(key)
    }
  }
}

// ## Canceling

// `job` has lost its last `count` sheets, the jobs after it have moved up, and that's all.
pub spec fn is_cut(
  before: SpecMap<Int, Job>,
  after: SpecMap<Int, Job>,
  job: Job,
  count: Int,
) -> Bool {
  end = job.last_sheet() - count
  before.get(job.last_sheet()) == job
    and count > 0
    and end >= job.first_sheet - 1
    and every key: Int {
      if key > end {
        has_moved(before.get(key + count), after.get(key), count)
      } else if key == end and end >= job.first_sheet {
        after.get(key) is some(rest) and rest.is_start_of(job, count)
      } else {
        after.get(key) == before.get(key)
      }
    }
}

pub proof fn a_cut_leaves_no_gap(
  before: SpecMap<Int, Job>,
  after: SpecMap<Int, Job>,
  collected: Size,
  requested: Size,
  job: Job,
  count: Size,
) {
  require is_in_line(before, collected, requested) and is_cut(before, after, job, count)

  claim count <= requested and is_in_line(after, collected, requested - count)
}

// ## Rushing

// `place` is the first sheet after `begun` where a job could start.
pub spec fn is_first_start(
  jobs: SpecMap<Int, Job>,
  collected: Int,
  begun: Int,
  place: Int,
) -> Bool {
  begun < place and (place - 1 == collected or jobs.get(place - 1) is not none) and every key: Int {
    if jobs.get(key) is some(job) {
      (job.first_sheet > begun) == (job.first_sheet >= place)
        and (job.first_sheet >= place) == (key >= place)
    }
  }
}

// `job` now starts at sheet `place`, the jobs that it passed have moved back, and that's all.
pub spec fn is_rushed(
  before: SpecMap<Int, Job>,
  after: SpecMap<Int, Job>,
  job: Job,
  place: Int,
) -> Bool {
  count = job.last_sheet() - job.first_sheet + 1
  end = place + count - 1
  before.get(job.last_sheet()) == job and place <= job.first_sheet and every key: Int {
    if key < place or key > job.last_sheet() {
      after.get(key) == before.get(key)
    } else if key < end {
      after.get(key) is none
    } else if key == end {
      has_moved(job, after.get(key), job.first_sheet - place)
    } else {
      has_moved(before.get(key - count), after.get(key), -count)
    }
  }
}

pub proof fn a_rush_leaves_no_gap(
  before: SpecMap<Int, Job>,
  after: SpecMap<Int, Job>,
  collected: Size,
  requested: Size,
  job: Job,
  place: Int,
) {
  require is_in_line(before, collected, requested) and is_rushed(before, after, job, place)
  require place - 1 == collected or before.get(place - 1) is not none

  claim is_in_line(after, collected, requested)
}

// **Nobody else loses out.** Any two other jobs are still there with all their sheets, and the one
// that was ahead still is.
pub proof fn a_rush_keeps_the_others_in_order(
  before: SpecMap<Int, Job>,
  after: SpecMap<Int, Job>,
  collected: Size,
  requested: Size,
  job: Job,
  place: Int,
  ahead: Job,
  behind: Job,
) {
  require is_in_line(before, collected, requested) and is_rushed(before, after, job, place)
  require before.get(ahead.last_sheet()) == ahead and before.get(behind.last_sheet()) == behind
  require ahead != job and behind != job and ahead.last_sheet() < behind.first_sheet

  claim any first: Int {
    any second: Int {
      first < second
        and has_moved(ahead, after.get(first), ahead.last_sheet() - first)
        and has_moved(behind, after.get(second), behind.last_sheet() - second)
    }
  }
}
