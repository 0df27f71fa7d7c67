// The saved spool, and how its jobs are looked up.
import server/saved_state
import server/store
import ./imprint { Imprint }
import ./job { Job, Name, SheetNumber, Stop, Ticket }
import ./path { Path, Side, Upcoming }
import ./printer { Printer }
import ./queue
import ./refusal { Refusal }
import ./specs { describes, is_valid }

part state/rules

const max_jobs = 10_000

data JobIndexes { name: store.Index<Text> }

JobIndexes is store.Indexes<Int, Job> {
  fn add_keys(edit self, _last_sheet: Int, job: Job) { @name.add_unique(job.ticket.name) }
}

pub type State {
  // A job's key is its last sheet, so the first row from a sheet's number on is that sheet's job.
  jobs: store.Table<Int, Job, store.InMemory, JobIndexes> = store.Table(max_rows: max_jobs),
  pub readonly requested: Size = 0,  // the number of the last sheet of the last job
  pub readonly collected: Size = 0,  // the last sheet that was taken away, with its job
  pub printer: Printer = Printer.new(),
}

pub State is store.Tables

pub const database = saved_state.Database<State>.new()

pub fn State.new() -> State {
  claim is_valid(result) and describes(result, [])

  State {}
}

// ## Jobs

pub fn State.job_named(self, name: Name) -> Job? {
  claim if result is some(job) { job.ticket.name == name }
  claim if result is some(job) and @has_jobs_in_line() { @jobs.row(job.last_sheet()) == job }

  // If the spool holds a job by that name, it's the one that's found.
  claim every key: Int {
    if @jobs.row(key) is some(job) and job.ticket.name == name { result == job }
  }

  (_, job) = try @jobs.find(it => it.name, name)
  job
}

// The first `limit` jobs that don't end before this sheet, in the order of the tray.
pub fn State.jobs_from(self, sheet: SheetNumber, limit: Size) -> List<Job> {
  @jobs.all().from(sheet).limit(limit).values()
}

pub spec fn State.has_jobs_in_line(self) -> Bool {
  queue.is_in_line(@jobs.contents(), @collected, @requested)
}

pub spec fn State.job_ending_at(self, sheet: Int) -> Job? { @jobs.row(sheet) }

pub spec fn State.owner(self, sheet: Int) -> Job? { queue.owner(@jobs.contents(), sheet) }

pub fn State.job_of(self, sheet: Int) -> Job? {
  claim if result is some(job) { job.has_sheet(sheet) }

  // A sheet's job is always found, until it's collected.
  claim if @has_jobs_in_line() {
    result == @owner(sheet) and (result is not none) == (@collected < sheet <= @requested)
  }

  var later = @jobs.all().from(sheet)
  job = (try later.next()).value()
  prove if @has_jobs_in_line() { @jobs.row(job.last_sheet()) == job }
  prove if @has_jobs_in_line() { sheet <= job.last_sheet() }
  prove if @has_jobs_in_line() {
    every key in sheet..job.last_sheet() { @jobs.row(key) is none }
  }

  if job.has_sheet(sheet) { job } else { none }
}

pub fn State.upcoming(self, path: Path) -> Upcoming {
  job = @job_of(path.fed + 1) else return :nothing
  if job.ticket.layout is :one_sided { :one_sided } else { :two_sided }
}

pub fn State.imprint_of(self, side: Side) -> Imprint {
  claim result.sheet == side.sheet and result.face == side.face
  claim if @has_jobs_in_line() { @owner(side.sheet) is some(job) and result.is_right_for(job) }

  job = @job_of(side.sheet) else panic("a sheet that is being sent has a job")
  imprint.of(job, side.sheet, side.face)
}

// Queues a job. A repeat of a ticket gets the job that's already there, unless that has lost
// sheets.
pub fn State.submit(edit self, ticket: Ticket) -> Job {
  claim match (old self).job_named(ticket.name) {
    some(existing) => if existing.ticket != ticket {
      fails :exists
    } else if existing.canceled > 0 {
      fails :canceled
    } else {
      succeeds and result == existing
    }
    none => if (old @jobs).size() >= max_jobs { fails :full } else { succeeds }
  }

  // **The whole job.** New or not, a job that's accepted has every sheet of every copy in the
  // spool.
  claim if succeeds {
    result.ticket == ticket
      and result.last_sheet() + 1 - result.first_sheet == ticket.copies * ticket.sheets_per_set()
  }

  claim if (old self).has_jobs_in_line() and succeeds {
    every sheet in result.first_sheet..result.last_sheet() + 1 { @owner(sheet) == result }
  }

  // A new job gets the sheets after the last one's, and every other sheet keeps its job.
  claim if succeeds and (old self).job_named(ticket.name) is none {
    result.ticket == ticket
      and result.first_sheet == old @requested + 1
      and @requested == result.last_sheet()
  } else {
    identical(self, old self)
  }

  claim if (old self).has_jobs_in_line() { @has_jobs_in_line() }
  claim if (old self).has_jobs_in_line() and succeeds {
    every sheet: Int {
      @owner(sheet)
        == if old @requested < sheet <= @requested { some(result) } else { (old self).owner(sheet) }
    }
  }

  if @job_named(ticket.name) is some(existing) {
    if existing.ticket != ticket { fail Refusal.exists }
    if existing.canceled > 0 { fail Refusal.canceled }
    return existing
  }

  if @jobs.size() >= max_jobs { fail Refusal.full }
  job = Job { ticket, first_sheet: @requested + 1 }
  @requested = job.last_sheet()
  @jobs.insert(@requested, job)
  job
}

// Forgets the jobs up to this sheet, which someone has taken from the bottom of the tray.
pub fn State.collect(edit self, sheet: SheetNumber) {
  // Outside a jam, any job that's all in the tray can be collected, and later jobs are untouched.
  claim if (old self).has_jobs_in_line() and sheet > old @collected {
    ends_a_job = (old self).owner(sheet)?.last_sheet() == sheet
    succeeds == (@printer.jam is none and sheet <= @printer.path.stacked and ends_a_job)
  }

  claim if succeeds { @collected == max(old @collected, sheet) } else { identical(self, old self) }
  claim if (old self).has_jobs_in_line() { @has_jobs_in_line() }
  claim if (old self).has_jobs_in_line() {
    every later: Int {
      if later > @collected { @owner(later) == (old self).owner(later) }
    }
  }

  if sheet <= @collected { return }
  @printer.check_not_jammed()
  if sheet > @printer.path.stacked or not @jobs.has(sheet) { fail Refusal.partial }

  _ = @jobs.remove_range(:before(sheet + 1))
  @collected = sheet
}

// Takes sheets that aren't begun from the end of a job, and returns what's left of it.
pub fn State.cancel(edit self, name: Name, stop: Stop) -> Job? {
  spec was_in_line = (old self).has_jobs_in_line()
  spec named = (old self).job_named(name)
  claim if named is none { fails :missing } else { succeeds }
  claim identical(@printer, old @printer) and @collected == old @collected
  claim if fails or @requested >= old @requested { identical(self, old self) }
  claim if was_in_line { @has_jobs_in_line() }

  // The job ends where its owner wants, and `requested` falls to match.
  claim if succeeds and named is some(job) {
    lost = old @requested - @requested
    end = job.last_sheet() - lost
    job.should_end_at(end, @printer.path.last_begun(), stop)
      and (lost == 0 or end >= @printer.path.last_begun())
      and match result {
        some(rest) => rest.is_start_of(job, lost)
        none => end < job.first_sheet
      }
  }

  claim if was_in_line and named is some(job) and @requested < old @requested {
    queue.is_cut((old @jobs).contents(), @jobs.contents(), job, old @requested - @requested)
  }

  claim if was_in_line and @printer.path.last_begun() <= old @requested {
    @printer.path.last_begun() <= @requested and specs.keeps_what_is_begun(old self, self)
  }

  claim if was_in_line and @requested < old @requested {
    every key: Int {
      if @jobs.row(key) != (old @jobs).row(key) { fits_a_cancel(old self, self, key) }
    }
  }

  // **Other jobs.** Earlier jobs stay as they are, and later ones move up with all their sheets.
  claim if was_in_line and succeeds and named is some(job) {
    lost = old @requested - @requested
    every sheet: Int {
      if sheet < job.first_sheet {
        @owner(sheet) == (old self).owner(sheet)
      } else if sheet <= job.last_sheet() - lost {
        @owner(sheet) == result
      } else {
        queue.has_moved((old self).owner(sheet + lost), @owner(sheet), lost)
      }
    }
  }

  // **Whole copies.** Without `now`, a job that loses any sheets is left with no part of a copy.
  claim if succeeds
      and stop is :after_copy
      and @requested < old @requested
      and result is some(rest) {
    (rest.last_sheet() + 1 - rest.first_sheet) % rest.ticket.sheets_per_set() == 0
  }

  job = @job_named(name) else fail Refusal.missing
  count = job.sheets_to_cancel(@printer.path.last_begun(), stop)
  if count == 0 { return job }

  left = job.shortened(count)
  @jobs.remove(job.last_sheet())
  if left is some(rest) { @jobs.insert(rest.last_sheet(), rest) }
  @move_up(job.last_sheet(), count)

  // Without this step, the prover needs its longer search.
  prove if was_in_line { @has_jobs_in_line() } by {
    queue.a_cut_leaves_no_gap(
      (old @jobs).contents(),
      @jobs.contents(),
      @collected,
      old @requested,
      job,
      count,
    )
  }

  left
}

// Closes the gap of `count` sheets that ends at sheet `gap_end`. The earliest job goes first, so
// each one's new key is free.
fn State.move_up(edit self, gap_end: Int, count: Size) {
  spec was = (old @jobs).contents()
  spec has_gap = count > 0 and every key: Int {
    if gap_end - count < key <= gap_end or key > old @requested { was.get(key) is none }
  }

  claim @requested == old @requested - count
  claim if has_gap {
    every key: Int {
      if key > gap_end - count {
        queue.has_moved(was.get(key + count), @jobs.contents().get(key), count)
      } else {
        @jobs.contents().get(key) == was.get(key)
      }
    }
  }

  keys = @jobs.keys_in(:between(gap_end + 1, @requested + 1))
  for done, key in keys {
    // The jobs up to this sheet have moved, and the gap is behind them.
    spec reached = if done == 0 { gap_end } else { keys[done - 1] }

    invariant if has_gap {
      every other: Int {
        if other <= gap_end - count or other > reached {
          @jobs.contents().get(other) == was.get(other)
        } else if other <= reached - count {
          queue.has_moved(was.get(other + count), @jobs.contents().get(other), count)
        } else {
          @jobs.contents().get(other) is none
        }
      }
    }

    job = @jobs.get(key) else panic("a job stays where it is until its turn")
    @jobs.remove(key)
    @jobs.insert(key - count, job.moved_up(count))
  }

  @requested -= count
}

// Moves a queued job ahead of all the other queued jobs, and returns it in its new place.
pub fn State.rush(edit self, name: Name) -> Job {
  spec was_valid = is_valid(old self)
  spec named = (old self).job_named(name)
  spec begun = (old self).printer.path.last_begun()
  claim match named {
    some(job) => if job.first_sheet <= begun { fails :busy } else { succeeds }
    none => fails :missing
  }

  claim identical(@printer, old @printer)
  claim @collected == old @collected and @requested == old @requested
  claim if fails or named == result { identical(self, old self) }
  claim if was_valid { @has_jobs_in_line() }
  claim if was_valid { specs.keeps_what_is_begun(old self, self) }

  // **The place.** It follows the last job that has begun, or else goes to the front. Unless
  // discards are waiting to be begun again, that's the job with sheet `fed`.
  claim if was_valid and succeeds {
    result.first_sheet - 1 == ((old self).owner(begun)?.last_sheet() else @collected)
  }

  // **Every job.** The rushed job and those that it passes move whole, and the rest stay.
  claim if was_valid and succeeds and named is some(job) {
    result.is_moved_from(job, job.first_sheet - result.first_sheet)
      and queue.is_rushed((old @jobs).contents(), @jobs.contents(), job, result.first_sheet)
  }

  claim if was_valid {
    every key: Int {
      if @jobs.row(key) != (old @jobs).row(key) { fits_a_rush(old self, self, key) }
    }
  }

  job = @job_named(name) else fail Refusal.missing
  if @printer.progress_of(job) is not :queued { fail Refusal.busy }
  place = @first_queued_sheet()
  if job.first_sheet == place { return job }

  rushed = job.moved_to(place)
  @jobs.remove(job.last_sheet())
  @move_back(place, job.first_sheet, job.sheet_count())
  @jobs.insert(rushed.last_sheet(), rushed)
  prove if was_valid {
    queue.is_rushed((old @jobs).contents(), @jobs.contents(), job, place)
  }

  prove if was_valid { @has_jobs_in_line() } by {
    queue.a_rush_leaves_no_gap(
      (old @jobs).contents(),
      @jobs.contents(),
      @collected,
      @requested,
      job,
      place,
    )
  }

  prove every key: Int {
    if was_valid and @jobs.row(key) != (old @jobs).row(key) { fits_a_rush(old self, self, key) }
  } by {
    if was_valid { a_rush_fits(old self, self, job, place, key) }
  }

  rushed
}

// The sheet after the last job that has begun. That's the job with sheet `fed`, unless a jam has
// left later jobs with discards to redo, which have to keep their numbers.
fn State.first_queued_sheet(self) -> SheetNumber {
  claim if @has_jobs_in_line() {
    result - 1 == (@owner(@printer.path.last_begun())?.last_sheet() else @collected)
  }

  claim if is_valid(self) {
    queue.is_first_start(@jobs.contents(), @collected, @printer.path.last_begun(), result)
  }

  begun = @printer.path.last_begun()
  (@job_of(begun)?.last_sheet() else @collected) + 1
}

// Moves the jobs from sheet `first` on into the gap of `count` sheets that starts at `gap_start`.
// The latest job goes first, so each one's new key is free.
fn State.move_back(edit self, first: Int, gap_start: Int, count: Size) {
  spec was = (old @jobs).contents()
  spec has_gap = count > 0
    and first <= gap_start
    and every key in gap_start..gap_start + count { was.get(key) is none }
  claim if has_gap {
    queue.is_moved_back(was, @jobs.contents(), first, gap_start, count)
  }

  keys = @jobs.keys_in(:between(first, gap_start))
  for left, key in reverse keys {
    // The jobs from this sheet on have moved, and the gap is ahead of them.
    spec reached = if left == keys.size { gap_start } else { keys[left] }

    invariant if has_gap {
      queue.is_moved_back(was, @jobs.contents(), reached, gap_start, count)
    }

    spec next = if left + 1 == keys.size { gap_start } else { keys[left + 1] }
    prove key < next <= gap_start
    prove every other in key + 1..next { was.get(other) is none }
    job = @jobs.get(key) else panic("a job stays where it is until its turn")
    prove if has_gap { was.get(key) == job }
    @jobs.remove(key)
    @jobs.insert(key + count, job.moved_to(job.first_sheet + count))
  }
}
