// The saved spool, and how its jobs are looked up. Its parts have the code that changes them.
import server/saved_state
import server/store
import ./imprint { Imprint }
import ./job { Job, Name, SheetNumber, Stop, Ticket }
import ./path { Path, Side, Upcoming }
import ./printer { Printer }
import ./queue
import ./refusal { Refusal }
import ./specs { describes, is_valid }

part state/rules, state/submit, state/collect, state/cancel, state/rush, state/moves

const max_jobs = 10_000

data JobIndexes { name: store.Index<Text> }

JobIndexes is store.Indexes<Int, Job> {
  fn add_keys(edit self, _last_sheet: Int, job: Job) { @name.add_unique(job.ticket.name) }
}

pub type State {
  // A job's key is its last sheet, so the first row from a sheet's number on is that sheet's job.
  jobs: store.Table<Int, Job, store.InMemory, JobIndexes> = store.Table(max_rows: max_jobs),
  pub readonly requested: Size = 0,  // the number of the last sheet of the last job
  pub readonly collected: Size = 0,  // the last sheet that was taken away, with its job
  pub printer: Printer = Printer.new(),
}

pub State is store.Tables

pub const database = saved_state.Database<State>.new()

pub fn State.new() -> State {
  claim is_valid(result) and describes(result, [])

  State {}
}

// ## Jobs

pub fn State.job_named(self, name: Name) -> Job? {
  claim if result is some(job) { job.ticket.name == name }
  claim if result is some(job) and @has_jobs_in_line() { @jobs.row(job.last_sheet()) == job }

  // If the spool holds a job by that name, it's the one that's found.
  claim every key: Int {
    if @jobs.row(key) is some(job) and job.ticket.name == name { result == job }
  }

  (_, job) = try @jobs.find(it => it.name, name)
  job
}

// The first `limit` jobs that don't end before this sheet, in the order of the tray.
pub fn State.jobs_from(self, sheet: SheetNumber, limit: Size) -> List<Job> {
  @jobs.all().from(sheet).limit(limit).values()
}

pub spec fn State.has_jobs_in_line(self) -> Bool {
  queue.is_in_line(@jobs.contents(), @collected, @requested)
}

pub spec fn State.job_ending_at(self, sheet: Int) -> Job? { @jobs.row(sheet) }

pub spec fn State.owner(self, sheet: Int) -> Job? { queue.owner(@jobs.contents(), sheet) }

pub fn State.job_of(self, sheet: Int) -> Job? {
  claim if result is some(job) { job.has_sheet(sheet) }

  // A sheet's job is always found, until it's collected.
  claim if @has_jobs_in_line() {
    result == @owner(sheet) and (result is not none) == (@collected < sheet <= @requested)
  }

  var later = @jobs.all().from(sheet)
  job = (try later.next()).value()
  prove if @has_jobs_in_line() { @jobs.row(job.last_sheet()) == job }
  prove if @has_jobs_in_line() { sheet <= job.last_sheet() }
  prove if @has_jobs_in_line() {
    every key in sheet..job.last_sheet() { @jobs.row(key) is none }
  }

  if job.has_sheet(sheet) { job } else { none }
}

pub fn State.upcoming(self, path: Path) -> Upcoming {
  job = @job_of(path.fed + 1) else return :nothing
  if job.ticket.layout is :one_sided { :one_sided } else { :two_sided }
}

pub fn State.imprint_of(self, side: Side) -> Imprint {
  claim result.sheet == side.sheet and result.face == side.face
  claim if @has_jobs_in_line() { @owner(side.sheet) is some(job) and result.is_right_for(job) }

  job = @job_of(side.sheet) else panic("a sheet that is being sent has a job")
  imprint.of(job, side.sheet, side.face)
}
