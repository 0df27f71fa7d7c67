// The saved spool, and the rules that every change to it has to follow.
import server/saved_state
import server/store
import ./imprint { Imprint }
import ./job { Job, Name, SheetNumber, Ticket }
import ./path { Path, Side, Upcoming }
import ./printer { Printer }
import ./refusal { Refusal }

const max_jobs = 10_000

data JobIndexes { name: store.Index<Text> }

JobIndexes is store.Indexes<Int, Job> {
  fn add_keys(edit self, _last_sheet: Int, job: Job) { @name.add_unique(job.ticket.name) }
}

pub type State {
  // A job's key is its last sheet, so the first row from a sheet's number on is that sheet's job.
  jobs: store.Table<Int, Job, store.InMemory, JobIndexes> = store.Table(max_rows: max_jobs),
  pub readonly requested: Size = 0,  // the number of the last sheet of the newest job
  pub readonly collected: Size = 0,  // the last sheet that was taken away, with its job
  pub printer: Printer = Printer.new(),
}

pub State is store.Tables

pub const database = saved_state.Database<State>.new()

pub fn State.new() -> State { State {} }

pub State is saved_state.Stored {
  // This runs after every change, and nothing is saved if a rule is broken.
  fn rules(before: State, after: State, edit tx: saved_state.Tx) {
    jobs_follow_on = after.jobs.all_changes(
      before.jobs,
      (key, old_job, new_job) => match (old_job, new_job) {
        (none, some(job)) => job.first_sheet == before.requested + 1
          and job.last_sheet() == key
          and key == after.requested
        (some(_), none) => key <= after.collected
        else => false
      },
    )
    tx.guard_rule(
      "a job follows the last one, and stays as it is until it's collected",
      jobs_follow_on,
    )

    tx.guard_rule(
      "only a sheet that was asked for is fed",
      after.printer.path.fed <= after.requested,
    )

    tx.guard_rule(
      "an acknowledged sheet is only redone after a jam",
      after.printer.path.stacked >= (before.printer.jam?.kept else before.printer.path.stacked),
    )

    tx.guard_rule(
      "a collected sheet was acknowledged, and is never redone",
      before.collected
        <= after.collected
        <= (after.printer.jam?.kept else after.printer.path.stacked),
    )
  }
}

// ## Jobs

pub fn State.job_named(self, name: Name) -> Job? {
  (_, job) = try @jobs.find(it => it.name, name)
  job
}

pub fn State.job_of(self, sheet: Int) -> Job? {
  claim if result is some(job) { job.has_sheet(sheet) }

  var later = @jobs.all().from(sheet)
  job = (try later.next()).value()
  if job.has_sheet(sheet) { job } else { none }
}

pub fn State.upcoming(self, path: Path) -> Upcoming {
  job = @job_of(path.fed + 1) else return :nothing
  if job.ticket.layout is :one_sided { :one_sided } else { :two_sided }
}

pub fn State.imprint_of(self, side: Side) -> Imprint {
  job = @job_of(side.sheet) else panic("a sheet that is being sent has a job")
  imprint.of(job, side.sheet, side.face)
}

// Queues a job. A repeat of a ticket gets the job that's already there, so it's safe to retry.
pub fn State.submit(edit self, ticket: Ticket) -> Job {
  if @job_named(ticket.name) is some(existing) {
    if existing.ticket != ticket { fail Refusal.exists }
    return existing
  }

  if @jobs.size() >= max_jobs { fail Refusal.full }
  job = Job { ticket, first_sheet: @requested + 1 }
  @requested = job.last_sheet()
  @jobs.insert(@requested, job)
  job
}

// Forgets the jobs up to this sheet, which someone has taken from the bottom of the tray.
pub fn State.collect(edit self, sheet: SheetNumber) {
  if sheet <= @collected { return }
  @printer.check_not_jammed()
  if sheet > @printer.path.stacked or not @jobs.has(sheet) { fail Refusal.partial }

  for last_sheet in @jobs.all().through(sheet).keys() { @jobs.remove(last_sheet) }
  @collected = sheet
}

// ## Jams

// Returns the sides that redo the discards, up to `limit` of them, by a dry run of the restart.
pub fn State.restart_sequence(self, limit: Size) -> List<Side> {
  jam = @printer.jam else fail Refusal.running
  var path = @printer.path, sides = List<Side>()
  path.restart_after(jam.kept)
  while path.printed < path.discarded and sides.size < limit {
    match path.take_side(@upcoming(path)) {
      :side(side) => sides.push(side)
      :wait => path.acknowledge(path.printed) catch _ {
        panic("a printed sheet can be acknowledged")
      }
      :idle => panic("a discarded sheet has a job")
    }
  }

  sides
}
