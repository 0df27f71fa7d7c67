// The text of the replies. README.md explains each field.
import ./imprint { Imprint }
import ./job { Job, Name, SheetNumber, Ticket }
import ./order { turn_of }
import ./path { Side }
import ./printer { Step }
import ./refusal { Refusal }
import ./restart
import ./specs { is_valid, owed }
import ./state { State }

// Damage low in the tray can cost millions of sheets. The sides that aren't listed come by NEXT
// like the others.
const max_listed_sides = 1_000

const max_listed_jobs = 1_000

pub fn ok_with_sheets(job: Job) -> Text { "OK sheets={job.first_sheet}-{job.last_sheet()}" }

pub fn canceled(left: Job?) -> Text { ok_with_sheets(left else return "OK removed") }

pub fn status(state: State) -> Text {
  path = state.printer.path
  counts = "collected={state.collected} stacked={path.stacked} fed={path.fed}"
  condition = if state.printer.jam is none { "running" } else { "jammed" }
  printer = "next={state.printer.steps + 1} shape={path.shape.capacity},{path.shape.duplex}"
  "STATUS {condition} {counts} requested={state.requested} {printer}"
}

pub fn job(state: State, name: Name) -> Text {
  job_line(state, state.job_named(name) else fail Refusal.missing)
}

pub fn jobs(state: State, from: SheetNumber) -> Text {
  found = state.jobs_from(from, max_listed_jobs + 1)
  var lines = found.first_items(max_listed_jobs).map(listed => job_line(state, listed))
  if found.size > max_listed_jobs { lines.push("MORE") }
  lines.push("END")
  lines.join("\n")
}

fn job_line(state: State, listed: Job) -> Text {
  Ticket { name, pages, copies, layout, is_stapled } = listed.ticket
  ticket = "{name} {pages} {copies} {layout.word}{if is_stapled { " stapled" } else { "" }}"
  sheets = "sheets={listed.first_sheet}-{listed.last_sheet()}"
  progress = state.printer.progress_of(listed)
  "JOB {ticket} {sheets} {progress.name}{if listed.is_canceled() { " canceled" } else { "" }}"
}

pub fn recovery(state: State) -> Text {
  claim succeeds == (state.printer.jam is not none)

  jam = state.printer.jam else fail Refusal.running
  path = state.printer.path
  var lines: List<Text> = ["RECOVERY keep={jam.kept}"]
  for run in jam.discards(path) {
    lines.push("DISCARD {run.place.name} sheets={run.first}-{run.last} {run.reason.word}")
  }

  last = path.last_begun()
  if jam.kept < last { lines.push("RESEND sheets={jam.kept + 1}-{last}") }
  lines.append(restart_lines(state))
  lines.push("END")
  lines.join("\n")
}

fn restart_lines(state: State) -> List<Text> {
  // These are the lines that NEXT will give for the sides that are owed, as far as they're listed.
  spec listed = min(owed(state).size, max_listed_sides)
  claim if succeeds and is_valid(state) {
    result.size >= listed and every at in 0..listed {
      any resent: Side {
        turn_of(resent) == owed(state)[at] and result[at] == side(at + 1, state.imprint_of(resent))
      }
    }
  }

  claim if succeeds and is_valid(state) {
    if listed < owed(state).size {
      result.size == listed + 1 and result[listed] == "MORE"
    } else {
      result.size == listed
    }
  }

  sequence = restart.sequence(state, max_listed_sides + 1)
  var lines = List<Text>()
  for at, resent in sequence.first_items(max_listed_sides) {
    invariant lines.size == at and every done in 0..at {
      lines[done] == side(done + 1, state.imprint_of(sequence[done]))
    }

    lines.push(side(at + 1, state.imprint_of(resent)))
  }

  if sequence.size > max_listed_sides { lines.push("MORE") }
  lines
}

pub fn side(step: Step, imprint: Imprint) -> Text {
  "SIDE {step} {sheet_fields(imprint)} {face_fields(imprint)}"
}

pub fn sheet(state: State, number: SheetNumber) -> Text {
  job = state.job_of(number) else fail Refusal.missing
  imprints = job.ticket.layout.faces().map(face => imprint.of(job, number, face))
  "SHEET {sheet_fields(imprints[0])} {imprints.map(face_fields).join(" ")}"
}

fn sheet_fields(imprint: Imprint) -> Text {
  Imprint { ticket, position, .. } = imprint
  copy_field = "copy={position.set}/{ticket.copies}"
  leaf_field = "leaf={position.leaf}/{ticket.sheets_per_set()}"
  "sheet={imprint.sheet} job={ticket.name} {copy_field} {leaf_field}"
}

fn face_fields(imprint: Imprint) -> Text {
  words = imprint.pages.map(page => if page is some(n) { "{n}" } else { "blank" })
  "{imprint.face.name}={words.join(",")}{if imprint.has_staple { " staple" } else { "" }}"
}
