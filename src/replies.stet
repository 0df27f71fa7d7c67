// The text of the replies. README.md explains each field.
import ./job { Job, SheetNumber }
import ./layout { Face }
import ./path { Side }
import ./printer { Step }
import ./refusal { Refusal }
import ./state { State }

// Damage low in the tray can cost millions of sheets. The sides that aren't listed come by NEXT
// like the others.
const max_listed_sides = 1_000

pub fn status(state: State) -> Text {
  path = state.printer.path
  counts = "collected={state.collected} stacked={path.stacked} fed={path.fed}"
  condition = if state.printer.jam is none { "running" } else { "jammed" }
  printer = "next={state.printer.steps + 1} shape={path.shape.capacity},{path.shape.duplex}"
  "STATUS {condition} {counts} requested={state.requested} {printer}"
}

pub fn recovery(state: State) -> Text {
  jam = state.printer.jam else fail Refusal.running
  path = state.printer.path
  var lines: List<Text> = ["RECOVERY keep={jam.kept}"]
  for run in jam.discards(path) {
    lines.push("DISCARD {run.place.name} sheets={run.first}-{run.last} {run.reason.word}")
  }

  last = path.last_begun()
  if jam.kept < last { lines.push("RESEND sheets={jam.kept + 1}-{last}") }
  sequence = state.restart_sequence(max_listed_sides + 1)
  for index, resent in sequence.first_items(max_listed_sides) {
    lines.push(side(state, index + 1, resent))
  }

  if sequence.size > max_listed_sides { lines.push("MORE") }

  lines.push("END")
  lines.join("\n")
}

pub fn side(state: State, step: Step, side: Side) -> Text {
  job = state.job_of(side.sheet) else panic("a sheet that is being sent has a job")
  staple = if side.face is :front { "" } else { staple_mark(job, side.sheet) }
  "SIDE {step} {sheet_fields(job, side.sheet)} {face_field(job, side.sheet, side.face)}{staple}"
}

pub fn sheet(state: State, number: SheetNumber) -> Text {
  job = state.job_of(number) else fail Refusal.missing
  faces = job.ticket.layout.faces().map(face => face_field(job, number, face))
  "SHEET {sheet_fields(job, number)} {faces.join(" ")}{staple_mark(job, number)}"
}

fn sheet_fields(job: Job, number: SheetNumber) -> Text {
  position = job.position_of(number)
  copy_field = "copy={position.set}/{job.ticket.copies}"
  "sheet={number} job={job.ticket.name} {copy_field} leaf={position.leaf}/{job.sheets_per_set()}"
}

fn face_field(job: Job, number: SheetNumber, face: Face) -> Text {
  pages = job.ticket.layout.pages_on(job.ticket.pages, job.position_of(number).leaf, face)
  words = pages.map(page => if page is some(n) { "{n}" } else { "blank" })
  "{face.name}={words.join(",")}"
}

fn staple_mark(job: Job, number: SheetNumber) -> Str {
  if job.staples_after(number) { " staple" } else { "" }
}
