// What goes on one side of a sheet, which is all that a SIDE line tells the printer.
import ./job { Job, Position, SheetNumber, Ticket }
import ./layout { Face }

pub data Imprint {
  sheet: SheetNumber,
  face: Face,
  ticket: Ticket,
  position: Position,
  pages: List<Int?>,  // from left to right, with none for a blank
  has_staple: Bool,
}

pub fn of(job: Job, sheet: SheetNumber, face: Face) -> Imprint {
  require job.has_sheet(sheet) and job.ticket.layout.faces().has(face)

  claim result.sheet == sheet and result.face == face and result.is_right_for(job)

  ticket = job.ticket
  position = job.position_of(sheet)
  pages = ticket.layout.pages_on(ticket.pages, position.leaf, face)

  // The staple goes in when a set's last sheet reaches the tray.
  has_staple = ticket.is_stapled and position.leaf == ticket.sheets_per_set() and face is not :front
  Imprint { sheet, face, ticket, position, pages, has_staple }
}

// This is what the job's owner wants on this side of this sheet.
pub spec fn Imprint.is_right_for(self, job: Job) -> Bool {
  opaque
  layout = job.ticket.layout
  last_face: Face = if layout is :one_sided { :only } else { :back }
  ends_a_copy = @sheet + 1 == job.sheet_at(@position.set + 1, 1) and @face == last_face

  @ticket == job.ticket
    and job.is_at(@sheet, @position)
    and (@face is :only) == (layout is :one_sided)
    and layout.reads_in_order(job.ticket.pages, @position.leaf, @face, @pages)
    and @has_staple == (job.ticket.is_stapled and ends_a_copy)
}
