// A job, and its place in the tray. Sheets are numbered from 1 across all jobs, in the order that
// they belong in the tray, and a sheet keeps its number however often it's redone.
import ./layout { Layout, PageCount }

const max_copies = 100_000
const max_name_size = 64

pub type CopyCount = Int where 1 <= it <= max_copies
pub type SheetNumber = Int where 1 <= it <= 1 << 56

pub type Name = Text where 1 <= it.size <= max_name_size and it.bytes.all(b => is_name_byte(b))

fn is_name_byte(b: u8) -> Bool { b.is_letter() or b.is_digit() or b is '-' | '_' | '.' }

// What a client asked for. Each copy is one set of sheets, and starts on a new sheet.
pub data Ticket {
  name: Name,
  pages: PageCount,
  copies: CopyCount,
  layout: Layout,
  is_stapled: Bool,
}

pub fn Ticket.sheets_per_set(self) -> PageCount {
  claim (result - 1) * @layout.pages_per_sheet < @pages <= result * @layout.pages_per_sheet

  @layout.sheets_for(@pages)
}

pub data Job { ticket: Ticket, first_sheet: SheetNumber }

// Each copy is whole before the next one begins.
pub spec fn Job.sheet_at(self, set: Int, leaf: Int) -> Int {
  @first_sheet + (set - 1) * @ticket.sheets_per_set() + (leaf - 1)
}

pub fn Job.last_sheet(self) -> Int {
  claim result == @sheet_at(@ticket.copies, @ticket.sheets_per_set()) and result >= @first_sheet

  @first_sheet + @ticket.sheets_per_set() * @ticket.copies - 1
}

pub fn Job.has_sheet(self, sheet: Int) -> Bool { @first_sheet <= sheet <= @last_sheet() }

// Where a sheet comes in its job. Both count from 1.
pub data Position { set: CopyCount, leaf: PageCount }

pub spec fn Job.is_at(self, sheet: Int, position: Position) -> Bool {
  position.set <= @ticket.copies
    and position.leaf <= @ticket.sheets_per_set()
    and sheet == @sheet_at(position.set, position.leaf)
}

pub fn Job.position_of(self, sheet: SheetNumber) -> Position {
  require @has_sheet(sheet)

  claim @is_at(sheet, result)

  earlier = sheet - @first_sheet
  per_set = @ticket.sheets_per_set()
  Position { set: earlier / per_set + 1, leaf: earlier % per_set + 1 }
}
