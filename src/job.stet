// A job, and its place in the tray. Sheets are numbered from 1 across all jobs, in the order that
// they belong in the tray, and a sheet keeps its number however often it's redone.
import ./layout { Layout, PageCount }

const max_copies = 100_000
const max_name_size = 64

pub type CopyCount = Int where 1 <= it <= max_copies
pub type SheetNumber = Int where 1 <= it <= 1 << 56

pub type Name = Text where 1 <= it.size <= max_name_size and it.bytes.all(b => is_name_byte(b))

fn is_name_byte(b: u8) -> Bool { b.is_letter() or b.is_digit() or b is '-' | '_' | '.' }

// What a client asked for. Each copy is one set of sheets, and starts on a new sheet.
pub data Ticket {
  name: Name,
  pages: PageCount,
  copies: CopyCount,
  layout: Layout,
  is_stapled: Bool,
}

pub data Job { ticket: Ticket, first_sheet: SheetNumber }

pub fn Job.sheets_per_set(self) -> PageCount { @ticket.layout.sheets_for(@ticket.pages) }

pub fn Job.last_sheet(self) -> Int { @first_sheet + @sheets_per_set() * @ticket.copies - 1 }

pub fn Job.has_sheet(self, sheet: Int) -> Bool { @first_sheet <= sheet <= @last_sheet() }

// Where a sheet comes in its job. Both count from 1.
pub data Position { set: CopyCount, leaf: PageCount }

pub fn Job.position_of(self, sheet: SheetNumber) -> Position {
  require @has_sheet(sheet)

  // Each copy is whole before the next one begins.
  claim result.set <= @ticket.copies and result.leaf <= @sheets_per_set()
  claim sheet == @first_sheet + (result.set - 1) * @sheets_per_set() + (result.leaf - 1)

  earlier = sheet - @first_sheet
  Position { set: earlier / @sheets_per_set() + 1, leaf: earlier % @sheets_per_set() + 1 }
}

// The staple goes in when a set's last sheet reaches the tray.
pub fn Job.staples_after(self, sheet: SheetNumber) -> Bool {
  @ticket.is_stapled and @position_of(sheet).leaf == @sheets_per_set()
}
