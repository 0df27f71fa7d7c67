// A job, and its place in the tray. Sheets are numbered from 1 across all jobs, in the order that
// they belong in the tray, and a sheet keeps its number however often it's redone.
import ./layout { Layout, PageCount }

const max_copies = 100_000
const max_name_size = 64

pub type CopyCount = Int where 1 <= it <= max_copies
pub type SheetNumber = Int where 1 <= it <= 1 << 56

pub type Name = Text where 1 <= it.size <= max_name_size and it.bytes.all(b => is_name_byte(b))

fn is_name_byte(b: u8) -> Bool { b.is_letter() or b.is_digit() or b is '-' | '_' | '.' }

// What a client asked for. Each copy is one set of sheets, and starts on a new sheet.
pub data Ticket {
  name: Name,
  pages: PageCount,
  copies: CopyCount,
  layout: Layout,
  is_stapled: Bool,
}

pub data Job { ticket: Ticket, first_sheet: SheetNumber }

pub fn Job.sheets_per_set(self) -> PageCount { @ticket.layout.sheets_for(@ticket.pages) }

pub fn Job.last_sheet(self) -> Int { @first_sheet + @sheets_per_set() * @ticket.copies - 1 }
