// A job, and its place in the tray. Sheets are numbered from 1 across all jobs, in the order that
// they belong in the tray. Once a sheet is begun, it keeps its number however often it's redone.
import server/store
import ./layout { Layout, PageCount }

const max_copies = 100_000
const max_name_size = 64

pub type CopyCount = Int where 1 <= it <= max_copies
pub type SheetNumber = Int where 1 <= it <= 1 << 56

pub type Name = Text where 1 <= it.size <= max_name_size and it.bytes.all(b => is_name_byte(b))

fn is_name_byte(b: u8) -> Bool { b.is_letter() or b.is_digit() or b is '-' | '_' | '.' }

// What a client asked for. Each copy is one set of sheets, and starts on a new sheet.
pub data Ticket {
  name: Name,
  pages: PageCount,
  copies: CopyCount,
  layout: Layout,
  is_stapled: Bool,
}

pub fn Ticket.sheets_per_set(self) -> PageCount {
  claim (result - 1) * @layout.pages_per_sheet < @pages <= result * @layout.pages_per_sheet

  @layout.sheets_for(@pages)
}

pub data Job {
  ticket: Ticket,
  first_sheet: SheetNumber,
  canceled_sheets: Size = 0,  // how many sheets have been taken from its end
} where canceled_sheets < ticket.sheets_per_set() * ticket.copies

pub Job is store.Row { canceled_sheets as "canceled" }

// Each copy is whole before the next one begins.
pub spec fn Job.sheet_at(self, set: Int, leaf: Int) -> Int {
  @first_sheet + (set - 1) * @ticket.sheets_per_set() + (leaf - 1)
}

pub fn Job.last_sheet(self) -> Int {
  claim result == @sheet_at(@ticket.copies, @ticket.sheets_per_set()) - @canceled_sheets
  claim result >= @first_sheet

  @first_sheet + @ticket.sheets_per_set() * @ticket.copies - 1 - @canceled_sheets
}

pub fn Job.sheet_count(self) -> Size { @last_sheet() - @first_sheet + 1 }

pub fn Job.has_sheet(self, sheet: Int) -> Bool { @first_sheet <= sheet <= @last_sheet() }

// Where a sheet comes in its job. Both count from 1.
pub data Position { set: CopyCount, leaf: PageCount }

pub spec fn Job.is_at(self, sheet: Int, position: Position) -> Bool {
  position.set <= @ticket.copies
    and position.leaf <= @ticket.sheets_per_set()
    and sheet == @sheet_at(position.set, position.leaf)
}

pub fn Job.position_of(self, sheet: SheetNumber) -> Position {
  require @has_sheet(sheet)

  claim @is_at(sheet, result)

  earlier = sheet - @first_sheet
  per_set = @ticket.sheets_per_set()
  Position { set: earlier / per_set + 1, leaf: earlier % per_set + 1 }
}

// ## Canceling

// Where a cancel stops a job that has begun.
pub type Stop = after_copy | now

pub fn Job.is_canceled(self) -> Bool { @canceled_sheets > 0 }

// Where the owner wants a canceled job to end. That's before its first sheet, if it's to be
// removed.
pub spec fn Job.should_end_at(self, end: Int, begun: Int, stop: Stop) -> Bool {
  if begun < @first_sheet { return end == @first_sheet - 1 }
  if stop is :now or begun >= @last_sheet() { return end == min(begun, @last_sheet()) }

  set = (begun - @first_sheet) / @ticket.sheets_per_set() + 1
  end == min(@sheet_at(set + 1, 1) - 1, @last_sheet())
}

// `rest` is this job without its last `lost` sheets. None of those was begun, and it ends where it
// should.
pub spec fn Job.is_stopped_as(self, rest: Job?, lost: Int, begun: Int, stop: Stop) -> Bool {
  end = @last_sheet() - lost
  @should_end_at(end, begun, stop) and (lost == 0 or end >= begun) and match rest {
    some(job) => job.is_start_of(self, lost)
    none => end < @first_sheet
  }
}

pub spec fn Job.has_only_whole_copies(self) -> Bool {
  (@last_sheet() + 1 - @first_sheet) % @ticket.sheets_per_set() == 0
}

// How many sheets a cancel takes from this job's end, if the sheets up to `begun` are begun.
pub fn Job.sheets_to_cancel(self, begun: Size, stop: Stop) -> Size {
  spec end = @last_sheet() - result
  claim @should_end_at(end, begun, stop)
  claim end >= @first_sheet - 1 and (result == 0 or end >= begun)
  claim if stop is :after_copy and result > 0 {
    (end + 1 - @first_sheet) % @ticket.sheets_per_set() == 0
  }

  if begun < @first_sheet { return @sheet_count() }
  if begun >= @last_sheet() { return 0 }

  last = match stop {
    :after_copy => begun + @ticket.sheets_per_set() - @position_of(begun).leaf
    :now => begun
  }

  // An earlier cancel may have cut this copy short.
  @last_sheet() - min(last, @last_sheet())
}

// What's left of this job without its last `count` sheets, which is none if that's all of them.
pub fn Job.shortened(self, count: Size) -> Job? {
  claim (result is none) == (@last_sheet() - count < @first_sheet)
  claim if result is some(rest) { rest.is_start_of(self, count) }

  if @last_sheet() - count < @first_sheet { return none }
  Job { ..self, canceled_sheets: @canceled_sheets + count }
}

pub spec fn Job.is_start_of(self, was: Job, count: Int) -> Bool {
  @ticket == was.ticket
    and @first_sheet == was.first_sheet
    and @last_sheet() == was.last_sheet() - count
    and @canceled_sheets == was.canceled_sheets + count
}

// ## Moving

pub fn Job.moved_to(self, first_sheet: SheetNumber) -> Job {
  claim result.is_moved_from(self, @first_sheet - first_sheet)

  Job { ..self, first_sheet }
}

pub spec fn Job.is_moved_from(self, was: Job, count: Int) -> Bool {
  @ticket == was.ticket
    and @first_sheet == was.first_sheet - count
    and @last_sheet() == was.last_sheet() - count
    and @canceled_sheets == was.canceled_sheets
}
