// How the pages of one copy are arranged on its sheets.

pub const max_pages = 100_000

pub type PageCount = Int where 1 <= it <= max_pages

pub table Layout | word: Str   | pages_per_sheet: Int {
  one_sided      | "one-sided" | 1
  two_sided      | "two-sided" | 2
  booklet        | "booklet"   | 4
}

pub fn Layout.sheets_for(self, pages: PageCount) -> PageCount {
  // There's room for every page, and no sheet is spare.
  claim (result - 1) * @pages_per_sheet < pages <= result * @pages_per_sheet

  pages.ceil_div(@pages_per_sheet)
}
