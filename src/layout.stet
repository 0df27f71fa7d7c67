// How the pages of one copy are arranged on its sheets.

pub const max_pages = 100_000

pub type PageCount = Int where 1 <= it <= max_pages

pub table Layout | word: Str   | pages_per_sheet: Int {
  one_sided      | "one-sided" | 1
  two_sided      | "two-sided" | 2
  booklet        | "booklet"   | 4
}

pub fn Layout.sheets_for(self, pages: PageCount) -> PageCount {
  // There's room for every page, and no sheet is spare.
  claim (result - 1) * @pages_per_sheet < pages <= result * @pages_per_sheet

  pages.ceil_div(@pages_per_sheet)
}

// A one-sided sheet has just the face `only`.
pub type Face = only | front | back

pub fn Layout.faces(self) -> List<Face> {
  if self is :one_sided { [:only] } else { [:front, :back] }
}

// Returns the pages on one face, from left to right, with none for a blank. `leaf` counts the
// sheets of one copy from 1, and a booklet's first is its outermost.
pub fn Layout.pages_on(self, pages: PageCount, leaf: PageCount, face: Face) -> List<Int?> {
  require leaf <= @sheets_for(pages)
  require @faces().has(face)

  claim @reads_in_order(pages, leaf, face, result)

  padded = @sheets_for(pages) * @pages_per_sheet
  odd = 2 * leaf - 1
  even = 2 * leaf
  numbers: List<Int> = match (self, face) {
    (:one_sided, _) => [leaf]
    (:two_sided, :back) => [even]
    (:two_sided, _) => [odd]
    (:booklet, :back) => [even, padded + 1 - even]
    (:booklet, _) => [padded + 1 - odd, odd]
  }

  numbers.map(page => if page <= pages { some(page) } else { none })
}

// ## How a copy is read

// **Reading order.** Wherever a reader finds their nth page on this face, page n is printed, and
// blanks come only after the last page. No page is printed anywhere else, and nor is one that the
// job doesn't have.
pub spec fn Layout.reads_in_order(
  self,
  pages: PageCount,
  leaf: Int,
  face: Face,
  slots: [Int?],
) -> Bool {
  sheets = @sheets_for(pages)
  has_its_pages = every n in 1..sheets * @pages_per_sheet + 1 {
    spot = where_reader_looks(self, sheets, n)
    if spot.leaf == leaf and spot.face == face {
      spot.slot < slots.size
        and (if n <= pages {
          slots[spot.slot] is some(page) and page == n
        } else {
          slots[spot.slot] is none
        })
    }
  }

  has_no_others = every slot, printed in slots {
    if printed is some(page) {
      spot = where_reader_looks(self, sheets, page)
      1 <= page <= pages and spot.leaf == leaf and spot.face == face and spot.slot == slot
    }
  }

  has_its_pages and has_no_others and slots.size == if self is :booklet { 2 } else { 1 }
}

// **No spare sheet.** The reader's way in passes a page on every sheet, whatever `pages_per_sheet`
// says.
pub proof fn every_sheet_has_a_page(layout: Layout, pages: PageCount, leaf: PageCount) {
  require leaf <= layout.sheets_for(pages)

  spec page = if layout is :one_sided { leaf } else { 2 * leaf - 1 }
  claim page <= pages and where_reader_looks(layout, layout.sheets_for(pages), page).leaf == leaf
}

spec data Spot { leaf: Int, face: Face, slot: Int }

// Where someone who leafs through a finished copy finds their nth page. In a booklet they go in
// to the center fold, a sheet at a time, and then come back out over the other halves.
spec fn where_reader_looks(layout: Layout, sheets: Int, n: Int) -> Spot {
  claim if 1 <= n <= sheets * layout.pages_per_sheet {
    1 <= result.leaf <= sheets and 0 <= result.slot and layout.faces().has(result.face)
  }

  turns = (n - 1) / 2
  is_right_hand = n % 2 == 1
  slot = if is_right_hand { 1 } else { 0 }
  match layout {
    :one_sided => Spot { leaf: n, face: :only, slot: 0 }
    :two_sided => Spot {
      leaf: turns + 1,
      face: if is_right_hand { :front } else { :back },
      slot: 0,
    }
    :booklet if turns < sheets => Spot {
      leaf: turns + 1,
      face: if is_right_hand { :front } else { :back },
      slot,
    }
    :booklet => Spot {
      leaf: 2 * sheets - turns,
      face: if is_right_hand { :back } else { :front },
      slot,
    }
  }
}
