// What happens to the real paper, which the server never sees. These are only for claims.
// A pile is every sheet that's in the tray, from the bottom up, and then every sheet that's in the
// printer, oldest first.
import ./imprint { Imprint }
import ./job { Job }
import ./path { Path }
import ./recovery { Discard }

// One piece of paper, and what has been printed on it.
pub spec data Paper { first: Imprint, back: Imprint? }

pub spec fn Paper.sheet(self) -> Int { @first.sheet }

pub spec fn Paper.is_whole(self) -> Bool { @first.face is :only or @back is not none }

// All that's on the paper is what this job wants there.
pub spec fn Paper.is_right_for(self, job: Job) -> Bool {
  @first.face is not :back and @first.is_right_for(job) and match @back {
    some(back) => back.face is :back and back.sheet == @sheet() and back.is_right_for(job)
    none => true
  }
}

// A first side takes a new piece of paper, and a back goes on the oldest one that's waiting for it,
// whichever sheet it was meant for.
pub spec fn with_side(pile: [Paper], side: Imprint) -> [Paper] {
  if side.face is not :back { return pile + [Paper { first: side, back: none }] }
  at = pile.find_where(paper => not paper.is_whole()) else return pile
  pile.with_item_at(at, Paper { ..pile[at], back: side })
}

pub spec fn is_listed(sheet: Int, discards: [Discard]) -> Bool {
  discards.any(run => run.first <= sheet <= run.last)
}

pub spec fn without(pile: [Paper], discards: [Discard]) -> [Paper] {
  pile.filter(paper => not is_listed(paper.sheet(), discards))
}

// The pile is sheets 1 to `count`, each one once, in order and with all of its sides.
pub spec fn is_perfect(pile: [Paper], count: Int) -> Bool {
  pile.size == count and every at, paper in pile { paper.sheet() == at + 1 and paper.is_whole() }
}

// The path's counters tell the truth about the pile.
pub spec fn is_tracked(pile: [Paper], path: Path) -> Bool {
  pile.size == path.fed and every at, paper in pile {
    paper.sheet() == at + 1 and paper.is_whole() == (at < path.printed)
  }
}

// So whatever has been acknowledged is right.
pub proof fn the_tray_is_perfect(pile: [Paper], path: Path) {
  require is_tracked(pile, path)

  claim is_perfect(pile[..path.stacked], path.stacked)
}

// Discards that list exactly the sheets above `kept` leave exactly the sheets up to it.
pub proof fn discards_take_the_top(pile: [Paper], path: Path, discards: [Discard], kept: Int) {
  require is_tracked(pile, path) and 0 <= kept <= path.stacked
  require every sheet: Int { is_listed(sheet, discards) == (kept < sheet <= path.fed) }

  claim without(pile, discards) == pile[..kept]
  claim is_perfect(without(pile, discards), kept)

  prove pile == pile[..kept] + pile[kept..]
}
