// What happens to the real paper, which the server never sees. These are only for claims.
// A pile is every sheet that's in the tray, from the bottom up, and then every sheet that's in the
// printer, oldest first.
import ./path { Path, Side }
import ./recovery { Discard }

pub spec data Paper { sheet: Int, is_whole: Bool }

// A first side takes a new piece of paper, and a back finishes the one that has its front.
pub spec fn with_side(pile: [Paper], side: Side) -> [Paper] {
  match side.face {
    :only => pile + [Paper { sheet: side.sheet, is_whole: true }]
    :front => pile + [Paper { sheet: side.sheet, is_whole: false }]
    :back => pile.map(paper => if paper.sheet == side.sheet {
      Paper { ..paper, is_whole: true }
    } else {
      paper
    })
  }
}

pub spec fn is_listed(sheet: Int, discards: [Discard]) -> Bool {
  discards.any(run => run.first <= sheet <= run.last)
}

pub spec fn without(pile: [Paper], discards: [Discard]) -> [Paper] {
  pile.filter(paper => not is_listed(paper.sheet, discards))
}

// The pile is sheets 1 to `count`, each one once, in order and with all of its sides.
pub spec fn is_perfect(pile: [Paper], count: Int) -> Bool {
  pile.size == count and every at, paper in pile { paper.sheet == at + 1 and paper.is_whole }
}

// The path's counters tell the truth about the pile.
pub spec fn is_tracked(pile: [Paper], path: Path) -> Bool {
  pile.size == path.fed and every at, paper in pile {
    paper.sheet == at + 1 and paper.is_whole == (at < path.printed)
  }
}

// So whatever has been acknowledged is right.
pub proof fn the_tray_is_perfect(pile: [Paper], path: Path) {
  require is_tracked(pile, path)

  claim is_perfect(pile[..path.stacked], path.stacked)
}

// Discards that list exactly the sheets above `kept` leave exactly the sheets up to it.
pub proof fn discards_take_the_top(pile: [Paper], path: Path, discards: [Discard], kept: Int) {
  require is_tracked(pile, path) and 0 <= kept <= path.stacked
  require every sheet: Int { is_listed(sheet, discards) == (kept < sheet <= path.fed) }

  claim is_perfect(without(pile, discards), kept)

  prove pile == pile[..kept] + pile[kept..]
}
