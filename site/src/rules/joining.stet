// One judge going along with another.
import ./appeal { Appeal }
import ./outline { has_point }
import ./settling { changes_only_unsettled_views, views_of_judge }
import ./views { Cell, record }

// The judge's views that differed from the colleague's: those that were changed, and those that
// were kept because they're settled.
pub data Joining { changed: Set<Cell>, kept: Set<Cell> }

// The judge takes the colleague's view of each point in the table, unless their own is settled.
pub fn join(edit appeal: Appeal, judge: Int, colleague: Int) -> Joining {
  claim every point: Int {
    spec own = Cell { judge, point }
    appeal.views.get(own)
      == if has_point(appeal.outline, point) and not appeal.settled.has(own) {
        (old appeal.views).get(Cell { judge: colleague, point })
      } else {
        (old appeal.views).get(own)
      }
  }

  // No settled view moves, and nor does any other judge's.
  claim changes_only_unsettled_views(old appeal, appeal)
  claim every cell: Cell {
    cell.judge == judge or appeal.views.get(cell) == (old appeal.views).get(cell)
  }

  // It reports just the views that did change, and just those on which the two still differ.
  claim every cell: Cell {
    result.changed.has(cell) == (appeal.views.get(cell) != (old appeal.views).get(cell))
  }

  claim every cell: Cell {
    result.kept.has(cell)
      == (cell.judge == judge
        and has_point(appeal.outline, cell.point)
        and appeal.views.get(cell)
          != appeal.views.get(Cell { judge: colleague, point: cell.point }))
  }

  claim if result.changed.is_empty() { identical(appeal, old appeal) }

  differing = views_of_judge(appeal, judge)
    .filter(cell => appeal.views.get(cell) != appeal.views.get(Cell { ..cell, judge: colleague }))
  changed = differing.filter(cell => not appeal.settled.has(cell))
  kept = differing.filter(cell => appeal.settled.has(cell))
  for at, cell in changed {
    invariant every each: Cell {
      spec source = if changed[..at].has(each) { Cell { ..each, judge: colleague } } else { each }
      appeal.views.get(each) == (old appeal.views).get(source)
    }

    side = appeal.views.get(Cell { ..cell, judge: colleague })
    record(edit appeal.views, cell, side)
  }

  Joining { changed: Set.of(changed), kept: Set.of(kept) }
}
