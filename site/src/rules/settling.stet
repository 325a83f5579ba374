// Settling views, and the changes by hand that have to leave them alone.
import ./appeal { Appeal }
import ./outline { has_point }
import ./views { Cell, Side, keeps_settled, record }

// A judge's views in the table. Those that are set aside under a heading aren't among them.
pub fn views_of_judge(appeal: Appeal, judge: Int) -> List<Cell> {
  claim every cell: Cell {
    result.has(cell) == (cell.judge == judge and has_point(appeal.outline, cell.point))
  }

  appeal.outline.points().map(point => Cell { judge, point })
}

pub fn views_of_point(appeal: Appeal, point: Int) -> List<Cell> {
  appeal.judges().map(judge => Cell { judge, point })
}

pub fn are_settled(appeal: Appeal, cells: [Cell]) -> Bool {
  cells.all(cell => appeal.settled.has(cell))
}

// The counts and the opinions are worked out from the outline, the bench and the views.
spec fn changes_only_marks(before: Appeal, after: Appeal) -> Bool {
  identical(after, Appeal { ..before, settled: after.settled })
}

pub spec fn changes_only_unsettled_views(before: Appeal, after: Appeal) -> Bool {
  identical(after, Appeal { ..before, views: after.views })
    and keeps_settled(before.settled, before.views, after.views)
}

// Settles these views, or unsettles them if they're all settled.
pub fn toggle(edit appeal: Appeal, cells: [Cell]) {
  claim changes_only_marks(old appeal, appeal)
  claim every cell: Cell {
    appeal.settled.has(cell)
      == if cells.has(cell) {
        any other in cells { not (old appeal.settled).has(other) }
      } else {
        (old appeal.settled).has(cell)
      }
  }

  if are_settled(appeal, cells) {
    appeal.settled.remove_all(Set.of(cells))
  } else {
    appeal.settled.extend(cells)
  }
}

pub fn unsettle_all(edit appeal: Appeal) {
  claim changes_only_marks(old appeal, appeal) and appeal.settled.is_empty()

  appeal.settled.clear()
}

pub fn set_view(edit appeal: Appeal, cell: Cell, side: Side?) {
  claim changes_only_unsettled_views(old appeal, appeal)
  claim appeal.settled.has(cell) or appeal.views.get(cell) == side
  claim every other: Cell {
    other == cell or appeal.views.get(other) == (old appeal.views).get(other)
  }

  if not appeal.settled.has(cell) { record(edit appeal.views, cell, side) }
}

pub fn clear_views(edit appeal: Appeal) {
  claim changes_only_unsettled_views(old appeal, appeal)
  claim every cell, _ in appeal.views { appeal.settled.has(cell) }

  appeal.views.retain((cell, _) => appeal.settled.has(cell))
}
