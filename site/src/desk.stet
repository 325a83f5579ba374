// The appeal that's open. Everything that the page shows is worked out from it.
import ./examples
import ./rules/appeal { Appeal }
import ./rules/split { changed_cells }
import ./rules/views { Cell, Side, Views, record }

pub var appeal = examples.ferry()
pub live judges = @appeal.judges()
pub live lines = @appeal.outline.lines()

// The views that the page has just changed on the person's behalf, so that they can find them.
pub var just_changed = List<Cell>()

pub fn change(make_change: fn(edit Appeal)) {
  make_change(edit @appeal)
  @just_changed = []
}

pub fn set_view(cell: Cell, side: Side?) { change(it => record(edit it.views, cell, side)) }

pub fn adopt(views: Views) {
  changed = changed_cells(@appeal.views, views)
  change(it => it.views = copy views)
  @just_changed = changed
}
