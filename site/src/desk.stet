// The appeal that's open. Everything that the page shows is worked out from it.
import ./examples
import ./rules/appeal { Appeal }
import ./rules/views { Cell, Side, record }

pub var appeal = examples.ferry()
pub live judges = @appeal.judges()
pub live lines = @appeal.outline.lines()

pub fn change(make_change: fn(edit Appeal)) { make_change(edit @appeal) }

pub fn set_view(cell: Cell, side: Side?) { change(it => record(edit it.views, cell, side)) }
