// What the page offers to change, and what pressing Apply then does.
import ./appeal { Appeal }
import ./meaning { wins }
import ./reversal { changed_views, fewest_changes, with_changes }
import ./tally { Method }
import ./views { Cell, Side, Views }

// A suggestion carries the appeal that it leads to, so it can't be applied to views that it wasn't
// worked out for.
pub data Suggestion { method: Method, side: Side, changes: List<Cell>, applied: Appeal }

// The way to reverse a count, or if it has no winner, the way to settle it for each side.
pub fn suggestions(appeal: Appeal, method: Method) -> List<Suggestion> {
  claim never panics except ["deep recursion"]
  claim every side: Side {
    result.any(each => each.side == side) == (appeal.winner(method) != side)
  }

  claim result.size == if appeal.winner(method) is none { 2 } else { 1 }
  claim every each in result { keeps_its_word(each, appeal, method) }

  winner =
    appeal.winner(method) else return [suggest(appeal, method, :yes), suggest(appeal, method, :no)]
  [suggest(appeal, method, winner.opposite())]
}

spec fn keeps_its_word(suggestion: Suggestion, appeal: Appeal, method: Method) -> Bool {
  (side, changes, applied) = (suggestion.side, suggestion.changes, suggestion.applied)

  // It's labeled with the count that it was worked out for,
  suggestion.method == method
    // and gives that count to its side,
    and wins(method, applied.outline, side, applied.judges(), applied.views)
    // by changing the views that it lists and nothing else,
    and identical(applied, Appeal { ..appeal, views: applied.views })
    and (every cell: Cell {
      applied.views.get(cell) == if changes.has(cell) { some(side) } else { appeal.views.get(cell) }
    })
    // each of which is a real change,
    and (every cell in changes { appeal.views.get(cell) != side })
    // and no fewer changes would do.
    and every rival: Views {
      if wins(method, appeal.outline, side, appeal.judges(), rival) {
        changes.size <= changed_views(appeal.outline, appeal.judges(), appeal.views, rival)
      }
    }
}

fn suggest(appeal: Appeal, method: Method, side: Side) -> Suggestion {
  claim result.side == side and keeps_its_word(result, appeal, method)

  changes = fewest_changes(method, appeal.outline, side, appeal.judges(), appeal.views)
  applied = Appeal { ..appeal, views: with_changes(appeal.views, changes, side) }
  Suggestion { method, side, changes, applied }
}
