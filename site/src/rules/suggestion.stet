// What the page offers to change, and what pressing Apply then does.
import ./appeal { Appeal }
import ./meaning { wins }
import ./reversal { changed_views, fewest_changes, with_changes }
import ./tally { Method }
import ./views { Cell, Side, Views, keeps_settled }

pub const max_ways = 20

// A way carries the appeal that it leads to, so it can't be applied to views that it wasn't worked
// out for.
pub data Way { changes: List<Cell>, applied: Appeal }

// It has no ways if the settled views keep the side from the count.
pub data Suggestion { method: Method, side: Side, ways: List<Way>, has_more_ways: Bool }

// How to reverse a count, or if it has no winner, how to give it to each side.
pub fn suggestions(appeal: Appeal, method: Method) -> List<Suggestion> {
  claim never panics except ["deep recursion"]
  claim every side: Side {
    result.any(each => each.side == side) == (appeal.winner(method) != side)
  }

  claim result.size == if appeal.winner(method) is none { 2 } else { 1 }
  claim every each in result { keeps_its_word(each, appeal, method) }

  winner =
    appeal.winner(method) else return [suggest(appeal, method, :yes), suggest(appeal, method, :no)]
  [suggest(appeal, method, winner.opposite())]
}

spec fn keeps_its_word(suggestion: Suggestion, appeal: Appeal, method: Method) -> Bool {
  (side, ways) = (suggestion.side, suggestion.ways)

  // It's labeled with the count that it was worked out for,
  suggestion.method == method
    // and each of its ways works.
    and (every way in ways { gives_the_count(way, appeal, method, side) })
    // Only settled views can leave it without a way,
    and (if appeal.settled.is_empty() { not ways.is_empty() })
    // and if any unsettled views would do, it has one, and none of its ways is larger.
    and every rival: Views {
      if keeps_settled(appeal.settled, appeal.views, rival)
          and wins(method, appeal.outline, side, appeal.judges(), rival) {
        not ways.is_empty() and every way in ways {
          way.changes.size <= changed_views(appeal.outline, appeal.judges(), appeal.views, rival)
        }
      }
    }
}

spec fn gives_the_count(way: Way, appeal: Appeal, method: Method, side: Side) -> Bool {
  (changes, applied) = (way.changes, way.applied)

  // It gives the count to its side,
  wins(method, applied.outline, side, applied.judges(), applied.views)
    // by changing the views that it lists and nothing else,
    and identical(applied, Appeal { ..appeal, views: applied.views })
    and (every cell: Cell {
      applied.views.get(cell) == if changes.has(cell) { some(side) } else { appeal.views.get(cell) }
    })
    // each of which is a real change,
    and (every cell in changes { appeal.views.get(cell) != side })
    // and it moves no view that's settled.
    and keeps_settled(appeal.settled, appeal.views, applied.views)
}

fn suggest(appeal: Appeal, method: Method, side: Side) -> Suggestion {
  claim result.side == side and keeps_its_word(result, appeal, method)

  found = fewest_changes(
    method,
    appeal.outline,
    side,
    appeal.judges(),
    appeal.views,
    appeal.settled,
    max_ways + 1,
  )
  ways = found[..min(found.size, max_ways)].map(changes => way_for(appeal, changes, side))
  Suggestion { method, side, ways, has_more_ways: found.size > max_ways }
}

fn way_for(appeal: Appeal, changes: [Cell], side: Side) -> Way {
  Way { changes, applied: Appeal { ..appeal, views: with_changes(appeal.views, changes, side) } }
}
