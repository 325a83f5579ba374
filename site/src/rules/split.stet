// Changing views until the two counts name different winners. A small appeal gets the exact search,
// and any other gets the near one.
import ./exact_split { fewest_moves, is_small }
import ./near_split { near_split }
import ./outline { Issue }
import ./reversal { changed_views }
import ./tally { is_split }
import ./views { Settled, Views, distance, is_allowed, keeps_settled, move_unsettled, newly_held }

// Views that split the counts without moving a settled one.
pub fn find_split(outline: Issue, judges: [Int], views: Views, settled: Settled) -> Views? {
  require not judges.is_empty()
  claim if result is some(found) {
    is_split(outline, judges, found) and is_allowed(settled, views, found)
  }

  // On a small appeal it misses none, and none has fewer changes.
  claim every rival: Views {
    if judges.size <= 5
        and outline.points().size <= 12
        and keeps_settled(settled, views, rival)
        and is_split(outline, judges, rival) {
      result is some(found)
        and distance(views, found) <= changed_views(outline, judges, views, rival)
    }
  }

  if not is_small(outline, judges) { return near_split(outline, judges, views, settled) }
  moves = try fewest_moves(outline, judges, views, settled)
  var found = copy views
  for move in moves { move_unsettled(edit found, [move.cell], move.side, settled) }
  if not is_split(outline, judges, found) or newly_held(views, found).size > moves.size {
    panic("the search's moves make a split")
  }

  found
}

// Whether some views are settled, and are known to leave no split.
pub fn is_ruled_out(outline: Issue, judges: [Int], views: Views, settled: Settled) -> Bool {
  require not judges.is_empty()
  claim every rival: Views {
    if result and keeps_settled(settled, views, rival) { not is_split(outline, judges, rival) }
  }

  // This is asked after every change, so the quick search goes first.
  not settled.is_empty()
    and is_small(outline, judges)
    and near_split(outline, judges, views, settled) is none
    and fewest_moves(outline, judges, views, settled) is none
}
