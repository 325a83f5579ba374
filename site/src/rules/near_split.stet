// A quick search for a split of an appeal of any size.
//
// It tries each way to reverse a count, and stages a split for each side, by spreading a majority
// of the judges over one line of reasoning as split_room.stet describes.
import ./outline { Issue }
import ./reversal { fewest_changes, with_changes }
import ./split_room { spare_votes }
import ./suggestion { max_ways }
import ./tally { Method, carries, is_split, majority, prevails }
import ./views {
  Cell, Settled, Side, Views, distance, holds, is_allowed, move_unsettled, newly_held, record,
}

// Views that split the counts and are close to the present ones, though not always the closest.
// If some views are settled, it can miss a split.
pub fn near_split(outline: Issue, judges: [Int], views: Views, settled: Settled) -> Views? {
  require not judges.is_empty()
  claim if result is some(found) {
    is_split(outline, judges, found) and is_allowed(settled, views, found)
  }

  // Of the splits that it tries, it takes one with the fewest changes.
  claim every tried in candidates(outline, judges, views, settled) {
    if is_split(outline, judges, tried) {
      result is some(found) and distance(views, found) <= distance(views, tried)
    }
  }

  splits =
    candidates(outline, judges, views, settled).filter(tried => is_split(outline, judges, tried))
  splits.min_by(split => newly_held(views, split).size)
}

fn candidates(outline: Issue, judges: [Int], views: Views, settled: Settled) -> List<Views> {
  require not judges.is_empty()
  claim every tried in result { is_allowed(settled, views, tried) }

  // Reversing one count is often all that it takes, so each suggestion is tried.
  claim every side: Side {
    every method: Method {
      every reversed in reversed_views(method, outline, side, judges, views, settled) {
        result.has(reversed)
      }
    }
  }

  var tried = List<Views>()
  for side in Side.all {
    tried.append(reversed_views(:by_judge, outline, side, judges, views, settled))
    tried.append(reversed_views(:by_issue, outline, side, judges, views, settled))
    if staged_split(outline, side, judges, views, settled) is some(staged) {
      tried.push(without_needless_changes(staged, side, outline, judges, views))
    }
  }

  tried
}

// The views after each of the smallest ways to give `side` this count.
fn reversed_views(
  method: Method,
  outline: Issue,
  side: Side,
  judges: [Int],
  views: Views,
  settled: Settled,
) -> List<Views> {
  require not judges.is_empty()
  claim every reversed in result { is_allowed(settled, views, reversed) }

  fewest_changes(method, outline, side, judges, views, settled, max_ways)
    .map(way => with_changes(views, way, side))
}

// Of the lines that a side can still win, the one with most room for judges to reject a point.
fn roomiest_line(issue: Issue, side: Side, room: Map<Int, Int>) -> List<Int>? {
  if issue.is_point() {
    return if room.has(issue.id) { [issue.id] } else { none }
  }

  lines = issue.parts.filter_map(part => roomiest_line(part, side, room))
  if lines.size < issue.parts_needed(side) { return none }
  lines.sorted_by(line => -line.sum(point => room[point]))[..issue.parts_needed(side)].flatten()
}

// For each point that a side can still win, how many judges could reject it all the same.
fn room_on_points(
  outline: Issue,
  side: Side,
  judges: [Int],
  views: Views,
  settled: Settled,
) -> Map<Int, Int> {
  var room = Map<Int, Int>()
  for point in outline.points() {
    cells = judges.map(judge => Cell { judge, point })
    if cells.count(cell => not settled.has(cell) or views.get(cell) == side)
        >= majority(judges.size) {
      against = cells.count(cell => not settled.has(cell) or views.get(cell) == side.opposite())
      room[point] = min(against, spare_votes(judges.size))
    }
  }

  room
}

// Gives `side` the issue-by-issue count along one line, and has a majority of the judges each
// reject as little of that line as they can, and everything outside it.
fn staged_split(
  outline: Issue,
  side: Side,
  judges: [Int],
  views: Views,
  settled: Settled,
) -> Views? {
  claim if result is some(staged) { is_allowed(settled, views, staged) }

  line = try roomiest_line(outline, side, room_on_points(outline, side, judges, views, settled))
  other = side.opposite()
  var staged = copy views, holdouts = 0
  move_unsettled(
    edit staged,
    judges.flat_map(judge => line.map(point => Cell { judge, point })),
    side,
    settled,
  )
  for judge in readiest(outline, other, judges, views, settled) {
    // The points that can spare this judge's vote, beginning with those that the judge rejects now.
    spare = line
      .filter(
        point => judges.count(each => holds(staged, each, point, side)) > majority(judges.size)
      )
      .sorted_by(point => not holds(views, judge, point, other))
    rejected = outline.points().filter(point => spare.has(point) or not line.has(point))
    var trial = copy staged
    move_unsettled(edit trial, rejected.map(point => Cell { judge, point }), other, settled)
    if not carries(outline, other, [judge], trial) { continue }
    for point in reverse spare {
      cell = Cell { judge, point }
      move_unsettled(edit trial, [cell], side, settled)
      if not carries(outline, other, [judge], trial) {
        move_unsettled(edit trial, [cell], other, settled)
      }
    }

    staged = trial
    holdouts += 1
    if holdouts == majority(judges.size) { return staged }
  }

  none
}

// The judges who could come down on this side, beginning with those who need the fewest changes.
fn readiest(
  outline: Issue,
  side: Side,
  judges: [Int],
  views: Views,
  settled: Settled,
) -> List<Int> {
  costs = judges.filter_map(judge => {
    ways = fewest_changes(:by_issue, outline, side, [judge], views, settled, 1)
    (judge, (try ways.first()).size)
  })

  costs.sorted_by(((_, cost)) => cost).map(((judge, _)) => judge)
}

// Puts back each of the original views that the split can do without. `by_issue` is the side that
// has that count. Putting a view back can only cost the side that it was changed for.
fn without_needless_changes(
  split: Views,
  by_issue: Side,
  outline: Issue,
  judges: [Int],
  original: Views,
) -> Views {
  claim every cell: Cell {
    result.get(cell) == split.get(cell) or result.get(cell) == original.get(cell)
  }

  var kept = copy split
  for cell in newly_held(original, split) {
    side = split[cell]
    method: Method = if side == by_issue { :by_issue } else { :by_judge }
    record(edit kept, cell, original.get(cell))
    if not prevails(method, outline, side, judges, kept) { kept[cell] = side }
  }

  kept
}
