// Changing views until the two counts name different winners.
//
// In a split, a side wins every point of some line of reasoning, yet a majority of the judges
// reject that line, each at one point or another. A point can only spare a minority, so the line
// has to be long enough to spread those judges over.
import ./meaning { only_one_side_wins, takes }
import ./outline { Issue }
import ./reversal { changed_views, fewest_changes, with_changes }
import ./exact_split { fewest_moves, is_small }
import ./suggestion { max_ways }
import ./tally { Method, carries, is_split, majority, prevails }
import ./views { Cell, Settled, Side, Views, distance, holds, keeps_settled, newly_held, record }

part split_lemmas

// Whether any views at all could split this bench over this outline.
pub fn can_split(outline: Issue, bench_size: Size) -> Bool {
  // When the page says that no views can split the counts, none can.
  claim every judges: List<Int> {
    every views: Views {
      if judges.size == bench_size and is_split(outline, judges, views) { result }
    }
  }

  for_yes = longest_line(outline, :yes)
  for_no = longest_line(outline, :no)
  prove every judges: List<Int> {
    every views: Views {
      if judges.size == bench_size and is_split(outline, judges, views) {
        has_room(for_yes, bench_size) or has_room(for_no, bench_size)
      }
    }
  } by {
    prove every judge in judges {
      not (takes(outline, :yes, [judge], views) and takes(outline, :no, [judge], views))
    } by {
      only_one_side_wins(:by_issue, outline, [judge], views)
    }
  }

  has_room(for_yes, bench_size) or has_room(for_no, bench_size)
}

// Views that split the counts without moving a settled one.
pub fn find_split(outline: Issue, judges: [Int], views: Views, settled: Settled) -> Views? {
  require not judges.is_empty()
  claim if result is some(found) {
    is_split(outline, judges, found) and is_allowed(settled, views, found)
  }

  // On a small appeal it misses none, and none has fewer changes.
  claim every rival: Views {
    if judges.size <= 5
        and outline.points().size <= 12
        and keeps_settled(settled, views, rival)
        and is_split(outline, judges, rival) {
      result is some(found)
        and distance(views, found) <= changed_views(outline, judges, views, rival)
    }
  }

  if not is_small(outline, judges) { return near_split(outline, judges, views, settled) }
  moves = try fewest_moves(outline, judges, views, settled)
  var found = copy views
  for move in moves { move_unsettled(edit found, [move.cell], move.side, settled) }
  if not is_split(outline, judges, found) or newly_held(views, found).size > moves.size {
    panic("the search's moves make a split")
  }

  found
}

// Whether some views are settled, and are known to leave no split.
pub fn is_ruled_out(outline: Issue, judges: [Int], views: Views, settled: Settled) -> Bool {
  require not judges.is_empty()
  claim every rival: Views {
    if result and keeps_settled(settled, views, rival) { not is_split(outline, judges, rival) }
  }

  // This is asked after every change, so the quick search goes first.
  not settled.is_empty()
    and is_small(outline, judges)
    and near_split(outline, judges, views, settled) is none
    and fewest_moves(outline, judges, views, settled) is none
}

// Views that split the counts and are close to the present ones, though not always the closest.
// If some views are settled, it can miss a split.
fn near_split(outline: Issue, judges: [Int], views: Views, settled: Settled) -> Views? {
  require not judges.is_empty()
  claim if result is some(found) {
    is_split(outline, judges, found) and is_allowed(settled, views, found)
  }

  // Of the splits that it tries, it takes one with the fewest changes.
  claim every tried in candidates(outline, judges, views, settled) {
    if is_split(outline, judges, tried) {
      result is some(found) and distance(views, found) <= distance(views, tried)
    }
  }

  splits =
    candidates(outline, judges, views, settled).filter(tried => is_split(outline, judges, tried))
  splits.min_by(split => newly_held(views, split).size)
}

// No settled view moves. Nor is anyone's view taken away, so `newly_held` has all the changes.
spec fn is_allowed(settled: Settled, before: Views, after: Views) -> Bool {
  keeps_settled(settled, before, after) and every cell: Cell {
    if before.has(cell) { after.has(cell) }
  }
}

fn candidates(outline: Issue, judges: [Int], views: Views, settled: Settled) -> List<Views> {
  require not judges.is_empty()
  claim every tried in result { is_allowed(settled, views, tried) }

  // Reversing one count is often all that it takes, so each suggestion is tried.
  claim every side: Side {
    every method: Method {
      every reversed in reversed_views(method, outline, side, judges, views, settled) {
        result.has(reversed)
      }
    }
  }

  var tried = List<Views>()
  for side in Side.all {
    tried.append(reversed_views(:by_judge, outline, side, judges, views, settled))
    tried.append(reversed_views(:by_issue, outline, side, judges, views, settled))
    if staged_split(outline, side, judges, views, settled) is some(staged) {
      tried.push(without_needless_changes(staged, side, outline, judges, views))
    }
  }

  tried
}

fn reversed_views(
  method: Method,
  outline: Issue,
  side: Side,
  judges: [Int],
  views: Views,
  settled: Settled,
) -> List<Views> {
  require not judges.is_empty()
  claim every reversed in result { is_allowed(settled, views, reversed) }

  fewest_changes(method, outline, side, judges, views, settled, max_ways)
    .map(way => with_changes(views, way, side))
}

// The most points that a side can need all at once, so that losing any one of them loses the issue.
fn longest_line(issue: Issue, side: Side) -> List<Int> {
  claim always_limits_holdouts(result.size, issue, side)

  if issue.is_point() { return [issue.id] }
  lines = issue.parts.map(part => longest_line(part, side))
  spec unranked = lines
  ranked = lines.sorted_by(line => -line.size)
  proof the_longest_lines_limit_holdouts(issue, side, unranked, ranked)
  end_to_end(ranked[..issue.parts_needed(side)])
}

fn end_to_end(lines: [List<Int>]) -> List<Int> {
  claim result.size == lines.sum(line => line.size)

  lines.flatten()
}

fn spare_votes(bench_size: Size) -> Int { bench_size - majority(bench_size) }

fn has_room(line: [Int], bench_size: Size) -> Bool {
  line.size * spare_votes(bench_size) >= majority(bench_size)
}

// Of the lines that a side can still win, the one with most room for judges to reject a point.
fn roomiest_line(issue: Issue, side: Side, room: Map<Int, Int>) -> List<Int>? {
  if issue.is_point() {
    return if room.has(issue.id) { [issue.id] } else { none }
  }

  lines = issue.parts.filter_map(part => roomiest_line(part, side, room))
  if lines.size < issue.parts_needed(side) { return none }
  end_to_end(lines.sorted_by(line => -line.sum(point => room[point]))[..issue.parts_needed(side)])
}

// For each point that a side can still win, how many judges could reject it all the same.
fn room_on_points(
  outline: Issue,
  side: Side,
  judges: [Int],
  views: Views,
  settled: Settled,
) -> Map<Int, Int> {
  var room = Map<Int, Int>()
  for point in outline.points() {
    cells = judges.map(judge => Cell { judge, point })
    if cells.count(cell => not settled.has(cell) or views.get(cell) == side)
        >= majority(judges.size) {
      against = cells.count(cell => not settled.has(cell) or views.get(cell) == side.opposite())
      room[point] = min(against, spare_votes(judges.size))
    }
  }

  room
}

fn move_unsettled(edit views: Views, cells: [Cell], side: Side, settled: Settled) {
  claim is_allowed(settled, old views, views)

  for cell in cells {
    if not settled.has(cell) { views[cell] = side }
  }
}

// Gives `side` the issue-by-issue count along one line, and has a majority of the judges each
// reject as little of that line as they can, and everything outside it.
fn staged_split(
  outline: Issue,
  side: Side,
  judges: [Int],
  views: Views,
  settled: Settled,
) -> Views? {
  claim if result is some(staged) { is_allowed(settled, views, staged) }

  line = try roomiest_line(outline, side, room_on_points(outline, side, judges, views, settled))
  other = side.opposite()
  var staged = copy views, holdouts = 0
  move_unsettled(
    edit staged,
    judges.flat_map(judge => line.map(point => Cell { judge, point })),
    side,
    settled,
  )
  for judge in readiest(outline, other, judges, views, settled) {
    // The points that can spare this judge's vote, beginning with those that the judge rejects now.
    spare = line
      .filter(
        point => judges.count(each => holds(staged, each, point, side)) > majority(judges.size)
      )
      .sorted_by(point => not holds(views, judge, point, other))
    rejected = outline.points().filter(point => spare.has(point) or not line.has(point))
    var trial = copy staged
    move_unsettled(edit trial, rejected.map(point => Cell { judge, point }), other, settled)
    if not carries(outline, other, [judge], trial) { continue }
    for point in reverse spare {
      cell = Cell { judge, point }
      move_unsettled(edit trial, [cell], side, settled)
      if not carries(outline, other, [judge], trial) {
        move_unsettled(edit trial, [cell], other, settled)
      }
    }

    staged = trial
    holdouts += 1
    if holdouts == majority(judges.size) { return staged }
  }

  none
}

// The judges who could come down on this side, beginning with those who need the fewest changes.
fn readiest(
  outline: Issue,
  side: Side,
  judges: [Int],
  views: Views,
  settled: Settled,
) -> List<Int> {
  costs = judges.filter_map(judge => {
    ways = fewest_changes(:by_issue, outline, side, [judge], views, settled, 1)
    (judge, (try ways.first()).size)
  })

  costs.sorted_by(((_, cost)) => cost).map(((judge, _)) => judge)
}

// Puts back each of the original views that the split can do without. `by_issue` is the side that
// has that count. Putting a view back can only cost the side that it was changed for.
fn without_needless_changes(
  split: Views,
  by_issue: Side,
  outline: Issue,
  judges: [Int],
  original: Views,
) -> Views {
  claim every cell: Cell {
    result.get(cell) == split.get(cell) or result.get(cell) == original.get(cell)
  }

  var kept = copy split
  for cell in newly_held(original, split) {
    side = split[cell]
    method: Method = if side == by_issue { :by_issue } else { :by_judge }
    record(edit kept, cell, original.get(cell))
    if not prevails(method, outline, side, judges, kept) { kept[cell] = side }
  }

  kept
}
