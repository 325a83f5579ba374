// Changing views until the two counts name different winners.
//
// In a split, a side wins every point of some line of reasoning, yet a majority of the judges
// reject that line, each at one point or another. A point can only spare a minority, so the line
// has to be long enough to spread those judges over.
import ./meaning { only_one_side_wins, takes }
import ./outline { Issue }
import ./reversal { fewest_changes, with_changes }
import ./tally { Method, is_split, majority }
import ./views { Cell, Side, Views, holds, record }

part split_lemmas

// Whether any views at all could split this bench over this outline.
pub fn can_split(outline: Issue, bench_size: Size) -> Bool {
  // When the page says that no views can split the counts, none can.
  claim every judges: List<Int> {
    every views: Views {
      if judges.size == bench_size and is_split(outline, judges, views) { result }
    }
  }

  for_yes = longest_line(outline, :yes)
  for_no = longest_line(outline, :no)
  prove every judges: List<Int> {
    every views: Views {
      if judges.size == bench_size and is_split(outline, judges, views) {
        has_room(for_yes, bench_size) or has_room(for_no, bench_size)
      }
    }
  } by {
    prove every judge in judges {
      not (takes(outline, :yes, [judge], views) and takes(outline, :no, [judge], views))
    } by {
      only_one_side_wins(:by_issue, outline, [judge], views)
    }
  }

  has_room(for_yes, bench_size) or has_room(for_no, bench_size)
}

// Views that split the counts and are close to the present ones, though not always the closest.
pub fn find_split(outline: Issue, judges: [Int], views: Views) -> Views? {
  require not judges.is_empty()
  claim if result is some(found) { is_split(outline, judges, found) }

  // It takes nobody's view away, so `changed_cells` has all that it changes.
  claim if result is some(found) { undecides_nobody(views, found) }

  // Of the splits that it tries, it takes one with the fewest changes.
  claim every tried in candidates(outline, judges, views) {
    if is_split(outline, judges, tried) {
      result is some(found) and distance(views, found) <= distance(views, tried)
    }
  }

  splits = candidates(outline, judges, views).filter(tried => is_split(outline, judges, tried))
  splits.min_by(split => changed_cells(views, split).size)
}

spec fn undecides_nobody(before: Views, after: Views) -> Bool {
  every cell: Cell {
    if before.has(cell) { after.has(cell) }
  }
}

spec fn distance(before: Views, after: Views) -> Int {
  after.keys().count(cell => after.get(cell) != before.get(cell))
}

fn candidates(outline: Issue, judges: [Int], views: Views) -> List<Views> {
  require not judges.is_empty()
  claim every tried in result { undecides_nobody(views, tried) }

  // Reversing one count is often all that it takes, so each suggestion is tried.
  claim every side: Side {
    every method: Method {
      result.has(
        with_changes(views, fewest_changes(method, outline, side, judges, views, Set(), 1)[0], side)
      )
    }
  }

  var tried = List<Views>()
  for side in Side.all {
    for method in Method.all {
      tried.push(
        with_changes(views, fewest_changes(method, outline, side, judges, views, Set(), 1)[0], side)
      )
    }

    if staged_split(outline, side, judges, views) is some(staged) {
      tried.push(without_needless_changes(staged, outline, judges, views))
    }
  }

  tried
}

// The views that `after` records differently from `before`.
pub fn changed_cells(before: Views, after: Views) -> List<Cell> {
  claim every cell: Cell {
    result.has(cell) == (after.has(cell) and after.get(cell) != before.get(cell))
  }

  claim result.size == distance(before, after)

  after.keys().filter(cell => after.get(cell) != before.get(cell))
}

// The most points that a side can need all at once, so that losing any one of them loses the issue.
fn longest_line(issue: Issue, side: Side) -> List<Int> {
  claim always_limits_holdouts(result.size, issue, side)

  if issue.is_point() { return [issue.id] }
  lines = issue.parts.map(part => longest_line(part, side))
  spec unranked = lines
  ranked = lines.sorted_by(line => -line.size)
  proof the_longest_lines_limit_holdouts(issue, side, unranked, ranked)
  joined(ranked[..issue.parts_needed(side)])
}

fn joined(lines: [List<Int>]) -> List<Int> {
  claim result.size == lines.sum(line => line.size)

  lines.flatten()
}

fn spare_votes(bench_size: Size) -> Int { bench_size - majority(bench_size) }

fn has_room(line: [Int], bench_size: Size) -> Bool {
  line.size * spare_votes(bench_size) >= majority(bench_size)
}

// Gives `side` the issue-by-issue count along its longest line, and has a majority of the judges
// each reject one point of that line and everything outside it.
fn staged_split(outline: Issue, side: Side, judges: [Int], views: Views) -> Views? {
  claim if result is some(staged) { undecides_nobody(views, staged) }

  line = longest_line(outline, side)
  if not has_room(line, judges.size) { return none }

  other = side.opposite()
  var staged =
    with_changes(views, judges.flat_map(judge => line.map(point => Cell { judge, point })), side)
  readiest = judges.sorted_by(
    judge => fewest_changes(:by_issue, outline, other, [judge], views, Set(), 1)[0].size
  )
  for judge in readiest[..majority(judges.size)] {
    open = line.filter(
      point => judges.count(each => holds(staged, each, point, other)) < spare_votes(judges.size)
    )
    rejected = open.first_where(point => holds(views, judge, point, other)) else open[0]
    for point in outline.points() {
      if point == rejected or not line.has(point) { staged[Cell { judge, point }] = other }
    }
  }

  staged
}

// Puts back each of the original views that the split can do without.
fn without_needless_changes(split: Views, outline: Issue, judges: [Int], original: Views) -> Views {
  claim if undecides_nobody(original, split) { undecides_nobody(original, result) }

  var kept = copy split
  for cell in changed_cells(original, split) {
    record(edit kept, cell, original.get(cell))
    if not is_split(outline, judges, kept) { record(edit kept, cell, split.get(cell)) }
  }

  kept
}
