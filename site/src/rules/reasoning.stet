// A line of reasoning is a set of points that's enough, by itself, to decide an issue for one side.
import ./meaning { takes, wins }
import ./outline { Issue, has_point }
import ./tally { Method }
import ./views { Cell, Side, Views, holds }

// Whether a side that won just these points would take the issue.
pub spec fn suffices(points: [Int], issue: Issue, side: Side) -> Bool {
  if issue.parts.is_empty() { return points.has(issue.id) }
  issue.parts.count(part => suffices(points, part, side)) >= issue.parts_needed(side)
}

pub fn decides(points: [Int], issue: Issue, side: Side) -> Bool {
  claim result == suffices(points, issue, side)

  if issue.is_point() { return points.has(issue.id) }
  issue.parts.count(part => decides(points, part, side)) >= issue.parts_needed(side)
}

// Whether this one of the points helps to decide the issue. One that's under a heading which the
// side doesn't take is beside the point.
pub spec fn is_ground(id: Int, points: [Int], issue: Issue, side: Side) -> Bool {
  claim if result { points.has(id) and has_point(issue, id) }

  if not suffices(points, issue, side) { return false }
  if issue.parts.is_empty() { return issue.id == id }
  any part in issue.parts { is_ground(id, points, part, side) }
}

// Whether these points decide the issue, and each of them helps to.
pub spec fn is_line(points: [Int], issue: Issue, side: Side) -> Bool {
  suffices(points, issue, side) and every id in points { is_ground(id, points, issue, side) }
}

pub fn grounds_among(points: [Int], issue: Issue, side: Side) -> List<Int> {
  claim every id: Int { result.has(id) == is_ground(id, points, issue, side) }

  if not decides(points, issue, side) { return [] }
  if issue.is_point() { return [issue.id] }
  issue.parts.flat_map(part => grounds_among(points, part, side))
}

pub fn holds_all(views: Views, judge: Int, points: [Int], side: Side) -> Bool {
  claim result == every point in points { views.get(Cell { judge, point }) == side }

  points.all(point => holds(views, judge, point, side))
}

// Whether more than half of the bench is recorded for this side on a point.
pub spec fn has_majority(point: Int, side: Side, judges: [Int], views: Views) -> Bool {
  2 * judges.count(judge => views.get(Cell { judge, point }) == side) > judges.size
}

// Whether some line of reasoning for this side is held, all of it, by more than half of the bench.
pub spec fn commands_majority(issue: Issue, side: Side, judges: [Int], views: Views) -> Bool {
  any line: List<Int> {
    suffices(line, issue, side)
      and 2 * judges.count(judge => holds_all(views, judge, line, side)) > judges.size
  }
}

// If a majority shares one line of reasoning, its side wins on either count. So a split can only
// happen where no reasoning commands a majority.
pub proof fn shared_reasoning_wins_both_counts(
  method: Method,
  grounds: [Int],
  issue: Issue,
  side: Side,
  judges: [Int],
  views: Views,
) {
  require suffices(grounds, issue, side)
  require 2 * judges.count(judge => holds_all(views, judge, grounds, side)) > judges.size
  claim wins(method, issue, side, judges, views)

  shared_reasoning_takes(grounds, issue, side, judges, views)
  prove every judge in judges {
    if holds_all(views, judge, grounds, side) { takes(issue, side, [judge], views) }
  }
}

proof fn shared_reasoning_takes(
  grounds: [Int],
  issue: Issue,
  side: Side,
  judges: [Int],
  views: Views,
) {
  require 2 * judges.count(judge => holds_all(views, judge, grounds, side)) > judges.size
  claim if suffices(grounds, issue, side) { takes(issue, side, judges, views) }

  prove every part in issue.parts {
    if suffices(grounds, part, side) { takes(part, side, judges, views) }
  } by {
    shared_reasoning_takes(grounds, part, side, judges, views)
  }
}

// Whether `kept` has all of the points that help to decide the issue.
pub spec fn keeps_grounds(kept: [Int], points: [Int], issue: Issue, side: Side) -> Bool {
  every id: Int {
    if is_ground(id, points, issue, side) { kept.has(id) }
  }
}

// Leaving out what's beside the point loses nothing.
pub proof fn grounds_suffice(points: [Int], kept: [Int], issue: Issue, side: Side) {
  require keeps_grounds(kept, points, issue, side)
  claim if suffices(points, issue, side) { suffices(kept, issue, side) }
  claim every id: Int {
    if is_ground(id, points, issue, side) { is_ground(id, kept, issue, side) }
  }

  if suffices(points, issue, side) {
    prove every part in issue.parts {
      (if suffices(points, part, side) { suffices(kept, part, side) }) and every id: Int {
        if is_ground(id, points, part, side) { is_ground(id, kept, part, side) }
      }
    } by {
      grounds_suffice(points, kept, part, side)
    }
  }
}

// A side that takes an issue has a line of reasoning in the points that it takes.
pub proof fn taken_points_suffice(
  points: [Int],
  issue: Issue,
  side: Side,
  judges: [Int],
  views: Views,
) {
  require every id: Int {
    if has_point(issue, id) and has_majority(id, side, judges, views) { points.has(id) }
  }

  claim if takes(issue, side, judges, views) { suffices(points, issue, side) }

  prove every part in issue.parts {
    if takes(part, side, judges, views) { suffices(points, part, side) }
  } by {
    taken_points_suffice(points, part, side, judges, views)
  }
}
