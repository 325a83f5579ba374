// A line of reasoning is a set of points that's enough, by itself, to decide an issue for one side.
import ./meaning { takes, wins }
import ./outline { Issue }
import ./tally { Method }
import ./views { Side, Views, holds }

// Whether a side that won just these points would take the issue.
pub spec fn suffices(points: [Int], issue: Issue, side: Side) -> Bool {
  if issue.parts.is_empty() { return points.has(issue.id) }
  issue.parts.count(part => suffices(points, part, side)) >= issue.parts_needed(side)
}

pub fn decides(points: [Int], issue: Issue, side: Side) -> Bool {
  claim result == suffices(points, issue, side)

  if issue.is_point() { return points.has(issue.id) }
  issue.parts.count(part => decides(points, part, side)) >= issue.parts_needed(side)
}

// Those of the points that help to decide the issue. One that's under a heading which the side
// doesn't take is beside the point.
pub fn grounds_among(points: [Int], issue: Issue, side: Side) -> List<Int> {
  if not decides(points, issue, side) { return [] }
  if issue.is_point() { return [issue.id] }
  issue.parts.flat_map(part => grounds_among(points, part, side))
}

pub fn holds_all(views: Views, judge: Int, points: [Int], side: Side) -> Bool {
  claim result == every point in points { holds(views, judge, point, side) }

  points.all(point => holds(views, judge, point, side))
}

// If a majority shares one line of reasoning, its side wins on either count. So a split can only
// happen where no reasoning commands a majority.
pub proof fn shared_reasoning_wins_both_counts(
  method: Method,
  grounds: [Int],
  issue: Issue,
  side: Side,
  judges: [Int],
  views: Views,
) {
  require suffices(grounds, issue, side)
  require 2 * judges.count(judge => holds_all(views, judge, grounds, side)) > judges.size
  claim wins(method, issue, side, judges, views)

  shared_reasoning_takes(grounds, issue, side, judges, views)
  prove every judge in judges {
    if holds_all(views, judge, grounds, side) { takes(issue, side, [judge], views) }
  }
}

proof fn shared_reasoning_takes(
  grounds: [Int],
  issue: Issue,
  side: Side,
  judges: [Int],
  views: Views,
) {
  require 2 * judges.count(judge => holds_all(views, judge, grounds, side)) > judges.size
  claim if suffices(grounds, issue, side) { takes(issue, side, judges, views) }

  prove every part in issue.parts {
    if suffices(grounds, part, side) { takes(part, side, judges, views) }
  } by {
    shared_reasoning_takes(grounds, part, side, judges, views)
  }
}
