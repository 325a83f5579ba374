// The two ways to count a bench. Both read the views through `carries`, and differ only in when the
// judges vote: on each point, or on the conclusion that each of them has reached alone.
import ./meaning { only_one_side_wins, takes, wins }
import ./outline { Issue }
import ./views { Cell, Side, Views, holds }

pub type Method = by_judge | by_issue

// More than half of the whole bench, whether or not everyone has decided.
pub fn majority(bench_size: Size) -> Int {
  claim 2 * result > bench_size and 2 * (result - 1) <= bench_size

  bench_size / 2 + 1
}

// Whether a side takes an issue when these judges vote on each point, and the headings follow.
pub fn carries(issue: Issue, side: Side, judges: [Int], views: Views) -> Bool {
  claim result == takes(issue, side, judges, views)

  if issue.is_point() {
    return judges.count(judge => holds(views, judge, issue.id, side)) >= majority(judges.size)
  }

  issue.parts.count(part => carries(part, side, judges, views)) >= issue.parts_needed(side)
}

// How many judges come down on this side of an issue, each reasoning alone.
pub fn votes(issue: Issue, side: Side, judges: [Int], views: Views) -> Int {
  claim result == judges.count(judge => takes(issue, side, [judge], views))
  claim if issue.is_point() {
    result == judges.count(judge => views.get(Cell { judge, point: issue.id }) == side)
  }

  judges.count(judge => carries(issue, side, [judge], views))
}

pub fn prevails(method: Method, issue: Issue, side: Side, judges: [Int], views: Views) -> Bool {
  claim result == wins(method, issue, side, judges, views)

  match method {
    :by_judge => votes(issue, side, judges, views) >= majority(judges.size)
    :by_issue => carries(issue, side, judges, views)
  }
}

// The side that wins an issue, or none if neither does.
pub fn winner(method: Method, issue: Issue, judges: [Int], views: Views) -> Side? {
  claim every side: Side { (result == side) == wins(method, issue, side, judges, views) }

  proof only_one_side_wins(method, issue, judges, views)
  if prevails(method, issue, :yes, judges, views) { return :yes }
  if prevails(method, issue, :no, judges, views) { :no } else { none }
}

// Where one judge comes down on an issue, or none if that judge's views leave it open.
pub fn conclusion(issue: Issue, judge: Int, views: Views) -> Side? {
  claim every side: Side { (result == side) == takes(issue, side, [judge], views) }
  claim if issue.is_point() { result == views.get(Cell { judge, point: issue.id }) }

  winner(:by_issue, issue, [judge], views)
}

// Whether the two counts name different winners.
pub fn is_split(issue: Issue, judges: [Int], views: Views) -> Bool {
  claim result == any side: Side {
    wins(:by_judge, issue, side, judges, views)
      and wins(:by_issue, issue, side.opposite(), judges, views)
  }

  side = winner(:by_judge, issue, judges, views) else return false
  prevails(:by_issue, issue, side.opposite(), judges, views)
}

// The two counts read the same views, so they can't differ on a point, but only on a heading.
pub proof fn the_counts_agree_on_every_point(
  point: Issue,
  side: Side,
  judges: [Int],
  views: Views,
) {
  require point.is_point()
  claim wins(:by_judge, point, side, judges, views) == wins(:by_issue, point, side, judges, views)
}
