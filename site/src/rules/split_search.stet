// The fewest changed views that split a small appeal.
//
// In a split, one side has the count by issue, and a majority of the judges hold out against it.
// Once those are chosen, all that matters about an issue is whether the side takes it, and which of
// the holdouts reject it. So the search keeps the shortest plan for each such score, and works up
// the outline a part at a time.
import ./meaning { takes }
import ./outline { Issue }
import ./reversal { changed_views }
import ./tally { is_split, majority }
import ./views { Cell, Settled, Side, Views, holds, keeps_settled }

// A Score has room for three holdouts, which is a majority of five.
const max_judges = 5
const max_points = 12

pub fn is_small(outline: Issue, judges: [Int]) -> Bool {
  judges.size <= max_judges and outline.points().size <= max_points
}

pub data Move { cell: Cell, side: Side }

// The side that's to have the count by issue, and the holdouts. If two are enough, one is repeated.
data Division { side: Side, first: Int, second: Int, third: Int }

// How many of some issues the side takes on the bench's votes, and how many each holdout rejects.
data Score { bench: Int, first: Int, second: Int, third: Int }

// The shortest plan that's been found to reach each score, or better it.
type Plans = Map<Score, List<Move>>

spec fn score_of(issue: Issue, division: Division, judges: [Int], views: Views) -> Score {
  other = division.side.opposite()
  Score {
    bench: Int(takes(issue, division.side, judges, views)),
    first: Int(takes(issue, other, [division.first], views)),
    second: Int(takes(issue, other, [division.second], views)),
    third: Int(takes(issue, other, [division.third], views)),
  }
}

spec fn reaches(plans: Plans, score: Score, cost: Int) -> Bool {
  plans.get(score) is some(plan) and plan.size <= cost
}

pub fn fewest_moves(outline: Issue, judges: [Int], views: Views, settled: Settled) -> List<Move>? {
  require not judges.is_empty() and is_small(outline, judges)

  // It misses no split that leaves the settled views alone, and none has fewer changes.
  claim every rival: Views {
    if keeps_settled(settled, views, rival) and is_split(outline, judges, rival) {
      result is some(plan) and plan.size <= changed_views(outline, judges, views, rival)
    }
  }

  split = Score { bench: 1, first: 1, second: 1, third: 1 }
  plans = divisions(outline, judges)
    .filter_map(division => copy plans_for(outline, division, judges, views, settled).get(split))

  plans.min_by(plan => plan.size)
}

fn divisions(outline: Issue, judges: [Int]) -> List<Division> {
  majorities = groups(judges, majority(judges.size))
  Side.all.flat_map(side => majorities.map(group => Division {
    side,
    first: group[0],
    second: group[group.size / 2],
    third: group[group.size - 1],
  }))
}

// Every way to choose so many of the judges.
fn groups(judges: [Int], size: Int) -> List<List<Int>> {
  if size == 0 { return [[]] }
  last = judges.last() else return []
  earlier = judges[..judges.size - 1]
  groups(earlier, size) + groups(earlier, size - 1).map(group => group + [last])
}

fn plans_for(
  issue: Issue,
  division: Division,
  judges: [Int],
  views: Views,
  settled: Settled,
) -> Plans {
  claim every rival: Views {
    if keeps_settled(settled, views, rival) {
      reaches(
        result,
        score_of(issue, division, judges, rival),
        changed_views(issue, judges, views, rival),
      )
    }
  }

  var plans = Plans()
  if issue.is_point() {
    for score in point_scores {
      if plan_for_point(issue.id, score, division, judges, views, settled) is some(plan) {
        plans[score] = plan
      }
    }

    return plans
  }

  (to_take, to_reject) =
    (issue.parts_needed(division.side), issue.parts_needed(division.side.opposite()))
  plans[Score { bench: 0, first: 0, second: 0, third: 0 }] = []
  for at, part in issue.parts {
    options = plans_for(part, division, judges, views, settled)
    plans =
      extended(plans, options, Needs { to_take, to_reject, parts_left: issue.parts.size - at - 1 })
  }

  plans
}

const point_scores: List<Score> = List.filled_by(16, bits => Score {
  bench: bits / 8,
  first: bits / 4 % 2,
  second: bits / 2 % 2,
  third: bits % 2,
})

fn plan_for_point(
  point: Int,
  score: Score,
  division: Division,
  judges: [Int],
  views: Views,
  settled: Settled,
) -> List<Move>? {
  (side, other) = (division.side, division.side.opposite())
  var plan = List<Move>(), movable = List<Move>(), votes = 0
  for judge in judges {
    cell = Cell { judge, point }
    rejects = (judge == division.first and score.first == 1)
      or (judge == division.second and score.second == 1)
      or (judge == division.third and score.third == 1)
    if rejects {
      if views.get(cell) == other { continue }
      if settled.has(cell) { return none }
      plan.push(Move { cell, side: other })
    } else if views.get(cell) == side {
      votes += 1
    } else if not settled.has(cell) {
      movable.push(Move { cell, side })
    }
  }

  lacking = if score.bench == 1 { max(majority(judges.size) - votes, 0) } else { 0 }
  if lacking > movable.size { none } else { plan + movable[..lacking] }
}

// How many of a heading's parts the side has to take and a holdout has to reject, and how many
// parts are still to come.
data Needs { to_take: Int, to_reject: Int, parts_left: Int }

// Each plan for a heading's earlier parts, followed by each option for its next.
fn extended(plans: Plans, options: Plans, needs: Needs) -> Plans {
  var longer = Plans()
  for score, plan in plans {
    for gain, option in options {
      next = advanced(score, gain, needs)
      if longer.get(next) is some(best) and best.size <= plan.size + option.size { continue }
      longer[next] = plan + option
    }
  }

  longer
}

fn advanced(score: Score, gain: Score, needs: Needs) -> Score {
  Score {
    bench: standing(score.bench + gain.bench, needs.to_take, needs.parts_left),
    first: standing(score.first + gain.first, needs.to_reject, needs.parts_left),
    second: standing(score.second + gain.second, needs.to_reject, needs.parts_left),
    third: standing(score.third + gain.third, needs.to_reject, needs.parts_left),
  }
}

// Counts that are bound to end alike are made the same, which keeps the plans few. After the last
// part, it's just whether the heading itself is won.
fn standing(count: Int, needed: Int, parts_left: Int) -> Int {
  if count + parts_left < needed { 0 } else if parts_left == 0 { 1 } else { min(count, needed) }
}
