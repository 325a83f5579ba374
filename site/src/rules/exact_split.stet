// The fewest changed views that split a small appeal.
//
// In a split, one side has the count by issue, and a majority of the judges hold out against it.
// Once those are chosen, all that matters about an issue is whether the side takes it, and which of
// the holdouts reject it. So the search keeps the shortest plan for each such score, and works up
// the outline a part at a time.
import ./meaning { takes, wins }
import ./outline { Issue }
import ./reversal { changed_views }
import ./tally { is_split, majority }
import ./views { Cell, Settled, Side, Views, holds, keeps_settled }

part exact_split_lemmas

// A Score has room for three holdouts, which is a majority of five.
const max_small_bench = 5
const max_small_points = 12

pub fn is_small(outline: Issue, judges: [Int]) -> Bool {
  judges.size <= max_small_bench and outline.points().size <= max_small_points
}

pub data Move { cell: Cell, side: Side }

// The side that's to have the count by issue, and the holdouts. If two are enough, one is repeated.
data Division { side: Side, first: Int, second: Int, third: Int }

// How many of some issues the side takes on the bench's votes, and how many each holdout rejects.
data Score { bench: Size, first: Size, second: Size, third: Size }

// The shortest plan that's been found to reach each score, or better it.
type Plans = Map<Score, List<Move>>

spec fn score_of(issue: Issue, division: Division, judges: [Int], views: Views) -> Score {
  other = division.side.opposite()
  Score {
    bench: Int(takes(issue, division.side, judges, views)),
    first: Int(takes(issue, other, [division.first], views)),
    second: Int(takes(issue, other, [division.second], views)),
    third: Int(takes(issue, other, [division.third], views)),
  }
}

spec fn reaches(plans: Plans, score: Score, cost: Int) -> Bool {
  plans.get(score) is some(plan) and plan.size <= cost
}

pub fn fewest_moves(outline: Issue, judges: [Int], views: Views, settled: Settled) -> List<Move>? {
  require not judges.is_empty() and is_small(outline, judges)

  // It misses no split that leaves the settled views alone, and none has fewer changes.
  claim every rival: Views {
    if keeps_settled(settled, views, rival) and is_split(outline, judges, rival) {
      result is some(plan) and plan.size <= changed_views(outline, judges, views, rival)
    }
  }

  all = divisions(judges)
  plans = all.filter_map(division => plan_for_split(outline, division, judges, views, settled))
  prove every rival: Views {
    if keeps_settled(settled, views, rival) and is_split(outline, judges, rival) {
      any plan in plans { plan.size <= changed_views(outline, judges, views, rival) }
    }
  } by {
    prove every side: Side {
      if wins(:by_judge, outline, side.opposite(), judges, rival)
          and wins(:by_issue, outline, side, judges, rival) {
        any division in all { divides(division, outline, judges, rival) }
      }
    } by {
      spec holdouts = judges.filter(judge => takes(outline, side.opposite(), [judge], rival))
      prove 2 * judges.count(judge => holdouts.has(judge)) > judges.size
    }
  }

  plans.min_by(plan => plan.size)
}

const split_score = Score { bench: 1, first: 1, second: 1, third: 1 }

spec fn divides(division: Division, outline: Issue, judges: [Int], views: Views) -> Bool {
  score_of(outline, division, judges, views) == split_score
}

fn plan_for_split(
  outline: Issue,
  division: Division,
  judges: [Int],
  views: Views,
  settled: Settled,
) -> List<Move>? {
  claim every rival: Views {
    if keeps_settled(settled, views, rival) and divides(division, outline, judges, rival) {
      result is some(plan) and plan.size <= changed_views(outline, judges, views, rival)
    }
  }

  copy plans_for(outline, division, judges, views, settled).get(split_score)
}

fn divisions(judges: [Int]) -> List<Division> {
  require 1 <= judges.size <= max_small_bench

  // Whichever judges make up a majority, some division has all its holdouts among them.
  claim every side: Side {
    every chosen: List<Int> {
      if 2 * judges.count(judge => chosen.has(judge)) > judges.size {
        any each in result {
          each.side == side
            and chosen.has(each.first)
            and chosen.has(each.second)
            and chosen.has(each.third)
        }
      }
    }
  }

  majorities = groups(judges, majority(judges.size))
  Side.all.flat_map(side => majorities.map(group => Division {
    side,
    first: group[0],
    second: group[group.size / 2],
    third: group[group.size - 1],
  }))
}

// Every way to choose so many of the judges.
fn groups(judges: [Int], size: Int) -> List<List<Int>> {
  require size >= 0
  claim every group in result { group.size == size }
  claim every chosen: List<Int> {
    if judges.count(judge => chosen.has(judge)) >= size {
      any group in result {
        every judge in group { chosen.has(judge) }
      }
    }
  }

  if size == 0 { return [[]] }
  last = judges.last() else return []
  earlier = judges[..judges.size - 1]
  groups(earlier, size) + groups(earlier, size - 1).map(group => group + [last])
}

fn plans_for(
  issue: Issue,
  division: Division,
  judges: [Int],
  views: Views,
  settled: Settled,
) -> Plans {
  claim every rival: Views {
    if keeps_settled(settled, views, rival) {
      reaches(
        result,
        score_of(issue, division, judges, rival),
        changed_views(issue, judges, views, rival),
      )
    }
  }

  var plans = Plans()
  if issue.is_point() {
    for at, score in point_scores {
      invariant every rival: Views {
        if keeps_settled(settled, views, rival)
            and point_scores[..at].has(score_of(issue, division, judges, rival)) {
          reaches(
            plans,
            score_of(issue, division, judges, rival),
            changed_views(issue, judges, views, rival),
          )
        }
      }

      if plan_for_point(issue, score, division, judges, views, settled) is some(plan) {
        plans[score] = plan
      }
    }

    return plans
  }

  (to_take, to_reject) =
    (issue.parts_needed(division.side), issue.parts_needed(division.side.opposite()))
  plans[Score { bench: 0, first: 0, second: 0, third: 0 }] = []
  for at, part in issue.parts {
    invariant every rival: Views {
      if keeps_settled(settled, views, rival) {
        reaches(
          plans,
          score_so_far(issue, at, division, judges, rival),
          issue.parts[..at].sum(each => changed_views(each, judges, views, rival)),
        )
      }
    }

    options = plans_for(part, division, judges, views, settled)
    plans =
      extended(plans, options, Needs { to_take, to_reject, parts_left: issue.parts.size - at - 1 })
  }

  plans
}

const point_scores: List<Score> = List.filled_by(16, bits => Score {
  bench: bits / 8,
  first: bits / 4 % 2,
  second: bits / 2 % 2,
  third: bits % 2,
})

fn plan_for_point(
  point: Issue,
  score: Score,
  division: Division,
  judges: [Int],
  views: Views,
  settled: Settled,
) -> List<Move>? {
  require point.is_point()
  claim every rival: Views {
    if keeps_settled(settled, views, rival) and score_of(point, division, judges, rival) == score {
      result is some(plan) and plan.size <= changed_views(point, judges, views, rival)
    }
  }

  (side, other) = (division.side, division.side.opposite())
  cells = judges.map(judge => Cell { judge, point: point.id })
  rejecting =
    cells.filter(cell => has_to_reject(cell.judge, score, division) and views.get(cell) != other)
  if rejecting.any(cell => settled.has(cell)) { return none }

  votes =
    cells.count(cell => not has_to_reject(cell.judge, score, division) and views.get(cell) == side)
  movable = cells.filter(
    cell => not has_to_reject(cell.judge, score, division)
      and views.get(cell) != side
      and not settled.has(cell)
  )
  lacking = if score.bench == 1 { max(majority(judges.size) - votes, 0) } else { 0 }
  prove every rival: Views {
    if keeps_settled(settled, views, rival) and score_of(point, division, judges, rival) == score {
      lacking <= movable.size
        and rejecting.size + lacking <= changed_views(point, judges, views, rival)
    }
  } by {
    prove every cell in cells {
      if has_to_reject(cell.judge, score, division) { rival.get(cell) == other }
    }

    spec won_over = movable.count(cell => rival.get(cell) == side)
    prove cells.count(cell => rival.get(cell) == side)
      == judges.count(judge => holds(rival, judge, point.id, side))
    prove cells.count(cell => rival.get(cell) == side) <= votes + won_over
    prove lacking <= won_over
    prove rejecting.size + won_over <= cells.count(cell => rival.get(cell) != views.get(cell))
  }

  if lacking > movable.size { return none }
  rejecting.map(cell => Move { cell, side: other })
    + movable[..lacking].map(cell => Move { cell, side })
}

fn has_to_reject(judge: Int, score: Score, division: Division) -> Bool {
  (judge == division.first and score.first == 1)
    or (judge == division.second and score.second == 1)
    or (judge == division.third and score.third == 1)
}

// How many of a heading's parts the side has to take and a holdout has to reject, and how many
// parts are still to come.
data Needs { to_take: Size, to_reject: Size, parts_left: Size }

// Each plan for a heading's earlier parts, followed by each option for its next.
fn extended(plans: Plans, options: Plans, needs: Needs) -> Plans {
  claim every score, plan in plans { covers(result, score, plan.size, options, needs) }

  var longer = Plans()
  for score, plan in plans { follow(edit longer, score, plan, options, needs) }

  longer
}

fn follow(edit longer: Plans, score: Score, plan: [Move], options: Plans, needs: Needs) {
  claim is_no_worse(longer, old longer) and covers(longer, score, plan.size, options, needs)

  for gain, option in options {
    invariant every done, end in options {
      _rest.has(done) or reaches(longer, advanced(score, done, needs), plan.size + end.size)
    }

    next = advanced(score, gain, needs)
    if longer.get(next) is some(best) and best.size <= plan.size + option.size { continue }
    longer[next] = plan + option
  }
}

fn advanced(score: Score, gain: Score, needs: Needs) -> Score {
  Score {
    bench: progress(score.bench + gain.bench, needs.to_take, needs.parts_left),
    first: progress(score.first + gain.first, needs.to_reject, needs.parts_left),
    second: progress(score.second + gain.second, needs.to_reject, needs.parts_left),
    third: progress(score.third + gain.third, needs.to_reject, needs.parts_left),
  }
}

// Counts that are bound to end alike are made the same, which keeps the plans few. After the last
// part, it's just whether the heading itself is won.
fn progress(count: Int, needed: Size, parts_left: Size) -> Size {
  if count + parts_left < needed { 0 } else if parts_left == 0 { 1 } else { min(count, needed) }
}
