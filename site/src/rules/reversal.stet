// The fewest changed views that would hand a count to a given side.
import ./goal { Goal, Quota, adopts, are_movable, cheapest, differences, is_met }
import ./meaning { takes, wins }
import ./outline { Issue }
import ./tally { Method, majority }
import ./views { Cell, Settled, Side, Views, keeps_settled }

// How many of the judges' views on an issue's points aren't the same in `before` and `after`.
// Making up one's mind is a change, and so is becoming undecided.
pub spec fn changed_views(issue: Issue, judges: [Int], before: Views, after: Views) -> Int {
  if issue.parts.is_empty() {
    return judges.count(
      judge => before.get(Cell { judge, point: issue.id })
        != after.get(Cell { judge, point: issue.id })
    )
  }

  issue.parts.sum(part => changed_views(part, judges, before, after))
}

// Up to `limit` ways, all equally small.
pub fn fewest_changes(
  method: Method,
  outline: Issue,
  side: Side,
  judges: [Int],
  views: Views,
  settled: Settled,
  limit: Int,
) -> List<List<Cell>> {
  require not judges.is_empty() and limit >= 1
  claim if settled.is_empty() { not result.is_empty() }
  claim every way in result {
    way.size == result[0].size and are_movable(way, side, views, settled)
  }

  // Each way is enough.
  claim every after: Views {
    every way in result {
      if adopts(way, side, views, after) { wins(method, outline, side, judges, after) }
    }
  }

  // There's a way if any unsettled views would do, and no fewer would, whichever way each went.
  claim every after: Views {
    if keeps_settled(settled, views, after) and wins(method, outline, side, judges, after) {
      not result.is_empty() and result[0].size <= changed_views(outline, judges, views, after)
    }
  }

  goal = match method {
    :by_judge => goal_by_judge(outline, side, judges)
    :by_issue => goal_by_issue(outline, side, judges)
  }

  cheapest(goal, side, views, settled, limit)
}

// The views once each of these has been changed to favor `side`.
pub fn with_changes(views: Views, changes: [Cell], side: Side) -> Views {
  claim adopts(changes, side, views, result)
  claim every cell: Cell { changes.has(cell) or result.get(cell) == views.get(cell) }

  var changed = copy views
  for cell in changes { changed[cell] = side }
  changed
}

fn goal_by_issue(issue: Issue, side: Side, judges: [Int]) -> Goal {
  require not judges.is_empty()
  claim every views: Views {
    is_met(result, side, views) == takes(issue, side, judges, views)
  }

  claim every before: Views {
    every after: Views {
      differences(result, before, after) == changed_views(issue, judges, before, after)
    }
  }

  if issue.is_point() {
    parts = judges.map(judge => Goal.one_view(Cell { judge, point: issue.id }))
    return :enough_of(Quota { needed: majority(judges.size), parts })
  }

  parts = issue.parts.map(part => goal_by_issue(part, side, judges))
  :enough_of(Quota { needed: issue.parts_needed(side), parts })
}

fn goal_by_judge(issue: Issue, side: Side, judges: [Int]) -> Goal {
  require not judges.is_empty()
  claim every views: Views {
    is_met(result, side, views) == wins(:by_judge, issue, side, judges, views)
  }

  claim every before: Views {
    every after: Views {
      differences(result, before, after) == changed_views(issue, judges, before, after)
    }
  }

  parts = judges.map(judge => goal_by_issue(issue, side, [judge]))
  prove every before: Views {
    every after: Views {
      parts.sum(part => differences(part, before, after))
        == changed_views(issue, judges, before, after)
    }
  } by {
    changes_add_up(issue, judges, before, after)
  }

  :enough_of(Quota { needed: majority(judges.size), parts })
}

// Counting the changes judge by judge gives the same total as counting them point by point.
proof fn changes_add_up(issue: Issue, judges: [Int], before: Views, after: Views) {
  claim judges.sum(judge => changed_views(issue, [judge], before, after))
    == changed_views(issue, judges, before, after)

  if judges.is_empty() {
    no_judges_no_changes(issue, before, after)
    return
  }

  earlier = judges[..judges.size - 1]
  changes_add_up(issue, earlier, before, after)
  one_more_judge(issue, earlier, judges[earlier.size], before, after)
}

proof fn no_judges_no_changes(issue: Issue, before: Views, after: Views) {
  claim changed_views(issue, [], before, after) == 0

  prove every part in issue.parts { changed_views(part, [], before, after) == 0 } by {
    no_judges_no_changes(part, before, after)
  }
}

proof fn one_more_judge(issue: Issue, judges: [Int], judge: Int, before: Views, after: Views) {
  claim changed_views(issue, judges + [judge], before, after)
    == changed_views(issue, judges, before, after) + changed_views(issue, [judge], before, after)

  prove every part in issue.parts {
    changed_views(part, judges + [judge], before, after)
      == changed_views(part, judges, before, after) + changed_views(part, [judge], before, after)
  } by {
    one_more_judge(part, judges, judge, before, after)
  }
}
