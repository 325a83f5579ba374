// What it means to win. The claims in the other files are stated in these terms, and none of this
// is compiled.
import ./outline { Issue }
import ./tally { Method }
import ./views { Side, Views, holds }

// A side takes a point if more than half of the judges hold it, and a heading if it takes enough
// of the parts. To ask about one judge alone, pass a bench of one.
pub spec fn takes(issue: Issue, side: Side, judges: [Int], views: Views) -> Bool {
  if issue.parts.is_empty() {
    return 2 * judges.count(judge => holds(views, judge, issue.id, side)) > judges.size
  }

  issue.parts.count(part => takes(part, side, judges, views)) >= issue.parts_needed(side)
}

pub spec fn wins(method: Method, issue: Issue, side: Side, judges: [Int], views: Views) -> Bool {
  match method {
    :by_judge => 2 * judges.count(judge => takes(issue, side, [judge], views)) > judges.size
    :by_issue => takes(issue, side, judges, views)
  }
}

// Neither count ever gives an issue to both sides.
pub proof fn only_one_side_wins(method: Method, issue: Issue, judges: [Int], views: Views) {
  claim not (wins(method, issue, :yes, judges, views) and wins(method, issue, :no, judges, views))

  only_one_side_takes(issue, judges, views)
  prove every judge in judges {
    not (takes(issue, :yes, [judge], views) and takes(issue, :no, [judge], views))
  } by {
    only_one_side_takes(issue, [judge], views)
  }
}

proof fn only_one_side_takes(issue: Issue, judges: [Int], views: Views) {
  claim not (takes(issue, :yes, judges, views) and takes(issue, :no, judges, views))

  prove every part in issue.parts {
    not (takes(part, :yes, judges, views) and takes(part, :no, judges, views))
  } by {
    only_one_side_takes(part, judges, views)
  }
}

// Whether every view that's for this side in `before` is still for it in `after`.
pub spec fn keeps_support(side: Side, before: Views, after: Views) -> Bool {
  every cell, view in before {
    if view == side { after.get(cell) == side }
  }
}

// A win rests only on the views that are recorded for the winner. So no undecided judge is counted
// for it, and however they make up their minds, the result stands.
pub proof fn a_win_needs_only_its_supporters(
  method: Method,
  issue: Issue,
  side: Side,
  judges: [Int],
  before: Views,
  after: Views,
) {
  require keeps_support(side, before, after)
  claim if wins(method, issue, side, judges, before) { wins(method, issue, side, judges, after) }

  support_is_enough(issue, side, judges, before, after)

  // The same argument covers each judge alone, and so the count by judge.
  prove every judge in judges {
    if takes(issue, side, [judge], before) { takes(issue, side, [judge], after) }
  } by {
    support_is_enough(issue, side, [judge], before, after)
  }
}

proof fn support_is_enough(issue: Issue, side: Side, judges: [Int], before: Views, after: Views) {
  require keeps_support(side, before, after)
  claim if takes(issue, side, judges, before) { takes(issue, side, judges, after) }

  prove every part in issue.parts {
    if takes(part, side, judges, before) { takes(part, side, judges, after) }
  } by {
    support_is_enough(part, side, judges, before, after)
  }
}
