import ./helpers { Problem, heading, point, problem }

// The search for a near split, which the page keeps for large appeals, is tried on small ones too.
fn changes_to_split(it: Problem) -> Int? {
  newly_held(it.views, try near_split(it.outline, it.judges, it.views, Set())).size
}

test "a bench that's one view from a split is split by one view" {
  outline = heading(0, :all, [point(1), point(2)])
  expect changes_to_split(problem(outline, ["YY", "YY", "NY"])) == 1
  expect changes_to_split(problem(outline, ["YY", "YY", "YY"])) == 2
  expect changes_to_split(problem(outline, ["YY", "YN", "NY"])) == 0
}

// The last judge need only give up the first point and the third. A split that gives the count by
// issue to the other side takes more, and is tried first in one of these and last in the other.
test "of the splits that are tried, the nearest is taken" {
  outline = heading(0, :at_least(2), [point(1), point(2), point(3)])
  expect changes_to_split(problem(outline, ["YYN", "NYY", "YYY"])) == 2
  expect changes_to_split(problem(outline, ["NNY", "YNN", "NNN"])) == 2
}

test "a split leaves alone the views that it doesn't need" {
  outline = heading(0, :all, [point(1), point(2), heading(5, :any, [point(3), point(4)])])
  expect changes_to_split(problem(outline, ["YYYY", "YYYY", "YYYY"])) == 2
}
