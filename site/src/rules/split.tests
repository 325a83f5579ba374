import ./helpers { Problem, fillings, heading, point, problem, random_problem }

fn changes_to_split(it: Problem) -> Int? {
  changed_cells(it.views, try find_split(it.outline, it.judges, it.views)).size
}

test "a bench that's one view from a split is split by one view" {
  outline = heading(0, :all, [point(1), point(2)])
  expect changes_to_split(problem(outline, ["YY", "YY", "NY"])) == 1
  expect changes_to_split(problem(outline, ["YY", "YY", "YY"])) == 2
  expect changes_to_split(problem(outline, ["YY", "YN", "NY"])) == 0
}

test "one point, or one or two judges, can't be split" {
  pair = heading(0, :all, [point(1), point(2)])
  expect not can_split(point(1), 9)
  expect not can_split(pair, 1) and not can_split(pair, 2) and can_split(pair, 3)

  // Four judges can spare only one vote on each point, and three of them have to object.
  expect not can_split(pair, 4)
  expect can_split(heading(0, :any, [point(1), point(2), point(3)]), 4)
}

test "a split is found whenever one is said to be possible" (seed: u64) {
  it = random_problem(seed, 60)
  expect (changes_to_split(it) is not none) == can_split(it.outline, it.judges.size)
}

test "a split is said to be possible just when trying every set of views finds one" (seed: u64) {
  it = random_problem(seed, 10)
  exists = fillings(Views(), it.cells()).any(views => is_split(it.outline, it.judges, views))
  expect can_split(it.outline, it.judges.size) == exists
}
