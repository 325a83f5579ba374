import ./helpers { fillings, heading, point, random_problem }

test "one point, or one or two judges, can't be split" {
  pair = heading(0, :all, [point(1), point(2)])
  expect not can_split(point(1), 9)
  expect not can_split(pair, 1) and not can_split(pair, 2) and can_split(pair, 3)

  // Four judges can spare only one vote on each point, and three of them have to object.
  expect not can_split(pair, 4)
  expect can_split(heading(0, :any, [point(1), point(2), point(3)]), 4)
}

test "a split is said to be possible just when trying every set of views finds one" (seed: u64) {
  it = random_problem(seed, 10)
  exists = fillings(Views(), it.cells()).any(views => is_split(it.outline, it.judges, views))
  expect can_split(it.outline, it.judges.size) == exists
}
