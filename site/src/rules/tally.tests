import ./helpers { Problem, fillings, heading, point, problem, random_problem }

// The winner judge by judge, and then issue by issue.
fn results(it: Problem) -> List<Side?> {
  Method.all.map(method => winner(method, it.outline, it.judges, it.views))
}

test "the textbook paradox splits the counts" {
  it = problem(heading(0, :all, [point(1), point(2)]), ["YY", "YN", "NY"])
  expect results(it) == [some(:no), some(:yes)]
  expect is_split(it.outline, it.judges, it.views)
}

test "the textbook paradox splits the other way under a heading that needs any part" {
  it = problem(heading(0, :any, [point(1), point(2)]), ["NN", "YN", "NY"])
  expect results(it) == [some(:yes), some(:no)]
}

test "a heading that needs two of three is lost only when two are lost" {
  outline = heading(0, :at_least(2), [point(1), point(2), point(3)])
  expect results(problem(outline, ["YY-"])) == [some(:yes), some(:yes)]
  expect results(problem(outline, ["YN-"])) == [none, none]
  expect results(problem(outline, ["N-N"])) == [some(:no), some(:no)]
}

test "a number above the count of parts means all, and one below 1 means any" {
  too_high = heading(0, :at_least(3), [point(1), point(2)])
  expect results(problem(too_high, ["YY"])) == [some(:yes), some(:yes)]
  expect results(problem(too_high, ["Y-"])) == [none, none]
  expect results(problem(too_high, ["YN"])) == [some(:no), some(:no)]

  too_low = heading(0, :at_least(0), [point(1), point(2)])
  expect results(problem(too_low, ["YN"])) == [some(:yes), some(:yes)]
  expect results(problem(too_low, ["-N"])) == [none, none]
  expect results(problem(too_low, ["NN"])) == [some(:no), some(:no)]
}

test "an undecided judge tips nothing, and a tie is no result" {
  expect results(problem(point(1), ["Y", "N", "-"])) == [none, none]
  expect results(problem(point(1), ["Y", "-", "-"])) == [none, none]
  expect results(problem(point(1), ["Y", "Y", "N", "N"])) == [none, none]
  expect results(problem(point(1), ["N", "N", "-"])) == [some(:no), some(:no)]
}

test "a count with no result isn't a split" {
  it = problem(heading(0, :all, [point(1), point(2)]), ["YY", "Y-", "-Y"])
  expect results(it) == [none, some(:yes)]
  expect not is_split(it.outline, it.judges, it.views)
}

// The textbook rule, which knows nothing of sides or of undecided judges.
fn is_made_out(issue: Issue, is_true: fn(Int) -> Bool) -> Bool {
  if issue.parts.is_empty() { return is_true(issue.id) }
  met = issue.parts.count(part => is_made_out(part, is_true))
  match issue.rule {
    :all => met == issue.parts.size
    :any => met > 0
    :at_least(number) => met >= number or met == issue.parts.size
  }
}

fn appellant_wins(method: Method, it: Problem, views: Views) -> Bool {
  (outline, judges) = (it.outline, it.judges)
  match method {
    :by_judge => 2
        * judges.count(judge => is_made_out(outline, id => holds(views, judge, id, :yes)))
      > judges.size
    :by_issue => is_made_out(
      outline,
      id => 2 * judges.count(judge => holds(views, judge, id, :yes)) > judges.size,
    )
  }
}

test "on an odd bench, a side wins just when it would however the undecided went" (
  seed: u64,
  method: Method,
) {
  it = random_problem(seed, 10)
  if it.judges.size % 2 == 0 { return }
  undecided = it.cells().filter(cell => not it.views.has(cell))
  endings = fillings(it.views, undecided).map(views => appellant_wins(method, it, views))
  result = winner(method, it.outline, it.judges, it.views)
  expect (result == :yes) == not endings.has(false)
  expect (result == :no) == not endings.has(true)
}
