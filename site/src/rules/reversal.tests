import ./helpers { Problem, fillings, heading, point, problem, random_problem }
import ./tally { winner }

fn suggested(method: Method, it: Problem, side: Side) -> List<(Int, Int)> {
  fewest_changes(method, it.outline, side, it.judges, it.views)
    .map(cell => (cell.judge, cell.point))
}

test "one view reverses either count of the textbook paradox" {
  it = problem(heading(0, :all, [point(1), point(2)]), ["YY", "YN", "NY"])
  expect suggested(:by_judge, it, :yes) == [(2, 2)]
  expect suggested(:by_issue, it, :no) == [(1, 1)]
  expect suggested(:by_judge, it, :no).is_empty()
}

test "the cheapest judge and the cheapest part needn't come first" {
  it = problem(heading(0, :any, [heading(4, :all, [point(1), point(2)]), point(3)]), [
    "NNN", "NNY", "NNN",
  ])
  expect suggested(:by_issue, it, :yes) == [(1, 3)]
  it_all = problem(heading(0, :all, [point(1), point(2)]), ["NN", "YY", "Y-"])
  expect suggested(:by_judge, it_all, :yes) == [(3, 2)]
}

test "a suggestion works, and trying every set of changes finds none smaller" (
  seed: u64,
  method: Method,
  side: Side,
) {
  it = random_problem(seed, 9)
  changes = fewest_changes(method, it.outline, side, it.judges, it.views)
  expect winner(method, it.outline, it.judges, with_changes(it.views, changes, side)) == side

  // Turning a view away from a side never helps it, so each view either stays or comes over.
  var sizes = List<Int>()
  for filling in fillings(Views(), it.cells().filter(cell => it.views.get(cell) != side)) {
    turned = filling.keys().filter(cell => filling.get(cell) == :yes)
    if winner(method, it.outline, it.judges, with_changes(it.views, turned, side)) == side {
      sizes.push(turned.size)
    }
  }

  expect sizes.min() == changes.size
}
