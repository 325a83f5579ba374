import ./helpers { Problem, fillings, heading, point, problem, random_problem, some_settled }
import ./tally { winner }

fn suggested(method: Method, it: Problem, side: Side) -> List<(Int, Int)> {
  fewest_changes(method, it.outline, side, it.judges, it.views, Set(), 1)[0]
    .map(cell => (cell.judge, cell.point))
}

test "one view reverses either count of the textbook paradox" {
  it = problem(heading(0, :all, [point(1), point(2)]), ["YY", "YN", "NY"])
  expect suggested(:by_judge, it, :yes) == [(2, 2)]
  expect suggested(:by_issue, it, :no) == [(1, 1)]
  expect suggested(:by_judge, it, :no).is_empty()
}

test "the cheapest judge and the cheapest part needn't come first" {
  it = problem(heading(0, :any, [heading(4, :all, [point(1), point(2)]), point(3)]), [
    "NNN", "NNY", "NNN",
  ])
  expect suggested(:by_issue, it, :yes) == [(1, 3)]
  it_all = problem(heading(0, :all, [point(1), point(2)]), ["NN", "YY", "Y-"])
  expect suggested(:by_judge, it_all, :yes) == [(3, 2)]
}

fn as_key(changes: [Cell]) -> List<(Int, Int)> {
  changes.map(cell => (cell.judge, cell.point)).sorted()
}

fn expect_smallest_sets(it: Problem, settled: Settled, method: Method, side: Side) {
  // Turning a view away from a side never helps it, so each view either stays or comes over.
  var working = List<List<Cell>>()
  movable = it.cells().filter(cell => it.views.get(cell) != side and not settled.has(cell))
  for filling in fillings(Views(), movable) {
    turned = filling.keys().filter(cell => filling.get(cell) == :yes)
    if winner(method, it.outline, it.judges, with_changes(it.views, turned, side)) == side {
      working.push(turned)
    }
  }

  least = working.map(set => set.size).min()
  ways = fewest_changes(method, it.outline, side, it.judges, it.views, settled, 1000)
  expect ways.map(way => as_key(way)).sorted()
    == working.filter(set => set.size == least).map(set => as_key(set)).sorted()
  for limit in [1, 2, 5] {
    expect fewest_changes(method, it.outline, side, it.judges, it.views, settled, limit)
      == ways[..min(limit, ways.size)]
  }
}

test "the ways are just the smallest sets that trying every set of changes finds, each once" (
  seed: u64,
  method: Method,
  side: Side,
) {
  expect_smallest_sets(random_problem(seed, 9), Set(), method, side)
}

test "with some views settled, the ways are just the smallest sets of unsettled views, each once" (
  seed: u64,
  method: Method,
  side: Side,
) {
  it = random_problem(seed, 12)
  expect_smallest_sets(it, some_settled(it, seed), method, side)
}
