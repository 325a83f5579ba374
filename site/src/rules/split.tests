import ./helpers { Problem, heading, point, problem, random_problem, some_settled }
import ./split_room { can_split }
import ./views { Cell, Side, record }

fn fewest_to_split(it: Problem, settled: Settled) -> Int? {
  newly_held(it.views, try find_split(it.outline, it.judges, it.views, settled)).size
}

test "a split changes only views in the table, and none if it's there already" (seed: u64) {
  it = random_problem(seed, 40)
  found = find_split(it.outline, it.judges, it.views, Set()) else return
  changed = it.cells().filter(cell => found.get(cell) != it.views.get(cell))
  expect Set.of(newly_held(it.views, found)) == Set.of(changed)
  expect find_split(it.outline, it.judges, found, Set()) == found
}

test "a split is found whenever one is said to be possible" (seed: u64) {
  it = random_problem(seed, 60)
  expect (near_split(it.outline, it.judges, it.views, Set()) is not none)
    == can_split(it.outline, it.judges.size)
  expect (fewest_to_split(it, Set()) is not none) == can_split(it.outline, it.judges.size)
}

test "a split leaves the settled views alone" (seed: u64) {
  it = random_problem(seed, 60)
  settled = some_settled(it, seed)
  found = find_split(it.outline, it.judges, it.views, settled) else return
  expect is_split(it.outline, it.judges, found)
  expect settled.all(cell => found.get(cell) == it.views.get(cell))
}

test "a split goes round a line that's conceded, and judges who can't move" {
  outline = heading(0, :any, [
    heading(6, :all, [point(1), point(2), point(3)]),
    heading(7, :all, [point(4), point(5)]),
  ])
  it = problem(outline, ["NNNYY", "NNNYY", "NNNYY", "NNNYY", "NNNYY", "NNNYY", "NNNYY"])
  settled = Set.of(it.cells().filter(cell => cell.point <= 3 or cell.judge <= 3))
  found = find_split(outline, it.judges, it.views, settled) else panic("there is a split")
  expect newly_held(it.views, found).size == 4
}

type SmallBench = Int where 3 <= it <= 5

// The fewest changes that split the counts, by trying each number in turn, up to `most`.
fn fewest_by_trying(it: Problem, settled: Settled, most: Int) -> Int? {
  movable = it.cells().filter(cell => not settled.has(cell))
  var views = copy it.views
  for count in 0..=min(most, movable.size) {
    if splits_with(count, movable, it, edit views) { return count }
  }

  none
}

fn splits_with(count: Int, movable: [Cell], it: Problem, edit views: Views) -> Bool {
  if count == 0 { return is_split(it.outline, it.judges, views) }
  for at, cell in movable {
    for side in Side.all {
      if it.views.get(cell) == side { continue }
      views[cell] = side
      if splits_with(count - 1, movable[at + 1..], it, edit views) { return true }
    }

    record(edit views, cell, it.views.get(cell))
  }

  false
}

test "a small appeal's split is the nearest, or is ruled out, as trying every change finds" (
  seed: u64,
  judge_count: SmallBench,
) {
  it = random_problem(seed, 12, judge_count: judge_count)
  settled = some_settled(it, seed)
  fewest = fewest_by_trying(it, settled, 12)
  expect fewest_to_split(it, settled) == fewest
  expect is_ruled_out(it.outline, it.judges, it.views, settled)
    == (fewest is none and not settled.is_empty())
}

test "with five judges and twelve points, neither a near split nor two changes do better" (
  seed: u64,
) {
  set_time_limit(120s)
  it = random_problem(seed, 60, judge_count: 5)
  settled = some_settled(it, seed)
  fewest = fewest_to_split(it, settled)
  if near_split(it.outline, it.judges, it.views, settled) is some(near) {
    expect fewest is some(count) and count <= newly_held(it.views, near).size
  }

  expect fewest_by_trying(it, settled, 2) == if (fewest else 3) <= 2 { fewest } else { none }
}

test "a split is ruled out with up to five judges and twelve points, and only sought above that" {
  for (judge_count, point_count, expected) in [(5, 12, true), (6, 12, false), (5, 13, false)] {
    outline = heading(0, :all, List.filled_by(point_count, at => point(at + 1)))
    ballot = "Y".repeat(point_count)
    it = problem(outline, List.filled_by(judge_count, _ => ballot[..]))
    expect is_ruled_out(outline, it.judges, it.views, Set.of(it.cells())) == expected
  }
}
