import ./helpers { Problem, heading, point, problem, random_problem }
import ./reasoning { decides }
import ./tally { conclusion }

// Each opinion, as in "dissent yes: points 1 2, judges 1".
fn report(it: Problem) -> List<Text> {
  all = opinions(it.outline, it.judges, it.views)
  result = winner(:by_judge, it.outline, it.judges, it.views)
  all.map(each => {
    standing = each.standing(all, result, it.judges.size)
    "{standing.name} {each.side.name}: points {spaced(each.grounds)}, judges {spaced(each.judges)}"
  })
}

fn spaced(ids: [Int]) -> Text { ids.map(id => "{id}").join(" ") }

test "in the textbook paradox, every judge writes alone" {
  it = problem(heading(0, :all, [point(1), point(2)]), ["YY", "YN", "NY"])
  expect report(it) == [
    "dissent yes: points 1 2, judges 1",
    "concurrence no: points 2, judges 2",
    "concurrence no: points 1, judges 3",
  ]
  expect pieced_together(it.outline, it.judges, it.views)
    == Opinion { side: :yes, grounds: [1, 2], judges: [1] }
}

test "a point that only undecided judges would carry isn't pieced together" {
  outline = heading(0, :any, [point(1), point(2)])
  for it in [problem(outline, ["YY", "Y-", "N-"]), problem(outline, ["YY", "YY", "N-", "Y-"])] {
    expect pieced_together(it.outline, it.judges, it.views)?.grounds == [1]
  }
}

test "what's pieced together has every ground with a majority, and none that's beside the point" {
  outline = heading(0, :any, [heading(5, :all, [point(1), point(2)]), point(3), point(4)])
  it = problem(outline, ["YNYN", "YNNY", "YNYY"])
  expect pieced_together(it.outline, it.judges, it.views)
    == Opinion { side: :yes, grounds: [3, 4], judges: [3] }
}

test "two majorities can overlap" {
  it = problem(heading(0, :any, [point(1), point(2)]), ["YN", "YY", "NY"])
  expect report(it) == ["majority yes: points 1, judges 1 2", "majority yes: points 2, judges 2 3"]
}

test "a narrower majority's extra ground is reported too" {
  it = problem(heading(0, :any, [point(1), point(2)]), ["YY", "YY", "YN"])
  expect report(it)
    == ["majority yes: points 1, judges 1 2 3", "majority yes: points 1 2, judges 1 2"]
}

test "the widest opinion on the winning side is a plurality, and an undecided judge joins nothing" {
  it = problem(heading(0, :any, [point(1), point(2)]), ["YN", "Y-", "NY", "NN", "N-"])
  expect report(it) == [
    "plurality yes: points 1, judges 1 2",
    "concurrence yes: points 2, judges 3",
    "dissent no: points 1 2, judges 4",
  ]
}

test "a dissent that's as wide doesn't stop a plurality" {
  it = problem(heading(0, :any, [point(1), point(2)]), ["YN", "YN", "NY", "NN", "NN"])
  expect report(it) == [
    "plurality yes: points 1, judges 1 2",
    "dissent no: points 1 2, judges 4 5",
    "concurrence yes: points 2, judges 3",
  ]
}

test "an opinion that adds no judge is left out, unless it's a majority's and adds a ground" {
  outline = heading(0, :any, [point(1), point(2)])
  expect report(problem(outline, ["YY", "YN", "--", "--", "--"]))
    == ["separate yes: points 1, judges 1 2"]
  expect report(problem(outline, ["YY", "YY", "YY", "YN", "NY"]))
    == ["majority yes: points 1, judges 1 2 3 4", "majority yes: points 2, judges 1 2 3 5"]
}

test "a point under a heading that's lost isn't a ground" {
  outline = heading(0, :any, [heading(4, :all, [point(1), point(2)]), point(3)])
  expect report(problem(outline, ["YNY"])) == ["majority yes: points 3, judges 1"]
}

test "without a result, opinions are only separate" {
  expect report(problem(point(1), ["Y", "N"]))
    == ["separate yes: points 1, judges 1", "separate no: points 1, judges 2"]
}

test "opinions are sound, and leave out no judge and no majority" (seed: u64, side: Side) {
  it = random_problem(seed, 30)
  all = opinions(it.outline, it.judges, it.views).filter(each => each.side == side)
  for each in all { expect decides(each.grounds, it.outline, side) }
  for judge in it.judges {
    expect all.any(each => each.judges.has(judge))
      == (conclusion(it.outline, judge, it.views) == side)
  }

  wide = all.filter(each => 2 * each.judges.size > it.judges.size)
  for members in 1..(1 << it.judges.size) {
    group = it.judges.filter(judge => (members >> (judge - 1)) % 2 == 1)
    if 2 * group.size <= it.judges.size { continue }
    shared = it.outline.points().filter(id => group.all(judge => holds(it.views, judge, id, side)))
    for ground in grounds_among(shared, it.outline, side) {
      expect wide.any(each => each.grounds.has(ground))
    }
  }
}
