import ../examples
import ./appeal { max_depth, max_issues }

// The ids, nested as in "1(2 3(4 5))".
fn shape(issue: Issue) -> Text {
  if issue.is_point() { "{issue.id}" } else { "{issue.id}({issue.parts.map(shape).join(" ")})" }
}

test "a point is added after an issue, or under it" {
  var appeal = examples.ferry()
  expect add_point(edit appeal, place_after(appeal.outline, 4) else panic("it has a heading")) == 10
  expect add_point(edit appeal, Place { parent: 2 }) == 11
  expect shape(appeal.outline) == "1(2(11) 3(4 10 5) 6(7 8 9))"
  expect place_after(appeal.outline, 9) == Place { parent: 6 }
  expect place_after(appeal.outline, 1) is none
}

test "an issue moves with its parts and views, but never into itself" {
  var appeal = examples.ferry()
  expect move_issue(edit appeal, 3, Place { parent: 6, before: 8 })
  expect shape(appeal.outline) == "1(2 6(7 3(4 5) 8 9))"
  expect appeal.views == examples.ferry().views

  before = copy appeal
  expect not move_issue(edit appeal, 6, Place { parent: 4 })
  expect not move_issue(edit appeal, 6, Place { parent: 6 })
  expect not move_issue(edit appeal, 1, Place { parent: 2 })
  expect appeal == before
}

test "a heading's own views don't count, and come back if it's a point again" {
  var appeal = examples.contract()
  part = add_point(edit appeal, Place { parent: 2 }) else panic("there's room")
  expect appeal.winner(:by_issue) is none
  remove_issue(edit appeal, part)
  expect appeal == examples.contract()
}

test "a new judge or point starts undecided, even if it takes an old id" {
  var appeal = examples.contract()
  remove_judge(edit appeal, 2)
  remove_issue(edit appeal, 3)
  expect add_judge(edit appeal) == 2 and add_point(edit appeal, Place { parent: 1 }) == 3
  expect Set.of(appeal.views.keys())
    == Set.of([Cell { judge: 1, point: 2 }, Cell { judge: 3, point: 2 }])
}

test "a file's stray views aren't inherited either" {
  var appeal = examples.contract()
  appeal.views[Cell { judge: 4, point: 2 }] = :yes
  appeal.views[Cell { judge: 1, point: 4 }] = :yes
  expect add_judge(edit appeal) == 4 and add_point(edit appeal, Place { parent: 1 }) == 4
  expect appeal.views == examples.contract().views
}

test "the limits refuse a change and leave the appeal whole" {
  var appeal = Appeal.blank(), deepest = 2
  while add_judge(edit appeal) is not none {}
  expect appeal.bench.size == max_judges
  for judge in appeal.judges() { remove_judge(edit appeal, judge) }
  expect appeal.bench.size == 1

  while add_point(edit appeal, Place { parent: deepest }) is some(id) { deepest = id }
  expect appeal.outline.lines().map(line => line.depth).max() == max_depth
  expect not move_issue(edit appeal, 2, Place { parent: 3 })
  while add_point(edit appeal, Place { parent: 1 }) is not none {}
  expect appeal.outline.lines().size == max_issues
}

type SomeId = Int where 1 <= it <= 10

test "no moves lose or repeat an issue, or change a view" (moves: List<(SomeId, SomeId, SomeId?)>) {
  var appeal = examples.ferry()
  for (id, parent, before) in moves { _ = move_issue(edit appeal, id, Place { parent, before }) }
  expect appeal.outline.lines().map(line => line.id).sorted() == [1, 2, 3, 4, 5, 6, 7, 8, 9]
  expect appeal.views == examples.ferry().views
}
