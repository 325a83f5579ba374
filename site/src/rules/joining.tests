import ../examples
import ./appeal { Outline }
import ./drafting { Place, add_point }
import ./helpers { random_problem, some_settled }

test "a view that becomes undecided is a change" {
  var appeal = examples.busker()
  joining = join(edit appeal, 1, 9)
  expect joining.changed == Set.of([2, 4, 6, 7].map(point => Cell { judge: 1, point }))
  expect appeal.views.filter((cell, _) => cell.judge == 1).values() == [:no]
}

test "views that are set aside are neither taken nor counted, even if they're settled" {
  var appeal = examples.contract()
  appeal.settled.add(Cell { judge: 3, point: 2 })
  for parent in [2, 3] { _ = add_point(edit appeal, Place { parent }) }
  before = copy appeal
  expect join(edit appeal, 3, 2) == Joining { changed: Set(), kept: Set() }
  expect appeal == before
}

test "a join is the same as setting each of the judge's views by hand" (seed: u64, pair: (u8, u8)) {
  it = random_problem(seed, 40)
  if it.is_too_deep() {
    expect Outline.of(it.outline) is none
    return
  }

  before = it.as_appeal(settled: some_settled(it, seed))
  size = it.judges.size
  (judge, colleague) = (it.judges[Int(pair.0) % size], it.judges[Int(pair.1) % size])
  var joined = copy before, by_hand = copy before, refused = 0
  for point in it.outline.points() {
    (own, wanted) = (Cell { judge, point }, it.views.get(Cell { judge: colleague, point }))
    settling.set_view(edit by_hand, own, wanted)
    if by_hand.views.get(own) != wanted { refused += 1 }
  }

  joining = join(edit joined, judge, colleague)
  expect joined == by_hand and joining.kept.size == refused
  expect joining.changed.size
    == it.cells().count(cell => joined.views.get(cell) != before.views.get(cell))
}
