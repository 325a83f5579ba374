import ../examples
import ./drafting { Place, add_point, remove_issue }

test "a judge who is partly settled is settled wholly, and then unsettled" {
  var appeal = examples.contract()
  toggle(edit appeal, views_of_point(appeal, 2))
  toggle(edit appeal, views_of_judge(appeal, 1))
  expect appeal.settled.size == 4 and are_settled(appeal, views_of_judge(appeal, 1))
  toggle(edit appeal, views_of_judge(appeal, 1))
  expect appeal.settled == Set.of([Cell { judge: 2, point: 2 }, Cell { judge: 3, point: 2 }])
  unsettle_all(edit appeal)
  expect appeal == examples.contract()
}

test "a settled view that's set aside outlasts clearing, and the unsettling of its judge" {
  var appeal = examples.contract()
  cell = Cell { judge: 1, point: 2 }
  toggle(edit appeal, [cell])
  part = add_point(edit appeal, Place { parent: 2 }) else panic("there's room")
  for _ in 0..2 { toggle(edit appeal, views_of_judge(appeal, 1)) }
  clear_views(edit appeal)
  remove_issue(edit appeal, part)
  expect appeal.settled == Set.of([cell])
  expect appeal.views.size == 1 and appeal.views.get(cell) == :yes
}
