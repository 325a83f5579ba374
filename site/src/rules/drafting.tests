import ../examples
import ./appeal { max_depth, max_issues }
import ./settling
import ./views { Side }

// The ids, nested as in "1(2 3(4 5))".
fn shape(issue: Issue) -> Text {
  if issue.is_point() { "{issue.id}" } else { "{issue.id}({issue.parts.map(shape).join(" ")})" }
}

test "a point is added after an issue, or under it" {
  var appeal = examples.ferry()
  expect add_point(edit appeal, place_after(appeal.outline, 4) else panic("it has a heading")) == 10
  expect add_point(edit appeal, Place { parent: 2 }) == 11
  expect shape(appeal.outline) == "1(2(11) 3(4 10 5) 6(7 8 9))"
  expect place_after(appeal.outline, 9) == Place { parent: 6 }
  expect place_after(appeal.outline, 1) is none
}

test "an issue moves with its parts and views, but never into itself" {
  var appeal = examples.ferry()
  expect move_issue(edit appeal, 3, Place { parent: 6, before: 8 })
  expect shape(appeal.outline) == "1(2 6(7 3(4 5) 8 9))"
  expect appeal.views == examples.ferry().views

  before = copy appeal
  expect not move_issue(edit appeal, 6, Place { parent: 4 })
  expect not move_issue(edit appeal, 6, Place { parent: 6 })
  expect not move_issue(edit appeal, 1, Place { parent: 2 })
  expect appeal == before
}

test "a heading's own views don't count, and come back if it's a point again" {
  var appeal = examples.contract()
  part = add_point(edit appeal, Place { parent: 2 }) else panic("there's room")
  expect appeal.winner(:by_issue) is none
  remove_issue(edit appeal, part)
  expect appeal == examples.contract()
}

test "a new judge or point starts undecided, even if it takes an old id" {
  var appeal = examples.contract()
  remove_judge(edit appeal, 2)
  remove_issue(edit appeal, 3)
  expect add_judge(edit appeal) == 2 and add_point(edit appeal, Place { parent: 1 }) == 3
  expect Set.of(appeal.views.keys())
    == Set.of([Cell { judge: 1, point: 2 }, Cell { judge: 3, point: 2 }])
}

test "a new judge or point doesn't inherit a file's stray views" {
  var appeal = examples.contract()
  appeal.views[Cell { judge: 4, point: 2 }] = :yes
  appeal.views[Cell { judge: 1, point: 4 }] = :yes
  expect add_judge(edit appeal) == 4 and add_point(edit appeal, Place { parent: 1 }) == 4
  expect appeal.views == examples.contract().views
}

test "a new judge or point isn't settled by a file's stray marks" {
  var appeal = examples.contract()
  appeal.settled = Set.of([Cell { judge: 4, point: 2 }, Cell { judge: 1, point: 4 }])
  expect add_judge(edit appeal) == 4 and add_point(edit appeal, Place { parent: 1 }) == 4
  expect appeal.settled.is_empty()
}

test "the limits refuse a change and leave the appeal whole" {
  var appeal = Appeal.blank(), deepest = 2
  while add_judge(edit appeal) is not none {}
  expect appeal.bench.size == max_judges
  for judge in appeal.judges() { remove_judge(edit appeal, judge) }
  expect appeal.bench.size == 1

  while add_point(edit appeal, Place { parent: deepest }) is some(id) { deepest = id }
  expect appeal.outline.lines().map(line => line.depth).max() == max_depth
  expect not move_issue(edit appeal, 2, Place { parent: 3 })
  while add_point(edit appeal, Place { parent: 1 }) is not none {}
  expect appeal.outline.lines().size == max_issues
}

type SomeId = Int where 1 <= it <= 10

test "no moves lose or repeat an issue, or change a view" (moves: List<(SomeId, SomeId, SomeId?)>) {
  var appeal = examples.ferry()
  for (id, parent, before) in moves { _ = move_issue(edit appeal, id, Place { parent, before }) }
  expect appeal.outline.lines().map(line => line.id).sorted() == [1, 2, 3, 4, 5, 6, 7, 8, 9]
  expect appeal.views == examples.ferry().views
}

// The outline as a flat list, where the parts of a heading come in their order.
data Row { id: Int, parent: Int?, title: Text, rule: Rule }

fn rows_of(issue: Issue, parent: Int? = none) -> List<Row> {
  [Row { id: issue.id, parent, title: issue.title, rule: issue.rule }]
    + issue.parts.flat_map(part => rows_of(part, issue.id))
}

data Model {
  rows: List<Row>,
  judges: List<Int>,
  views: List<(Cell, Side)>,
  settled: List<Cell> = [],
}

fn Model.has_row(self, id: Int) -> Bool { @rows.any(row => row.id == id) }

// This row's id, and then those of the headings above it.
fn Model.path(self, id: Int) -> List<Int> {
  row = @rows.first_where(each => each.id == id) else return []
  if row.parent is some(parent) { [id] + @path(parent) } else { [id] }
}

fn Model.put(edit self, row: Row, before: Int?) {
  @rows.retain(other => other.id != row.id)
  at = @rows.find_where(other => other.parent == row.parent and before == other.id)
  @rows.insert(at else @rows.size, row)
}

type Edit =
  | add(SomeId, SomeId?)
  | remove(SomeId)
  | move(SomeId, SomeId, SomeId?)
  | reword(SomeId)
  | need(SomeId, Rule)
  | seat
  | unseat(SomeId)
  | vote(SomeId, SomeId, Side)
  | settle(SomeId, SomeId)
  | clear

// Makes an edit in both, and says whether they agreed about allowing it.
fn make(edit appeal: Appeal, edit model: Model, step: Edit) -> Bool {
  match step {
    :add(parent, before) => {
      has_room = model.has_row(parent) and model.path(parent).size <= 8 and model.rows.size < 100
      id = add_point(edit appeal, Place { parent, before }) else return not has_room
      if model.has_row(id) or not has_room { return false }
      model.put(Row { id, parent, title: "", rule: :all }, before)
    }
    :remove(id) => {
      remove_issue(edit appeal, id)
      if id != 1 {
        model.rows = model.rows.filter(row => not model.path(row.id).has(id))
      }
    }
    :move(id, parent, before) => {
      var moved = copy model
      is_possible = model.has_row(id) and model.has_row(parent) and not model.path(parent).has(id)
      if is_possible and model.rows.first_where(each => each.id == id) is some(row) {
        moved.put(Row { ..row, parent }, before)
      }

      is_allowed = is_possible and moved.rows.all(row => moved.path(row.id).size <= 9)
      if is_allowed { model = moved }
      return move_issue(edit appeal, id, Place { parent, before }) == is_allowed
    }
    :reword(id) => {
      retitle(edit appeal, id, "Reworded")
      for edit row in model.rows {
        if row.id == id { row.title = "Reworded" }
      }
    }
    :need(id, rule) => {
      set_rule(edit appeal, id, rule)
      for edit row in model.rows {
        if row.id == id { row.rule = rule }
      }
    }
    :seat => if add_judge(edit appeal) is some(id) { model.judges.push(id) }
    :unseat(id) => {
      remove_judge(edit appeal, id)
      if model.judges.size > 1 { model.judges.retain(judge => judge != id) }
    }
    :vote(judge, point, side) => if model.judges.has(judge) and model.has_row(point) {
      settling.set_view(edit appeal, Cell { judge, point }, side)
      if model.settled.has(Cell { judge, point }) { return true }
      model.views.retain(((cell, _)) => cell != Cell { judge, point })
      model.views.push((Cell { judge, point }, side))
    }
    :settle(judge, point) => if model.judges.has(judge) and model.has_row(point) {
      cell = Cell { judge, point }
      settling.toggle(edit appeal, [cell])
      if model.settled.find(cell) is some(at) {
        model.settled.remove(at)
      } else {
        model.settled.push(cell)
      }
    }
    :clear => {
      settling.clear_views(edit appeal)
      model.views = model.views.filter(((cell, _)) => model.settled.has(cell))
    }
  }

  model.settled =
    model.settled.filter(cell => model.judges.has(cell.judge) and model.has_row(cell.point))
  model.views =
    model.views.filter(((cell, _)) => model.judges.has(cell.judge) and model.has_row(cell.point))
  true
}

test "any run of edits does what it would to a flat list" (steps: List<Edit>) {
  var appeal = examples.ferry()
  var model = Model {
    rows: rows_of(appeal.outline),
    judges: [1, 2, 3, 4, 5],
    views: appeal.views.map((cell, side) => (cell, side)),
  }

  for step in steps {
    expect make(edit appeal, edit model, step)
    expect rows_of(appeal.outline).sorted_by(row => row.parent else 0)
      == model.rows.sorted_by(row => row.parent else 0)
    expect appeal.judges() == model.judges and appeal.views == Map.of(model.views, view => view)
    expect appeal.settled == Set.of(model.settled)
  }
}
