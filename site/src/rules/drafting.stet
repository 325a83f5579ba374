// Changes to an appeal's outline and bench. One that would pass a limit is refused, and does
// nothing.
import ./appeal { Appeal, Bench, Judge, Outline, max_judges }
import ./outline { Issue, Rule, has_issue }
import ./views { Cell }

// A place in the outline: under a parent, and just before one of its parts, or else last.
pub data Place { parent: Int, before: Int? = none }

// Whether the appeal has both this judge and this issue. A file may have views of others too.
spec fn has_cell(appeal: Appeal, cell: Cell) -> Bool {
  appeal.bench.any(judge => judge.id == cell.judge) and has_issue(appeal.outline, cell.point)
}

// What every edit promises. A judge who remains has the same view of each issue that remains,
// settled or not as it was. A judge or an issue that's new has no views at all, and nothing
// settled.
spec fn keeps_views(before: Appeal, after: Appeal) -> Bool {
  every cell: Cell {
    if has_cell(after, cell) {
      after.views.get(cell) == (if has_cell(before, cell) { before.views.get(cell) } else { none })
        and after.settled.has(cell) == (has_cell(before, cell) and before.settled.has(cell))
    }
  }
}

spec fn redrafts_outline(before: Appeal, after: Appeal) -> Bool {
  keeps_views(before, after) and identical(after, Appeal {
    ..before,
    outline: after.outline,
    views: after.views,
    settled: after.settled,
  })
}

spec fn reseats_bench(before: Appeal, after: Appeal) -> Bool {
  keeps_views(before, after) and identical(after, Appeal {
    ..before,
    bench: after.bench,
    views: after.views,
    settled: after.settled,
  })
}

// The place that follows this issue, under the same heading. The whole appeal has none.
pub fn place_after(outline: Issue, id: Int) -> Place? {
  if outline.parts.find_where(part => part.id == id) is some(at) {
    return Place { parent: outline.id, before: outline.parts.get(at + 1)?.id }
  }

  outline.parts.filter_map(part => place_after(part, id)).first()
}

pub fn retitle(edit appeal: Appeal, id: Int, title: Str) {
  claim redrafts_outline(old appeal, appeal)

  var outline: Issue = copy appeal.outline
  change_issue(edit outline, id, issue => issue.title = title)
  _ = set_outline(edit appeal, outline)
}

pub fn set_rule(edit appeal: Appeal, id: Int, rule: Rule) {
  claim redrafts_outline(old appeal, appeal)

  var outline: Issue = copy appeal.outline
  change_issue(edit outline, id, issue => issue.rule = rule)
  _ = set_outline(edit appeal, outline)
}

// Adds an untitled point on which everyone is undecided, and returns its id.
pub fn add_point(edit appeal: Appeal, place: Place) -> Int? {
  claim redrafts_outline(old appeal, appeal)
  claim if result is none { identical(appeal, old appeal) }
  claim if result is some(added) {
    not has_issue(old appeal.outline, added)
      and every cell, _ in appeal.views { cell.point != added }
  }

  id = unused_id(appeal.outline.lines().map(line => line.id))
  var outline: Issue = copy appeal.outline
  if insert(edit outline, Issue { id, title: "" }, place) and set_outline(edit appeal, outline) {
    id
  } else {
    none
  }
}

// Removes an issue with all that's under it. The whole appeal can't be removed.
pub fn remove_issue(edit appeal: Appeal, id: Int) {
  claim redrafts_outline(old appeal, appeal)

  var outline: Issue = copy appeal.outline
  cut(edit outline, id)
  _ = set_outline(edit appeal, outline)
}

// A point that gains a part becomes a heading. Its views are kept, but count for nothing unless it
// becomes a point again.
pub fn move_issue(edit appeal: Appeal, id: Int, place: Place) -> Bool {
  claim redrafts_outline(old appeal, appeal)
  claim if not result { identical(appeal, old appeal) }

  if id == appeal.outline.id { return false }
  moved = copy appeal.outline.find(id) else return false
  var outline: Issue = copy appeal.outline
  cut(edit outline, id)

  // A parent that was inside the moved issue has gone with it, so such a move is refused here.
  insert(edit outline, moved, place) and set_outline(edit appeal, outline)
}

pub fn add_judge(edit appeal: Appeal) -> Int? {
  claim reseats_bench(old appeal, appeal)
  claim (result is none) == (old appeal.bench.size == max_judges)
  claim if result is none { identical(appeal, old appeal) }
  claim if result is some(added) {
    appeal.bench == old appeal.bench + [Judge { id: added, name: "" }]
      and every cell, _ in appeal.views { cell.judge != added }
  }

  id = unused_id(appeal.judges())
  if set_bench(edit appeal, appeal.bench + [Judge { id, name: "" }]) { id } else { none }
}

pub fn remove_judge(edit appeal: Appeal, id: Int) {
  claim reseats_bench(old appeal, appeal)
  claim appeal.bench
    == if old appeal.bench.size == 1 {
      old appeal.bench
    } else {
      (old appeal.bench).filter(judge => judge.id != id)
    }

  others = appeal.bench.filter(judge => judge.id != id)
  prove others.all_distinct(judge => judge.id)
  _ = set_bench(edit appeal, others)
}

pub fn rename_judge(edit appeal: Appeal, id: Int, name: Str) {
  claim reseats_bench(old appeal, appeal)
  claim appeal.bench.size == old appeal.bench.size
  claim every seat, judge in old appeal.bench {
    appeal.bench[seat] == if judge.id == id { Judge { id, name } } else { judge }
  }

  _ = set_bench(edit appeal, appeal.bench.map(judge => Judge {
    id: judge.id,
    name: if judge.id == id { name } else { judge.name },
  }))
}

// Only the judges who were on the bench and still are keep their views. So someone who's later
// given the same id can't inherit any.
pub fn set_bench(edit appeal: Appeal, judges: List<Judge>) -> Bool {
  claim reseats_bench(old appeal, appeal)
  claim result == (1 <= judges.size <= max_judges and judges.all_distinct(judge => judge.id))
  claim if result { appeal.bench == judges } else { identical(appeal, old appeal) }

  bench = Bench.of(judges) else return false
  staying = appeal.judges().filter(id => judges.any(judge => judge.id == id))
  prove every id: Int {
    staying.has(id)
      == (appeal.bench.any(judge => judge.id == id) and bench.any(judge => judge.id == id))
  }

  appeal.views.retain((cell, _) => staying.has(cell.judge))
  appeal.settled.retain(cell => staying.has(cell.judge))
  appeal.bench = bench
  true
}

// The same goes for issues.
fn set_outline(edit appeal: Appeal, outline: Issue) -> Bool {
  claim redrafts_outline(old appeal, appeal)
  claim if result { appeal.outline == outline } else { identical(appeal, old appeal) }

  checked = Outline.of(outline) else return false
  staying =
    Set.of(appeal.outline.lines().map(line => line.id).filter(id => outline.find(id) is not none))
  prove every id: Int {
    staying.has(id) == (has_issue(appeal.outline, id) and has_issue(checked, id))
  }

  appeal.views.retain((cell, _) => staying.has(cell.point))
  appeal.settled.retain(cell => staying.has(cell.point))
  appeal.outline = checked
  prove every cell: Cell {
    appeal.views.get(cell)
      == if staying.has(cell.point) { (old appeal.views).get(cell) } else { none }
  }

  true
}

fn unused_id(ids: [Int]) -> Int {
  claim not ids.has(result)

  var id = 1
  while ids.has(id) { id += 1 }
  id
}

fn change_issue(edit issue: Issue, id: Int, change: fn(edit Issue)) {
  if issue.id == id { return change(edit issue) }
  for edit part in issue.parts { change_issue(edit part, id, change) }
}

fn cut(edit issue: Issue, id: Int) {
  issue.parts.retain(part => part.id != id)
  for edit part in issue.parts { cut(edit part, id) }
}

fn insert(edit outline: Issue, added: Issue, place: Place) -> Bool {
  if outline.find(place.parent) is none { return false }
  change_issue(edit outline, place.parent, parent => {
    at = parent.parts.find_where(part => place.before == part.id) else parent.parts.size
    parent.parts.insert(at, added)
  })

  true
}
