// Changes to an appeal's outline and bench. One that would pass a limit is refused, and does
// nothing.
import ./appeal { Appeal, Bench, Judge, Outline }
import ./outline { Issue, Rule }

// A place in the outline: under a parent, and just before one of its parts, or else last.
pub data Place { parent: Int, before: Int? = none }

// The place that follows this issue, under the same heading. The whole appeal has none.
pub fn place_after(outline: Issue, id: Int) -> Place? {
  if outline.parts.find_where(part => part.id == id) is some(at) {
    return Place { parent: outline.id, before: outline.parts.get(at + 1)?.id }
  }

  outline.parts.filter_map(part => place_after(part, id)).first()
}

pub fn retitle(edit appeal: Appeal, id: Int, title: Str) {
  var outline: Issue = copy appeal.outline
  change_issue(edit outline, id, issue => issue.title = title)
  _ = set_outline(edit appeal, outline)
}

pub fn set_rule(edit appeal: Appeal, id: Int, rule: Rule) {
  var outline: Issue = copy appeal.outline
  change_issue(edit outline, id, issue => issue.rule = rule)
  _ = set_outline(edit appeal, outline)
}

// Adds an untitled point on which everyone is undecided, and returns its id.
pub fn add_point(edit appeal: Appeal, place: Place) -> Int? {
  id = unused_id(appeal.outline.lines().map(line => line.id))
  var outline: Issue = copy appeal.outline
  if insert(edit outline, Issue { id, title: "" }, place) and set_outline(edit appeal, outline) {
    id
  } else {
    none
  }
}

// Removes an issue with all that's under it. The whole appeal can't be removed.
pub fn remove_issue(edit appeal: Appeal, id: Int) {
  var outline: Issue = copy appeal.outline
  cut(edit outline, id)
  _ = set_outline(edit appeal, outline)
}

// A point that gains a part becomes a heading. Its views are kept, but count for nothing unless it
// becomes a point again.
pub fn move_issue(edit appeal: Appeal, id: Int, place: Place) -> Bool {
  if id == appeal.outline.id { return false }
  moved = copy appeal.outline.find(id) else return false
  var outline: Issue = copy appeal.outline
  cut(edit outline, id)

  // A parent that was inside the moved issue has gone with it, so such a move is refused here.
  insert(edit outline, moved, place) and set_outline(edit appeal, outline)
}

pub fn add_judge(edit appeal: Appeal) -> Int? {
  id = unused_id(appeal.judges())
  if set_bench(edit appeal, appeal.bench + [Judge { id, name: "" }]) { id } else { none }
}

pub fn remove_judge(edit appeal: Appeal, id: Int) {
  _ = set_bench(edit appeal, appeal.bench.filter(judge => judge.id != id))
}

pub fn rename_judge(edit appeal: Appeal, id: Int, name: Str) {
  _ = set_bench(edit appeal, appeal.bench.map(judge => Judge {
    id: judge.id,
    name: if judge.id == id { name } else { judge.name },
  }))
}

// Only the judges who were on the bench and still are keep their views. So someone who's later
// given the same id can't inherit any.
pub fn set_bench(edit appeal: Appeal, judges: List<Judge>) -> Bool {
  bench = Bench.of(judges) else return false
  staying = appeal.judges().filter(id => judges.any(judge => judge.id == id))
  appeal.views.retain((cell, _) => staying.has(cell.judge))
  appeal.bench = bench
  true
}

// The same goes for issues.
fn set_outline(edit appeal: Appeal, outline: Issue) -> Bool {
  checked = Outline.of(outline) else return false
  staying =
    Set.of(appeal.outline.lines().map(line => line.id).filter(id => outline.find(id) is not none))
  appeal.views.retain((cell, _) => staying.has(cell.point))
  appeal.outline = checked
  true
}

fn unused_id(ids: [Int]) -> Int {
  claim not ids.has(result)

  var id = 1
  while ids.has(id) { id += 1 }
  id
}

fn change_issue(edit issue: Issue, id: Int, change: fn(edit Issue)) {
  if issue.id == id { return change(edit issue) }
  for edit part in issue.parts { change_issue(edit part, id, change) }
}

fn cut(edit issue: Issue, id: Int) {
  issue.parts.retain(part => part.id != id)
  for edit part in issue.parts { cut(edit part, id) }
}

fn insert(edit outline: Issue, added: Issue, place: Place) -> Bool {
  if outline.find(place.parent) is none { return false }
  change_issue(edit outline, place.parent, parent => {
    at = parent.parts.find_where(part => place.before == part.id) else parent.parts.size
    parent.parts.insert(at, added)
  })

  true
}
