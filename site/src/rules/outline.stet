// The issues of an appeal, nested under headings.
import json { Json }
import ./views { Side }

// How many of a heading's parts the appellant has to win.
pub type Rule = all | any | at_least(Int)
pub Rule is Json

// An issue that has parts is a heading. One that has none is a point, and judges vote only on
// those.
pub data Issue { id: Int, title: Text, rule: Rule = :all, parts: List<Issue> = [] }
pub Issue is Json

pub fn Issue.is_point(self) -> Bool { @parts.is_empty() }

// How many of a heading's parts a side has to win. The respondent needs enough to put the
// appellant's number out of reach. Deleting parts can leave a number too high, and it then means
// all.
pub fn Issue.parts_needed(self, side: Side) -> Int {
  require not @is_point()
  claim 1 <= result <= @parts.size
  claim if @rule == :all {
    result == if side == :yes { @parts.size } else { 1 }
  }

  claim if @rule == :any {
    result == if side == :yes { 1 } else { @parts.size }
  }

  claim if @rule is :at_least(number) and 1 <= number <= @parts.size {
    result == if side == :yes { number } else { @parts.size - number + 1 }
  }

  // A number that's out of range means all of the parts if it's too high, and any if it's too low.
  claim if @rule is :at_least(number) and number > @parts.size {
    result == if side == :yes { @parts.size } else { 1 }
  }

  claim if @rule is :at_least(number) and number < 1 {
    result == if side == :yes { 1 } else { @parts.size }
  }

  to_succeed = match @rule {
    :all => @parts.size
    :any => 1
    :at_least(number) => number.clamp(1, @parts.size)
  }

  if side == :yes { to_succeed } else { @parts.size - to_succeed + 1 }
}

// Whether the point with this id is at or under the issue.
pub spec fn has_point(issue: Issue, id: Int) -> Bool {
  if issue.parts.is_empty() {
    issue.id == id
  } else {
    any part in issue.parts { has_point(part, id) }
  }
}

// The ids of the points at or under this issue, in reading order.
pub fn Issue.points(self) -> List<Int> {
  claim every id: Int { result.has(id) == has_point(self, id) }

  if @is_point() { [@id] } else { @parts.flat_map(part => part.points()) }
}

// Whether the point or heading with this id is at or under the issue.
pub spec fn has_issue(issue: Issue, id: Int) -> Bool {
  issue.id == id or any part in issue.parts { has_issue(part, id) }
}

// How many of the issues at or under this one have the id.
pub spec fn uses_of(issue: Issue, id: Int) -> Int {
  Int(issue.id == id) + issue.parts.sum(part => uses_of(part, id))
}

// An issue's place in the outline. The number is like "2.1", and the whole appeal's is empty.
pub data Line { id: Int, number: Text, depth: Int, title: Text }

// This issue and all those under it, in reading order.
pub fn Issue.lines(self, number: Str = "", depth: Int = 0) -> List<Line> {
  claim every id: Int { result.any(line => line.id == id) == has_issue(self, id) }
  claim every id: Int { result.count(line => line.id == id) == uses_of(self, id) }

  var lines: List<Line> = [Line { id: @id, number, depth, title: @title }]
  for at, part in @parts {
    invariant every id: Int {
      lines.any(line => line.id == id)
        == (@id == id or any earlier in @parts[..at] { has_issue(earlier, id) })
    }

    lines.append(part.lines(if depth == 0 { "{at + 1}" } else { "{number}.{at + 1}" }, depth + 1))
  }

  lines
}

pub fn Issue.find(self, id: Int) -> read Issue? {
  claim (result is not none) == has_issue(self, id)
  claim if result is some(found) { found.id == id }

  if @id == id { return self }
  for part in @parts {
    if part.find(id) is some(found) { return found }
  }

  none
}
