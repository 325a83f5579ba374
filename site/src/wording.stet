// How the page names things. Any name may be left blank, so each has something to fall back on.
import unicode
import ./rules/appeal { Appeal }
import ./rules/outline { Issue }
import ./rules/tally { Method }
import ./rules/views { Side }

fn or_else(name: Str, fallback: Str) -> Text {
  trimmed = unicode.trim(name)
  if trimmed.is_empty() { fallback } else { trimmed }
}

fn are_distinct(names: [Text]) -> Bool {
  Set.of(names.map(name => unicode.name_key(name))).size == names.size
}

// A party's name as it stands in the name of the case.
pub fn plain_party(appeal: Appeal, side: Side) -> Text {
  match side {
    :yes => or_else(appeal.appellant, "Appellant")
    :no => or_else(appeal.respondent, "Respondent")
  }
}

pub fn case_name(appeal: Appeal) -> Text {
  "{plain_party(appeal, :yes)} v. {plain_party(appeal, :no)}"
}

// In Smith v. Smith, a name alone wouldn't say who won.
pub fn party(appeal: Appeal, side: Side) -> Text {
  name = plain_party(appeal, side)
  if are_distinct([name, plain_party(appeal, side.opposite())]) { return name }
  "{name} ({if side == :yes { "appellant" } else { "respondent" }})"
}

// If any two judges have one name, they're all told apart by their seats.
pub fn judge_name(appeal: Appeal, id: Int) -> Text {
  seat = appeal.bench.find_where(judge => judge.id == id) else return "A former judge"
  names = List.filled_by(appeal.bench.size, at => or_else(appeal.bench[at].name, "Judge {at + 1}"))
  if are_distinct(names) { names[seat] } else { "{names[seat]} (seat {seat + 1})" }
}

pub fn issue_title(title: Str) -> Text { or_else(title, "Untitled issue") }

// An issue's number and title, as in "2.1 The gangway was too dimly lit".
pub fn cited(number: Str, title: Str) -> Text { "{number} {issue_title(title)}".trim() }

pub table method_name(method: Method) -> Str {
  :by_judge => "Judge by judge"
  :by_issue => "Issue by issue"
}

pub fn view_name(view: Side?) -> Str {
  side = view else return "Undecided"
  if side == :yes { "Yes" } else { "No" }
}

// What follows from the views. Only a judge's own view is called undecided.
pub fn finding_name(finding: Side?) -> Str {
  if finding is none { "Open" } else { view_name(finding) }
}

// A class for the color of a side, or of neither.
pub fn tone(view: Side?) -> Literal {
  side = view else return "for-neither"
  if side == :yes { "for-yes" } else { "for-no" }
}

// What a heading asks of the appellant, as in "Needs 2 of 3".
pub fn requirement(heading: Issue) -> Text {
  (needed, size) = (heading.parts_needed(:yes), heading.parts.size)
  if size == 1 { return "Needs its one part" }
  if needed == size {
    return if size == 2 { "Needs both" } else { "Needs all {size}" }
  }

  if needed == 1 { "Needs any 1 of {size}" } else { "Needs {needed} of {size}" }
}

pub fn outcome(appeal: Appeal, winner: Side?) -> Text {
  if winner is some(side) { "{party(appeal, side)} wins" } else { "No winner" }
}

pub fn leaning(appeal: Appeal, conclusion: Side?) -> Text {
  if conclusion is some(side) { "for {party(appeal, side)}" } else { "open" }
}

pub table count_name(method: Method) -> Str {
  :by_judge => "count by judge"
  :by_issue => "count by issue"
}

// Joins the items as in "Abara, Brandt and Eze".
pub fn listed(items: [Text]) -> Text {
  if items.size < 2 { return items.join("") }
  "{items[..items.size - 1].join(", ")} and {items[items.size - 1]}"
}

expect listed([]) == "" and listed(["a"]) == "a" and listed(["a", "b", "c"]) == "a, b and c"
