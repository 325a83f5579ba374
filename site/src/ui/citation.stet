import ../rules/outline { Line }
import ../wording

// An issue's number and title.
pub view Citation(line: Line) {
  if not line.number.is_empty() { <span>{line.number}</span> " " }
  {wording.issue_title(line.title)}
}
