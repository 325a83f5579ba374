// Which of the page's tabs is showing.

pub table Stage | label: Str {
  tally         | "Views and counts"
  outline       | "Edit the outline"
  bench         | "Parties and judges"
}

pub var current = Stage.tally

pub fn show(stage: Stage) { @current = stage }
