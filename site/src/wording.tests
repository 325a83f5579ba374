import ./rules/helpers { heading, point }
import ./rules/outline { Rule }

fn worded(rule: Rule, size: Int) -> Text {
  requirement(heading(0, rule, List.filled_by(size, at => point(at + 1))))
}

test worded {
  :any, 1         => "Needs its one part"
  :all, 2         => "Needs both"
  :any, 2         => "Needs any 1 of 2"
  :all, 3         => "Needs all 3"
  :at_least(2), 3 => "Needs 2 of 3"
  :at_least(4), 3 => "Needs all 3"
}
