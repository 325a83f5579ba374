import ./rules/appeal { Judge }
import ./rules/helpers { heading, point }
import ./rules/outline { Rule }

fn worded(rule: Rule, size: Int) -> Text {
  requirement(heading(0, rule, List.filled_by(size, at => point(at + 1))))
}

test worded {
  :any, 1         => "Needs its one part"
  :all, 2         => "Needs both"
  :any, 2         => "Needs any 1 of 2"
  :all, 3         => "Needs all 3"
  :at_least(2), 3 => "Needs 2 of 3"
  :at_least(4), 3 => "Needs all 3"
}

// These look alike, or like what stands in for a blank.
const lookalikes: List<Text> = [
  "", " ", "Smith", "smith ", "Appellant", "Respondent", "Judge 2", "Smith (seat 1)",
  "Smith (appellant)", "Ng",
]

fn looks(name: Str) -> Text { unicode.name_key(name) }

test "whatever they're called, no two parties and no two judges read alike" {
  for first in lookalikes {
    for second in lookalikes {
      for third in lookalikes {
        typed = [first, second, third]
        appeal = Appeal {
          ..Appeal.blank(),
          appellant: first,
          respondent: second,
          bench: List.filled_by(3, id => Judge { id, name: typed[id] }),
        }

        expect looks(party(appeal, :yes)) != looks(party(appeal, :no))
        expect Set.of(appeal.judges().map(id => looks(judge_name(appeal, id)))).size == 3
        expect party(appeal, :yes).starts_with(first.trim())
        expect judge_name(appeal, 2).starts_with(third.trim())
      }
    }
  }
}
