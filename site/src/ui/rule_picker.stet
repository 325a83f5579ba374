// How many of its parts a heading needs.
import ../desk
import ../rules/drafting
import ../rules/outline { Issue, Rule }
import ../wording

pub view RulePicker(heading: Issue) {
  live size = heading.parts.size

  <label>
    "To win it, {wording.party(desk.appeal, :yes)} needs"
    <select id="rule" value={choice_for(heading.rule)} on.change={choose(heading.id, value)}>
      <option value="all">"All of its parts"</option>
      <option value="any">"Any one of its parts"</option>
      for number in 2..=@size {
        <option value="{number}">"At least {number} of its {@size} parts"</option>
      }
      if heading.rule is :at_least(number) and number > @size {
        <option value="{number}">"At least {number}, or all while it has fewer"</option>
      }
    </select>
  </label>
}

fn choice_for(rule: Rule) -> Text {
  match rule {
    :all => "all"
    :any => "any"
    :at_least(number) => if number < 2 { "any" } else { "{number}" }
  }
}

test choice_for {
  :all         => "all"
  :any         => "any"
  :at_least(1) => "any"
  :at_least(2) => "2"
  :at_least(3) => "3"
  :at_least(4) => "4"
}

fn rule_for(choice: Str) -> Rule {
  if choice.to_int() is some(number) { return :at_least(number) }
  if choice == "any" { :any } else { :all }
}

fn choose(id: Int, choice: Str) {
  rule = rule_for(choice)
  desk.change(it => drafting.set_rule(edit it, id, rule))
}

type PartCount = Int where 1 <= it <= 8

test "the choice that's shown is the heading's rule, however many parts it comes to have" (
  rule: Rule,
  size: PartCount,
) {
  parts = List.filled_by(size, id => Issue { id, title: "" })
  real = Issue { id: -1, title: "", rule, parts }
  shown = Issue { ..real, rule: rule_for(choice_for(rule)) }
  expect shown.parts_needed(:yes) == real.parts_needed(:yes)
}
