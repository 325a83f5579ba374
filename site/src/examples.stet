// The appeals that a new docket starts with. Their parties and judges are made up.
import ./rules/appeal { Appeal, Judge }
import ./rules/docket { Docket }
import ./rules/outline { Issue, Rule }
import ./rules/views { Cell, Views }

pub fn starting_docket() -> Docket { Docket.of([ferry(), contract(), busker()]) }

// The counts disagree, and every kind of heading is used.
pub fn ferry() -> Appeal {
  outline = heading(1, "Okafor is entitled to damages", :all, [
    point(2, "The ferry line owed her a duty of care"),
    heading(3, "It breached that duty", :any, [
      point(4, "The gangway was too dimly lit"),
      point(5, "The crew should have warned of the swell"),
    ]),
    heading(6, "The waiver on her ticket is void", :at_least(2), [
      point(7, "It was buried in fine print"),
      point(8, "She had no other way to cross"),
      point(9, "It offends public policy"),
    ]),
  ])

  facts = "A night nurse fell from a gangway on her way to work. Her ticket waived all claims, and the trial court threw out her suit."
  argued("Okafor", "Harbor Ferries", facts, outline, [
    ("Abara", "YYNYYN"),
    ("Brandt", "YYYYNY"),
    ("Castillo", "YNNYY-"),
    ("Dunne", "YNNNYN"),
    ("Eze", "NY-YNN"),
  ])
}

// The smallest split there is, known as the doctrinal paradox.
pub fn contract() -> Appeal {
  outline = heading(1, "Lindqvist is liable", :all, [
    point(2, "Their emails formed a contract"),
    point(3, "Delivering in June broke it"),
  ])

  facts = "A boatbuilder promised a hull “by spring” in an exchange of emails, and delivered it on the tenth of June."
  argued("Marsh", "Lindqvist", facts, outline, [("Ferro", "YY"), ("Gill", "YN"), ("Haddad", "NY")])
}

// A full bench, on which the counts agree and one line of reasoning has a bare majority.
pub fn busker() -> Appeal {
  outline = heading(1, "The ordinance must be struck down", :all, [
    point(2, "Vance has standing to challenge it"),
    heading(3, "It is unconstitutional", :any, [
      point(4, "It is too vague to obey"),
      heading(5, "It unduly restricts speech", :all, [
        point(6, "The station concourse is a public forum"),
        point(7, "A narrower rule would do as well"),
      ]),
    ]),
  ])

  facts = "A cellist was fined under a ban on “disruptive performance” in the concourse of the city’s main station."
  argued("Vance", "City of Alder", facts, outline, [
    ("Ito", "YNYY"),
    ("Joshi", "YYYY"),
    ("Kerr", "YNYY"),
    ("Lund", "Y-YY"),
    ("Moss", "YNYY"),
    ("Novak", "YYN-"),
    ("Ortiz", "YNNY"),
    ("Park", "NNNN"),
    ("Quinn", "N---"),
  ])
}

fn point(id: Int, title: Str) -> Issue { Issue { id, title } }

fn heading(id: Int, title: Str, rule: Rule, parts: List<Issue>) -> Issue {
  Issue { id, title, rule, parts }
}

// Each ballot has a judge's name, and a Y, an N or a dash for each point in reading order.
fn argued(
  appellant: Str,
  respondent: Str,
  facts: Str,
  outline: Issue,
  ballots: [(Str, Str)],
) -> Appeal {
  var bench = List<Judge>(), views = Views()
  for seat, (name, marks) in ballots {
    bench.push(Judge { id: seat + 1, name })
    for at, id in outline.points() {
      if marks[at] == '-' { continue }
      views[Cell { judge: seat + 1, point: id }] = if marks[at] == 'Y' { :yes } else { :no }
    }
  }

  Appeal { appellant, respondent, facts, outline, bench, views }
}

expect ferry().is_split() and contract().is_split() and not busker().is_split()
