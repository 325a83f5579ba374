// Small appeals for the tests of the rules.
import random
import ./appeal { Appeal, Judge }
import ./outline { Issue, Rule }
import ./views { Cell, Settled, Side, Views }

pub data Problem { outline: Issue, judges: List<Int>, views: Views }

pub fn point(id: Int) -> Issue { Issue { id, title: "Point {id}" } }

pub fn heading(id: Int, rule: Rule, parts: List<Issue>) -> Issue {
  Issue { id, title: "Heading {id}", rule, parts }
}

// Each ballot is one judge's views in reading order, as in "YN-". The judges are numbered from 1.
pub fn problem(outline: Issue, ballots: [Str]) -> Problem {
  var views = Views()
  for seat, ballot in ballots {
    for at, id in outline.points() {
      cell = Cell { judge: seat + 1, point: id }
      if ballot[at] == 'Y' { views[cell] = :yes }
      if ballot[at] == 'N' { views[cell] = :no }
    }
  }

  Problem { outline, judges: List.filled_by(ballots.size, seat => seat + 1), views }
}

// A problem of any shape, with at most `max_views` views to record.
pub fn random_problem(seed: u64, max_views: Int, judge_count: Int? = none) -> Problem {
  var rng = random.new(seed), next_id = 0
  bench_size = judge_count else (1 + rng.below(min(max_views / 2, 9)))
  outline = random_issue(edit rng, edit next_id, max_views / bench_size)
  marks = ["YN", "YYNN-", "YYYN", "YN--"][rng.below(4)]
  var ballots = List<Text>()
  for _ in 0..bench_size {
    var ballot = ""
    for _ in outline.points() { ballot.add("{Char(marks[rng.below(marks.size)])}") }
    ballots.push(ballot)
  }

  problem(outline, ballots.map(ballot => ballot[..]))
}

fn random_issue(edit rng: random.Rng, edit next_id: Int, point_count: Int) -> Issue {
  next_id += 1
  id = next_id
  if point_count == 1 and rng.below(6) > 0 { return point(id) }

  var parts = List<Issue>(), left = point_count
  while left > 0 {
    share = 1 + rng.below(min(left, point_count.ceil_div(2)))
    parts.push(random_issue(edit rng, edit next_id, share))
    left -= share
  }

  rules: List<Rule> = [:all, :any, :at_least(1 + rng.below(parts.size + 1))]
  heading(id, rules[rng.below(3)], parts)
}

pub fn Problem.cells(self) -> List<Cell> {
  @judges.flat_map(judge => @outline.points().map(id => Cell { judge, point: id }))
}

// Now and then a random outline is nested deeper than an appeal's may be.
pub fn Problem.is_too_deep(self) -> Bool { @outline.lines().any(line => line.depth > 8) }

// Ames v. Rao, before judges called J1, J2 and so on. They sit in the reverse of their ids' order,
// so that a seat can't pass for an id.
pub fn Problem.as_appeal(self, settled: Settled = Settled()) -> Appeal {
  bench = @judges.reversed().map(id => Judge { id, name: "J{id}" })
  Appeal { appellant: "Ames", respondent: "Rao", outline: @outline, bench, views: @views, settled }
}

// None, a few, half or most of a problem's views.
pub fn some_settled(it: Problem, seed: u64) -> Settled {
  var rng = random.new(~seed)
  tenths = [0, 1, 3, 5, 8][rng.below(5)]
  Set.of(it.cells().filter(_ => rng.below(10) < tenths))
}

// Every way to fill in all of these cells.
pub fn fillings(views: Views, cells: [Cell]) -> List<Views> {
  var all: List<Views> = [views]
  for cell in cells {
    all = all.flat_map(earlier => Side.all.map(side => {
      var filled = copy earlier
      filled[cell] = side
      filled
    }))
  }

  all
}
