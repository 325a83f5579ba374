// A practice appeal: its parties, its outline, its bench, and the one set of views that both counts
// read.
import json { Json }
import ./meaning { wins }
import ./outline { Issue, uses_of }
import ./tally { Method }
import ./views { Settled, Side, Views }

// Finding the opinions looks at every group of judges, which doubles with each seat.
pub const max_judges = 9
pub const max_issues = 100
pub const max_depth = 8

pub data Judge { key id: Int, name: Text }
pub Judge is Json

// Views are filed by id, so a repeated id would have one view counted twice.
pub type Bench = List<Judge> where is_sound_bench(it), "must be 1 to 9 judges with different ids"
pub type Outline = Issue where is_sound_outline(it), "must be a small outline with different ids"

fn is_sound_bench(judges: [Judge]) -> Bool {
  claim result == (1 <= judges.size <= max_judges and judges.all_distinct(judge => judge.id))

  1 <= judges.size <= max_judges and Set.of(judges.map(judge => judge.id)).size == judges.size
}

fn is_sound_outline(outline: Issue) -> Bool {
  claim if result {
    every id: Int { uses_of(outline, id) <= 1 }
  }

  lines = outline.lines()
  lines.size <= max_issues
    and lines.all(line => line.depth <= max_depth)
    and Set.of(lines.map(line => line.id)).size == lines.size
}

pub data Appeal {
  appellant: Text,
  respondent: Text,
  facts: Text = "",
  outline: Outline,
  bench: Bench,
  views: Views = Views(),
  settled: Settled = Settled(),
}

pub Appeal is Json

// Three judges and two points, which is the least that can be split.
pub fn Appeal.blank() -> Appeal {
  parts: List<Issue> = [Issue { id: 2, title: "" }, Issue { id: 3, title: "" }]
  Appeal {
    appellant: "",
    respondent: "",
    outline: Issue { id: 1, title: "The appeal succeeds", parts },
    bench: List.filled_by(3, seat => Judge { id: seat + 1, name: "" }),
  }
}

pub fn Appeal.judges(self) -> List<Int> {
  claim not result.is_empty()
  claim result.size == @bench.size and every seat, judge in @bench { result[seat] == judge.id }

  @bench.map(judge => judge.id)
}

pub fn Appeal.winner(self, method: Method) -> Side? {
  claim never panics except ["deep recursion"]
  claim every side: Side {
    (result == side) == wins(method, @outline, side, @judges(), @views)
  }

  tally.winner(method, @outline, @judges(), @views)
}

pub fn Appeal.is_split(self) -> Bool {
  claim result
    == (@winner(:by_judge) is some(first)
      and @winner(:by_issue) is some(second)
      and first != second)

  tally.is_split(@outline, @judges(), @views)
}
