// Whether an outline and a bench leave room for a split, whatever the views are.
//
// In a split, a side wins every point of some line of reasoning, yet a majority of the judges
// reject that line, each at one point or another. A point can only spare a minority, so the line
// has to be long enough to spread those judges over.
import ./meaning { only_one_side_wins, takes }
import ./outline { Issue }
import ./tally { is_split, majority }
import ./views { Side, Views }

part split_room_lemmas

// Whether any views at all could split this bench over this outline.
pub fn can_split(outline: Issue, bench_size: Size) -> Bool {
  // When the page says that no views can split the counts, none can.
  claim every judges: List<Int> {
    every views: Views {
      if judges.size == bench_size and is_split(outline, judges, views) { result }
    }
  }

  for_yes = longest_line(outline, :yes)
  for_no = longest_line(outline, :no)
  prove every judges: List<Int> {
    every views: Views {
      if judges.size == bench_size and is_split(outline, judges, views) {
        has_room(for_yes, bench_size) or has_room(for_no, bench_size)
      }
    }
  } by {
    prove every judge in judges {
      not (takes(outline, :yes, [judge], views) and takes(outline, :no, [judge], views))
    } by {
      only_one_side_wins(:by_issue, outline, [judge], views)
    }
  }

  has_room(for_yes, bench_size) or has_room(for_no, bench_size)
}

// The most points that a side can need all at once, so that losing any one of them loses the issue.
fn longest_line(issue: Issue, side: Side) -> List<Int> {
  claim always_limits_holdouts(result.size, issue, side)

  if issue.is_point() { return [issue.id] }
  lines = issue.parts.map(part => longest_line(part, side))
  spec unranked = lines
  ranked = lines.sorted_by(line => -line.size)
  proof the_longest_lines_limit_holdouts(issue, side, unranked, ranked)
  end_to_end(ranked[..issue.parts_needed(side)])
}

fn end_to_end(lines: [List<Int>]) -> List<Int> {
  claim result.size == lines.sum(line => line.size)

  lines.flatten()
}

// How many judges can reject a point that's still won.
pub fn spare_votes(bench_size: Size) -> Int { bench_size - majority(bench_size) }

fn has_room(line: [Int], bench_size: Size) -> Bool {
  line.size * spare_votes(bench_size) >= majority(bench_size)
}
