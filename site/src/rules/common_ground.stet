// The search for the lines of reasoning that judges have in common. It never tries every set of
// points, but narrows the lines that it has found by one judge at a time.
import ./outline { Issue }
import ./reasoning {
  decides, grounds_among, grounds_suffice, holds_all, is_ground, is_line, keeps_grounds, suffices,
}
import ./views { Side, Views, holds }

// Whether these grounds have all that matters of a line, and are held by each judge who holds it.
pub spec fn stands_for(
  grounds: [Int],
  line: [Int],
  outline: Issue,
  side: Side,
  judges: [Int],
  views: Views,
) -> Bool {
  keeps_grounds(grounds, line, outline, side) and every judge in judges {
    if holds_all(views, judge, line, side) { holds_all(views, judge, grounds, side) }
  }
}

// Whether each line of reasoning that one of these judges holds has been found, or one as good.
pub spec fn misses_no_line(
  found: [List<Int>],
  outline: Issue,
  side: Side,
  judges: [Int],
  views: Views,
) -> Bool {
  every line: List<Int> {
    if suffices(line, outline, side)
        and (any judge in judges { holds_all(views, judge, line, side) }) {
      any grounds in found { stands_for(grounds, line, outline, side, judges, views) }
    }
  }
}

// For each group of judges, the grounds that they have in common, if those decide the appeal.
pub fn shared_grounds(outline: Issue, side: Side, judges: [Int], views: Views) -> List<List<Int>> {
  claim every grounds in result { is_line(grounds, outline, side) }
  claim misses_no_line(result, outline, side, judges, views)

  var found = Set<List<Int>>()
  for seat, judge in judges {
    invariant every grounds in found { is_line(grounds, outline, side) }
    invariant misses_no_line(found.keys(), outline, side, judges[..seat], views)

    candidates = found.keys() + [outline.points()]
    spec before = found
    prove every line: List<Int> {
      if suffices(line, outline, side) {
        any candidate in candidates {
          stands_for(candidate, line, outline, side, judges[..seat], views)
        }
      }
    } by {
      prove keeps_grounds(candidates[candidates.size - 1], line, outline, side)
    }

    for at, candidate in candidates {
      invariant every grounds in found { is_line(grounds, outline, side) }
      invariant every grounds in before { found.has(grounds) }
      invariant every line: List<Int> {
        if suffices(line, outline, side)
            and holds_all(views, judge, line, side)
            and (any tried in candidates[..at] {
              stands_for(tried, line, outline, side, judges[..seat], views)
            }) {
          any grounds in found {
            stands_for(grounds, line, outline, side, judges[..seat + 1], views)
          }
        }
      }

      if grounds_held(candidate, outline, side, judge, views) is some(grounds) {
        found.add(grounds)
        prove every line: List<Int> {
          if suffices(line, outline, side)
              and holds_all(views, judge, line, side)
              and stands_for(candidate, line, outline, side, judges[..seat], views) {
            stands_for(grounds, line, outline, side, judges[..seat + 1], views)
          }
        }
      }
    }
  }

  found.keys()
}

// The grounds that one judge holds among these points, if they're enough to decide the appeal.
fn grounds_held(points: [Int], outline: Issue, side: Side, judge: Int, views: Views) -> List<Int>? {
  claim if result is some(grounds) {
    is_line(grounds, outline, side)
      and holds_all(views, judge, grounds, side)
      and every point in grounds { points.has(point) }
  }

  claim every line: List<Int> {
    if suffices(line, outline, side)
        and holds_all(views, judge, line, side)
        and keeps_grounds(points, line, outline, side) {
      result is some(grounds) and keeps_grounds(grounds, line, outline, side)
    }
  }

  held = points.filter(point => holds(views, judge, point, side))
  prove every line: List<Int> {
    if suffices(line, outline, side)
        and holds_all(views, judge, line, side)
        and keeps_grounds(points, line, outline, side) {
      suffices(held, outline, side) and every id: Int {
        if is_ground(id, line, outline, side) { is_ground(id, held, outline, side) }
      }
    }
  } by {
    grounds_suffice(line, held, outline, side)
  }

  if not decides(held, outline, side) { return none }
  grounds = grounds_among(held, outline, side)
  proof grounds_suffice(held, grounds, outline, side)
  grounds
}
