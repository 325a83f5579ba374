// The opinions that a bench would hand down: who shares which line of reasoning.
import ./common_ground { shared_grounds }
import ./meaning { wins }
import ./outline { Issue }
import ./reasoning {
  is_line, grounds_among, grounds_suffice, has_majority, holds_all, taken_points_suffice,
}
import ./tally { majority, winner }
import ./views { Side, Views, holds }

// The grounds are points, and the judges are all those who hold every one of them for this side.
pub data Opinion { side: Side, grounds: List<Int>, judges: List<Int> }

// The grounds decide the appeal, and a judge joins just if they're recorded for this side on every
// one. So nobody joins an opinion that rests on a point which they left undecided.
pub spec fn Opinion.is_sound(self, outline: Issue, bench: [Int], views: Views) -> Bool {
  is_line(@grounds, outline, @side)
    and @judges == bench.filter(judge => holds_all(views, judge, @grounds, @side))
}

pub type Standing = majority | plurality | concurrence | dissent | separate

// The widest opinions come first. One is left out if it adds no judge, unless it has a majority and
// adds a ground, as an alternative holding does.
pub fn opinions(outline: Issue, judges: [Int], views: Views) -> List<Opinion> {
  var drafts = Side.all.flat_map(
    side => shared_grounds(outline, side, judges, views)
      .map(grounds => opinion_on(grounds, side, judges, views))
  )
  drafts.sort_by(draft => (-draft.judges.size, draft.judges[..]))

  var filed = List<Opinion>()
  for draft in drafts {
    adds_a_judge = draft.judges.any(judge => not filed.any(other => other.judges.has(judge)))
    adds_a_ground = draft.grounds.any(point => not filed.any(other => other.grounds.has(point)))
    if adds_a_judge or (adds_a_ground and draft.judges.size >= majority(judges.size)) {
      filed.push(draft)
    }
  }

  filed
}

fn opinion_on(grounds: [Int], side: Side, judges: [Int], views: Views) -> Opinion {
  Opinion { side, grounds, judges: judges.filter(judge => holds_all(views, judge, grounds, side)) }
}

// The reasoning that the issue-by-issue count pieces together, where each ground has a majority of
// its own. Its judges are those who hold all of it, and there may be none.
pub fn pieced_together(outline: Issue, judges: [Int], views: Views) -> Opinion? {
  claim every side: Side {
    (result?.side == side) == wins(:by_issue, outline, side, judges, views)
  }

  claim if result is some(opinion) { opinion.is_sound(outline, judges, views) }

  // No undecided judge helps to make up a ground's majority.
  claim if result is some(opinion) {
    every point in opinion.grounds { has_majority(point, opinion.side, judges, views) }
  }

  side = try winner(:by_issue, outline, judges, views)
  carried = outline.points().filter(
    point => judges.count(judge => holds(views, judge, point, side)) >= majority(judges.size)
  )
  prove every point in carried { has_majority(point, side, judges, views) }
  grounds = grounds_among(carried, outline, side)
  prove every point in grounds { carried.has(point) }
  proof taken_points_suffice(carried, outline, side, judges, views)
  proof grounds_suffice(carried, grounds, outline, side)
  opinion_on(grounds, side, judges, views)
}

// What a law report would call an opinion. As in a real court, that goes by the judge-by-judge
// result.
pub fn Opinion.standing(
  self,
  all: [Opinion],
  result_by_judge: Side?,
  bench_size: Size,
) -> Standing {
  claim (result == :majority) == (2 * @judges.size > bench_size)

  if @judges.size >= majority(bench_size) { return :majority }
  winning_side = result_by_judge else return :separate
  if @side != winning_side { return :dissent }
  as_wide = all.count(other => other.side == @side and other.judges.size >= @judges.size)
  if as_wide == 1 { :plurality } else { :concurrence }
}
