// The opinions that a bench would hand down: who shares which line of reasoning.
import ./common_ground { shared_grounds, stands_for }
import ./meaning { wins }
import ./outline { Issue }
import ./reasoning {
  is_line, grounds_among, grounds_suffice, has_majority, holds_all, suffices, taken_points_suffice,
}
import ./tally { majority, winner }
import ./views { Side, Views, holds }

// The grounds are points, and the judges are all those who hold every one of them for this side.
pub data Opinion { side: Side, grounds: List<Int>, judges: List<Int> }

// The grounds decide the appeal, and a judge joins just if they're recorded for this side on every
// one. So nobody joins an opinion that rests on a point which they left undecided.
pub spec fn Opinion.is_sound(self, outline: Issue, bench: [Int], views: Views) -> Bool {
  is_line(@grounds, outline, @side)
    and @judges == bench.filter(judge => holds_all(views, judge, @grounds, @side))
}

// Whether this judge has joined one of the opinions, and at least `width` judges have in all.
pub spec fn joins_one(judge: Int, width: Int, all: [Opinion]) -> Bool {
  any opinion in all { opinion.judges.has(judge) and opinion.judges.size >= width }
}

// Whatever line of reasoning a judge holds for this side, they're shown in an opinion that has at
// least as many judges as hold that line.
pub spec fn understates_nothing(
  all: [Opinion],
  side: Side,
  outline: Issue,
  judges: [Int],
  views: Views,
) -> Bool {
  every line: List<Int> {
    every judge in judges {
      if suffices(line, outline, side) and holds_all(views, judge, line, side) {
        joins_one(judge, judges.count(each => holds_all(views, each, line, side)), all)
      }
    }
  }
}

pub type Standing = majority | plurality | concurrence | dissent | separate

// The widest opinions come first. One is left out if it adds no judge, unless it has a majority and
// adds a ground, as an alternative holding does.
pub fn opinions(outline: Issue, judges: [Int], views: Views) -> List<Opinion> {
  claim every opinion in result { opinion.is_sound(outline, judges, views) }
  claim every side: Side { understates_nothing(result, side, outline, judges, views) }

  var drafts = drafts_for(:yes, outline, judges, views) + drafts_for(:no, outline, judges, views)
  spec unsorted = drafts
  drafts.sort_by(draft => (-draft.judges.size, draft.judges[..]))
  filed = worth_filing(drafts, judges.size)
  prove every draft in unsorted {
    every judge in draft.judges { joins_one(judge, draft.judges.size, filed) }
  }

  filed
}

fn drafts_for(side: Side, outline: Issue, judges: [Int], views: Views) -> List<Opinion> {
  claim every draft in result { draft.is_sound(outline, judges, views) }
  claim understates_nothing(result, side, outline, judges, views)

  found = shared_grounds(outline, side, judges, views)
  drafts = found.map(grounds => opinion_on(grounds, side, judges, views))
  prove every line: List<Int> {
    every at, grounds in found {
      if stands_for(grounds, line, outline, side, judges, views) {
        drafts[at].judges.size >= judges.count(each => holds_all(views, each, line, side))
          and every judge in judges {
            if holds_all(views, judge, line, side) { drafts[at].judges.has(judge) }
          }
      }
    }
  }

  drafts
}

fn worth_filing(drafts: [Opinion], bench_size: Size) -> List<Opinion> {
  proved require every later in 0..drafts.size {
    every earlier in 0..later { drafts[earlier].judges.size >= drafts[later].judges.size }
  }

  claim every opinion in result { drafts.has(opinion) }
  claim every draft in drafts {
    every judge in draft.judges { joins_one(judge, draft.judges.size, result) }
  }

  var filed = List<Opinion>()
  for at, draft in drafts {
    invariant every opinion in filed { drafts[..at].has(opinion) }

    // A draft is left out only if its judges are all in earlier ones, which are at least as wide.
    invariant every earlier in drafts[..at] {
      every judge in earlier.judges { joins_one(judge, earlier.judges.size, filed) }
    }

    adds_a_judge = draft.judges.any(judge => not filed.any(other => other.judges.has(judge)))
    adds_a_ground = draft.grounds.any(point => not filed.any(other => other.grounds.has(point)))
    if adds_a_judge or (adds_a_ground and draft.judges.size >= majority(bench_size)) {
      filed.push(draft)
    }
  }

  filed
}

fn opinion_on(grounds: [Int], side: Side, judges: [Int], views: Views) -> Opinion {
  Opinion { side, grounds, judges: judges.filter(judge => holds_all(views, judge, grounds, side)) }
}

// The reasoning that the issue-by-issue count pieces together, where each ground has a majority of
// its own. Its judges are those who hold all of it, and there may be none.
pub fn pieced_together(outline: Issue, judges: [Int], views: Views) -> Opinion? {
  claim every side: Side {
    (result?.side == side) == wins(:by_issue, outline, side, judges, views)
  }

  claim if result is some(opinion) { opinion.is_sound(outline, judges, views) }

  // No undecided judge helps to make up a ground's majority.
  claim if result is some(opinion) {
    every point in opinion.grounds { has_majority(point, opinion.side, judges, views) }
  }

  side = try winner(:by_issue, outline, judges, views)
  carried = outline.points().filter(
    point => judges.count(judge => holds(views, judge, point, side)) >= majority(judges.size)
  )
  prove every point in carried { has_majority(point, side, judges, views) }
  grounds = grounds_among(carried, outline, side)
  proof taken_points_suffice(carried, outline, side, judges, views)
  proof grounds_suffice(carried, grounds, outline, side)
  opinion_on(grounds, side, judges, views)
}

// What a law report would call an opinion. As in a real court, that goes by the judge-by-judge
// result.
pub fn Opinion.standing(
  self,
  all: [Opinion],
  result_by_judge: Side?,
  bench_size: Size,
) -> Standing {
  claim (result == :majority) == (2 * @judges.size > bench_size)
  claim if result != :majority {
    (result == :separate) == (result_by_judge is none)
      and (result == :dissent) == (result_by_judge is some(winning) and winning != @side)
  }

  if @judges.size >= majority(bench_size) { return :majority }
  winning_side = result_by_judge else return :separate
  if @side != winning_side { return :dissent }
  as_wide = all.count(other => other.side == @side and other.judges.size >= @judges.size)
  if as_wide == 1 { :plurality } else { :concurrence }
}
