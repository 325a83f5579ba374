// Which reasoning commands a majority: all that the law report says, ready for the page to draw.
import ./appeal { Appeal }
import ./meaning { takes, wins }
import ./opinions { Opinion, Standing, opinions, pieced_together, understates_nothing }
import ./outline { Issue }
import ./reasoning {
  commands_majority, has_majority, holds_all, shared_reasoning_wins_both_counts, suffices,
  taken_points_suffice,
}
import ./tally { Method, conclusion, majority }
import ./views { Side, Views, holds }

part report_lemmas

pub data Filing { standing: Standing, opinion: Opinion }

pub data Report {
  // The side whose reasoning commands a majority, for the headline.
  majority_side: Side?,
  filings: List<Filing>,
  // What the count by issue rests on, when that isn't any majority's reasoning.
  patchwork: Opinion?,
  // The judges who join no opinion.
  silent: List<Int>,
}

pub fn report_on(appeal: Appeal) -> Report {
  spec outline = appeal.outline
  spec judges = appeal.judges()
  spec views = appeal.views

  claim never panics except ["deep recursion"]

  // The headline misses no majority, and makes none up.
  claim every side: Side {
    (result.majority_side == side) == commands_majority(outline, side, judges, views)
  }

  // It never names a side that has lost, or that hasn't yet won, on either count.
  claim if result.majority_side is some(side) {
    every method: Method { appeal.winner(method) == side }
  }

  // The cards bear the headline out.
  claim every side: Side {
    (result.majority_side == side)
      == any each in result.filings { each.standing == :majority and each.opinion.side == side }
  }

  claim every each in result.filings {
    each.opinion.is_sound(outline, judges, views)
      and (each.standing == :majority) == (2 * each.opinion.judges.size > judges.size)
  }

  // The other opinions are named by the count by judge.
  claim every each in result.filings {
    if each.standing != :majority {
      (each.standing == :separate) == (appeal.winner(:by_judge) is none)
        and (each.standing == :dissent)
          == (appeal.winner(:by_judge) is some(winning) and winning != each.opinion.side)
    }
  }

  claim (result.patchwork is not none)
    == (result.majority_side is none and appeal.winner(:by_issue) is not none)
  claim if result.patchwork is some(opinion) {
    appeal.winner(:by_issue) == opinion.side
      and opinion.is_sound(outline, judges, views)
      and 2 * opinion.judges.size <= judges.size
      and every point in opinion.grounds { has_majority(point, opinion.side, judges, views) }
  }

  claim result.silent == judges.filter(judge => conclusion(outline, judge, views) is none)

  bench = appeal.judges()
  all = opinions(appeal.outline, bench, appeal.views)
  by_judge = appeal.winner(:by_judge)
  filings =
    all.map(opinion => Filing { standing: opinion.standing(all, by_judge, bench.size), opinion })
  majority_side = all.first_where(opinion => opinion.judges.size >= majority(bench.size))?.side
  prove every opinion in all {
    if 2 * opinion.judges.size > judges.size {
      commands_majority(outline, opinion.side, judges, views)
        and every method: Method { appeal.winner(method) == opinion.side }
    }
  } by {
    a_majority_opinion_wins(opinion, outline, judges, views)
  }

  prove every side: Side {
    if commands_majority(outline, side, judges, views) { majority_side == side }
  } by {
    a_majority_has_an_opinion(all, side, outline, judges, views)
    prove every line: List<Int> {
      if suffices(line, outline, side)
          and 2 * judges.count(judge => holds_all(views, judge, line, side)) > judges.size {
        by_judge == side
      }
    } by {
      shared_reasoning_wins_both_counts(:by_judge, line, outline, side, judges, views)
    }
  }

  prove every judge in judges {
    all.any(opinion => opinion.judges.has(judge)) == (conclusion(outline, judge, views) is not none)
  } by {
    a_concluded_judge_joins(all, judge, :yes, outline, judges, views)
    a_concluded_judge_joins(all, judge, :no, outline, judges, views)
    prove every opinion in all {
      if opinion.judges.has(judge) { conclusion(outline, judge, views) == opinion.side }
    } by {
      joining_is_concluding(opinion, judge, outline, judges, views)
    }
  }

  Report {
    majority_side,
    filings: filings.sorted_by(filing => Int(filing.standing)),
    patchwork: if majority_side is none {
      pieced_together(appeal.outline, bench, appeal.views)
    } else {
      none
    },
    silent: bench.filter(judge => not all.any(opinion => opinion.judges.has(judge))),
  }
}
