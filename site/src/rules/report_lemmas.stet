part of report

// Why opinions that are sound, and understate no agreement, give the right headline.

// A judge who joins an opinion comes down on its side, and so joins none for the other.
proof fn joining_is_concluding(
  opinion: Opinion,
  judge: Int,
  outline: Issue,
  judges: [Int],
  views: Views,
) {
  require opinion.is_sound(outline, judges, views) and opinion.judges.has(judge)
  claim conclusion(outline, judge, views) == opinion.side

  shared_reasoning_wins_both_counts(
    :by_issue,
    opinion.grounds,
    outline,
    opinion.side,
    [judge],
    views,
  )
}

proof fn a_majority_opinion_wins(opinion: Opinion, outline: Issue, judges: [Int], views: Views) {
  require opinion.is_sound(outline, judges, views) and 2 * opinion.judges.size > judges.size
  claim commands_majority(outline, opinion.side, judges, views)
  claim every method: Method { wins(method, outline, opinion.side, judges, views) }

  shared_reasoning_wins_both_counts(
    :by_judge, opinion.grounds, outline, opinion.side, judges, views,
  )

  // The same argument gives it the other count.
  shared_reasoning_wins_both_counts(
    :by_issue, opinion.grounds, outline, opinion.side, judges, views,
  )
}

proof fn a_majority_has_an_opinion(
  all: [Opinion],
  side: Side,
  outline: Issue,
  judges: [Int],
  views: Views,
) {
  require every opinion in all { opinion.is_sound(outline, judges, views) }
  require understates_nothing(all, side, outline, judges, views)
  claim if commands_majority(outline, side, judges, views) {
    any opinion in all { 2 * opinion.judges.size > judges.size }
  }
}

proof fn a_concluded_judge_joins(
  all: [Opinion],
  judge: Int,
  side: Side,
  outline: Issue,
  judges: [Int],
  views: Views,
) {
  require understates_nothing(all, side, outline, judges, views)
  require judges.has(judge)
  claim if takes(outline, side, [judge], views) {
    any opinion in all { opinion.judges.has(judge) }
  }

  held = views.keys().map(cell => cell.point).filter(point => holds(views, judge, point, side))
  taken_points_suffice(held, outline, side, [judge], views)
}
