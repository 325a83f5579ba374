part of exact_split

// What the plans stand for partway through a heading.

// A heading's score after its first few parts.
spec fn score_so_far(
  heading: Issue,
  done: Int,
  division: Division,
  judges: [Int],
  views: Views,
) -> Score {
  require not heading.is_point() and 0 <= done <= heading.parts.size

  other = division.side.opposite()
  Score {
    bench: progress_after(heading, done, division.side, judges, views),
    first: progress_after(heading, done, other, [division.first], views),
    second: progress_after(heading, done, other, [division.second], views),
    third: progress_after(heading, done, other, [division.third], views),
  }
}

spec fn progress_after(heading: Issue, done: Int, side: Side, judges: [Int], views: Views) -> Int {
  require not heading.is_point() and 0 <= done <= heading.parts.size

  taken = heading.parts[..done].count(part => takes(part, side, judges, views))
  progress(taken, heading.parts_needed(side), heading.parts.size - done)
}

// Whether `longer` does at least as well as this plan would, followed by any of the options.
spec fn covers(longer: Plans, score: Score, cost: Int, options: Plans, needs: Needs) -> Bool {
  every gain: Score {
    if options.get(gain) is some(option) {
      reaches(longer, advanced(score, gain, needs), cost + option.size)
    }
  }
}

spec fn is_no_worse(plans: Plans, earlier: Plans) -> Bool {
  every score: Score {
    if earlier.get(score) is some(plan) { reaches(plans, score, plan.size) }
  }
}
