part of split_room

// Why a short line of reasoning leaves no room for a split.

// If the bench gives the issue to this side, then the judges who wouldn't do so alone are no more
// than the votes that this many points can spare.
spec fn limits_holdouts(
  length: Int,
  issue: Issue,
  side: Side,
  judges: [Int],
  views: Views,
) -> Bool {
  if takes(issue, side, judges, views) {
    judges.count(judge => not takes(issue, side, [judge], views)) <= length * spare(judges.size)
  }
}

spec fn always_limits_holdouts(length: Int, issue: Issue, side: Side) -> Bool {
  every judges: List<Int> {
    every views: Views { limits_holdouts(length, issue, side, judges, views) }
  }
}

spec fn spare(bench_size: Int) -> Int { max(bench_size - 1, 0) / 2 }

spec fn is_longest_first(lines: [List<Int>]) -> Bool {
  every later in 0..lines.size {
    every earlier in 0..later { lines[earlier].size >= lines[later].size }
  }
}

// How far these lines go beyond a length, in all.
spec fn excess(lines: [List<Int>], length: Int) -> Int {
  lines.sum(line => max(line.size - length, 0))
}

proof fn the_longest_lines_limit_holdouts(
  heading: Issue,
  side: Side,
  lines: [List<Int>],
  ranked: [List<Int>],
) {
  require not heading.is_point() and lines.size == heading.parts.size
  require every at in 0..lines.size {
    always_limits_holdouts(lines[at].size, heading.parts[at], side)
  }

  require is_permutation(ranked, lines) and is_longest_first(ranked)

  spec needed = heading.parts_needed(side)
  spec total = ranked[..needed].sum(line => line.size)
  claim always_limits_holdouts(total, heading, side)

  length = ranked[needed - 1].size
  longest_lines_add_up(ranked, needed)
  prove excess(lines, length) == excess(ranked, length)
  prove every judges: List<Int> {
    every views: Views { limits_holdouts(total, heading, side, judges, views) }
  } by {
    holdouts_add_up(heading.parts, lines, needed, length, side, judges, views)
  }
}

// A judge who doesn't take enough parts is a holdout on one of the `needed` that the bench takes.
// Whichever those are, each is no longer than `length` but for its excess.
proof fn holdouts_add_up(
  parts: [Issue],
  lines: [List<Int>],
  needed: Int,
  length: Int,
  side: Side,
  judges: [Int],
  views: Views,
) {
  require needed >= 0 and length >= 0 and lines.size == parts.size
  require every at in 0..parts.size {
    limits_holdouts(lines[at].size, parts[at], side, judges, views)
  }

  claim if parts.count(part => takes(part, side, judges, views)) >= needed {
    judges.count(judge => parts.count(part => takes(part, side, [judge], views)) < needed)
      <= (needed * length + excess(lines, length)) * spare(judges.size)
  }

  if needed == 0 or parts.is_empty() { return }
  last = parts.size - 1
  if takes(parts[last], side, judges, views) {
    holdouts_add_up(parts[..last], lines[..last], needed - 1, length, side, judges, views)
    prove judges.count(judge => parts.count(part => takes(part, side, [judge], views)) < needed)
      <= judges.count(
        judge => parts[..last].count(part => takes(part, side, [judge], views)) < needed - 1
      ) + judges.count(judge => not takes(parts[last], side, [judge], views))
  } else {
    holdouts_add_up(parts[..last], lines[..last], needed, length, side, judges, views)
    prove judges.count(judge => parts.count(part => takes(part, side, [judge], views)) < needed)
      <= judges.count(
        judge => parts[..last].count(part => takes(part, side, [judge], views)) < needed
      )
  }
}

// Measured from the shortest of the longest lines, that bound is their total length.
proof fn longest_lines_add_up(ranked: [List<Int>], needed: Int) {
  require 1 <= needed <= ranked.size
  require is_longest_first(ranked)

  spec length = ranked[needed - 1].size
  claim needed * length + excess(ranked, length) == ranked[..needed].sum(line => line.size)

  prove excess(ranked[..needed], length)
    == ranked[..needed].sum(line => line.size) - needed * length
}
