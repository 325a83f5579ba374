// What a side needs in order to win, and the smallest sets of changed views that would give it
// that.
//
// Either count comes down to "so many of these", nested, with single views at the bottom. No view
// is in two branches, so the cheapest way to meet a goal is to meet its cheapest parts.
import ./meaning { keeps_support }
import ./views { Cell, Settled, Side, Views, keeps_settled }

part goal_lemmas

pub type Goal = one_view(Cell) | enough_of(Quota)
pub data Quota { needed: Int, parts: List<Goal> } where 0 <= needed <= parts.size

pub spec fn is_met(goal: Goal, side: Side, views: Views) -> Bool {
  match goal {
    :one_view(cell) => views.get(cell) == side
    :enough_of(quota) => quota.parts.count(part => is_met(part, side, views)) >= quota.needed
  }
}

// How many of a goal's views aren't the same in `before` and `after`.
pub spec fn differences(goal: Goal, before: Views, after: Views) -> Int {
  claim result >= 0

  match goal {
    :one_view(cell) => if before.get(cell) == after.get(cell) { 0 } else { 1 }
    :enough_of(quota) => quota.parts.sum(part => differences(part, before, after))
  }
}

// Whether `after` has made these changes, and has lost none of the side's support.
pub spec fn adopts(changes: [Cell], side: Side, before: Views, after: Views) -> Bool {
  keeps_support(side, before, after) and every cell in changes { after.get(cell) == side }
}

// Whether these are real changes, and of views that are free to move.
pub spec fn are_movable(changes: [Cell], side: Side, views: Views, settled: Settled) -> Bool {
  every cell in changes { views.get(cell) != side and not settled.has(cell) }
}

// Views that adopt any of these ways meet the goal.
spec fn are_enough(
  ways: [List<Cell>],
  goal: Goal,
  side: Side,
  before: Views,
  after: Views,
) -> Bool {
  every way in ways {
    if adopts(way, side, before, after) { is_met(goal, side, after) }
  }
}

// One part of a quota, and the ways to meet it, each of which has `cost` changes.
data Offer { part: ProofOnly<Goal>, cost: Int, ways: List<List<Cell>> }

fn offer_for(part: Goal, take ways: List<List<Cell>>) -> Offer {
  claim identical(result.part, part) and identical(result.ways, old ways)
  claim result.ways.is_empty() or result.cost == result.ways[0].size

  Offer { part: proof_only(part), cost: ways.first()?.size else 0, ways }
}

// Up to `limit` of the smallest sets of changes that meet the goal. The first of them takes the
// parts that come first. There are none if the settled views put the goal out of reach.
pub fn cheapest(
  goal: Goal,
  side: Side,
  views: Views,
  settled: Settled,
  limit: Int,
) -> List<List<Cell>> {
  require limit >= 1
  claim if settled.is_empty() { not result.is_empty() }
  claim every way in result {
    way.size == result[0].size and are_movable(way, side, views, settled)
  }

  claim every after: Views { are_enough(result, goal, side, views, after) }
  claim every after: Views {
    if keeps_settled(settled, views, after) and is_met(goal, side, after) {
      not result.is_empty() and result[0].size <= differences(goal, views, after)
    }
  }

  match goal {
    :one_view(cell) => {
      if views.get(cell) == side { [[]] } else if settled.has(cell) { [] } else { [[cell]] }
    }
    :enough_of(quota) => {
      offers = quota.parts.map(part => offer_for(part, cheapest(part, side, views, settled, limit)))
      prove every offer in offers {
        every own in offer.ways { are_movable(own, side, views, settled) }
      }

      prove every offer in offers {
        if settled.is_empty() { not offer.ways.is_empty() }
      }

      prove every offer in offers {
        every after: Views { are_enough(offer.ways, offer.part, side, views, after) }
      }

      prove every offer in offers {
        every after: Views {
          if keeps_settled(settled, views, after) { is_no_dearer(offer, side, views, after) }
        }
      }

      ranked = offers.filter(offer => not offer.ways.is_empty()).sorted_by(offer => offer.cost)
      prove every after: Views {
        if keeps_settled(settled, views, after) and is_met(goal, side, after) {
          ranked.size >= quota.needed
            and ranked[..quota.needed].sum(offer => offer.cost) <= differences(goal, views, after)
        }
      } by {
        prove every offer in offers { is_no_dearer(offer, side, views, after) }
        same_parts(quota.parts, offers, ranked, side, views, after)
        first_offers_cost_least(ranked, quota.needed, side, views, after)
      }

      if ranked.size < quota.needed { return [] }
      ways = combine(ranked, quota.needed, limit)
      prove every way in ways { are_movable(way, side, views, settled) } by {
        prove every offer in ranked {
          every own in offer.ways { are_movable(own, side, views, settled) }
        }

        prove every cell in way { is_offered(cell, ranked) }
      }

      prove every after: Views { are_enough(ways, goal, side, views, after) } by {
        same_parts(quota.parts, offers, ranked, side, views, after)
        prove every way in ways {
          if adopts(way, side, views, after) { is_met(goal, side, after) }
        } by {
          offers_taken_are_met(ranked, way, side, views, after)
        }
      }

      ways
    }
  }
}

// The ways to take `needed` of these offers that cost no more than the first `needed` do.
fn combine(ranked: [Offer], needed: Int, limit: Int) -> List<List<Cell>> {
  require 0 <= needed <= ranked.size and limit >= 1
  proved require every offer in ranked {
    not offer.ways.is_empty() and every way in offer.ways { way.size == offer.cost }
  }

  claim not result.is_empty()
  claim every way in result { way.size == ranked[..needed].sum(offer => offer.cost) }
  claim every way in result { offers_taken(way, ranked) >= needed }
  claim every way in result {
    every cell in way { is_offered(cell, ranked) }
  }

  if needed == 0 { return [[]] }
  (first, rest) = (ranked[0], ranked[1..])
  ends = combine(rest, needed - 1, limit)
  var ways = pair_up(first.ways, ends, limit)
  prove every start in first.ways {
    every end in ends { offers_taken(start + end, ranked) >= needed }
  } by {
    one_more_offer(start, end, ranked)
  }

  // The first can give up its place to one that's as cheap. If they're both free, that would only
  // repeat the same changes.
  if ways.size < limit
      and needed < ranked.size
      and first.cost > 0
      and first.cost == ranked[needed].cost {
    ways.append(combine(rest, needed, limit - ways.size))
  }

  ways
}

fn pair_up(starts: [List<Cell>], ends: [List<Cell>], limit: Int) -> List<List<Cell>> {
  require limit >= 1
  claim starts.is_empty() or ends.is_empty() or not result.is_empty()
  claim every way in result {
    any start in starts {
      any end in ends { way == start + end }
    }
  }

  var ways = List<List<Cell>>()
  for start in starts {
    for end in ends {
      if ways.size == limit { return ways }
      ways.push(start + end)
    }
  }

  ways
}
