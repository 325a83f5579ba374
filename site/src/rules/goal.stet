// What a side needs in order to win, and the fewest changed views that would give it that.
//
// Either count comes down to "so many of these", nested, with single views at the bottom. No view
// is in two branches, so the cheapest way to meet a goal is to meet its cheapest parts.
import ./meaning { keeps_support }
import ./views { Cell, Side, Views }

part goal_lemmas

pub type Goal = one_view(Cell) | enough_of(Quota)
pub data Quota { needed: Int, parts: List<Goal> } where 0 <= needed <= parts.size

pub spec fn is_met(goal: Goal, side: Side, views: Views) -> Bool {
  match goal {
    :one_view(cell) => views.get(cell) == side
    :enough_of(quota) => quota.parts.count(part => is_met(part, side, views)) >= quota.needed
  }
}

// How many of a goal's views aren't the same in `before` and `after`.
pub spec fn differences(goal: Goal, before: Views, after: Views) -> Int {
  claim result >= 0

  match goal {
    :one_view(cell) => if before.get(cell) == after.get(cell) { 0 } else { 1 }
    :enough_of(quota) => quota.parts.sum(part => differences(part, before, after))
  }
}

// Whether `after` has made these changes, and has lost none of the side's support.
pub spec fn adopts(changes: [Cell], side: Side, before: Views, after: Views) -> Bool {
  keeps_support(side, before, after) and every cell in changes { after.get(cell) == side }
}

// Any views that adopt the changes meet the goal, and none meet it with fewer.
pub spec fn is_cheapest(
  changes: [Cell],
  goal: Goal,
  side: Side,
  before: Views,
  after: Views,
) -> Bool {
  (if adopts(changes, side, before, after) { is_met(goal, side, after) })
    and (if is_met(goal, side, after) { changes.size <= differences(goal, before, after) })
}

// One part of a quota, and what it would take to meet it.
data Offer { part: ProofOnly<Goal>, changes: List<Cell> }

fn offer_for(part: Goal, take changes: List<Cell>) -> Offer {
  Offer { part: proof_only(part), changes }
}

// Where several ways are equally cheap, this takes the parts that come first.
pub fn cheapest(goal: Goal, side: Side, views: Views) -> List<Cell> {
  claim every after: Views { is_cheapest(result, goal, side, views, after) }
  claim every cell in result { views.get(cell) != side }

  match goal {
    :one_view(cell) => if views.get(cell) == side { [] } else { [cell] }
    :enough_of(quota) => {
      offers = quota.parts.map(part => offer_for(part, cheapest(part, side, views)))
      spec unranked = offers
      ranked = offers.sorted_by(offer => offer.changes.size)
      changes = ranked[..quota.needed].flat_map(offer => offer.changes)
      proof joined_offers(ranked[..quota.needed], side, views)
      prove every after: Views { is_cheapest(changes, goal, side, views, after) } by {
        same_parts(quota.parts, unranked, ranked, side, views, after)
        first_offers_suffice(ranked, quota.needed, changes, side, views, after)
        first_offers_cost_least(ranked, quota.needed, side, views, after)
      }

      changes
    }
  }
}
