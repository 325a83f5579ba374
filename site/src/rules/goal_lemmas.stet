part of goal

// Why nothing is cheaper than meeting the cheapest parts of a quota.

// If `after` meets the offer's part, the offer has a way that costs no more than `after` paid.
spec fn is_no_dearer(offer: Offer, side: Side, before: Views, after: Views) -> Bool {
  if is_met(offer.part, side, after) {
    not offer.ways.is_empty() and offer.cost <= differences(offer.part, before, after)
  }
}

// The induction drops the dearest offer. If `after` met that one, it paid at least as much for it
// as the last of the first `needed` offers costs.
proof fn first_offers_cost_least(
  ranked: [Offer],
  needed: Int,
  side: Side,
  before: Views,
  after: Views,
) {
  require 0 <= needed <= ranked.size
  require every j in 0..ranked.size {
    every i in 0..j { ranked[i].cost <= ranked[j].cost }
  }

  require every offer in ranked { is_no_dearer(offer, side, before, after) }
  claim if ranked.count(offer => is_met(offer.part, side, after)) >= needed {
    ranked[..needed].sum(offer => offer.cost)
      <= ranked.sum(offer => differences(offer.part, before, after))
  }

  if needed == 0 { return }
  rest = ranked[..ranked.size - 1]
  if is_met(ranked[rest.size].part, side, after) {
    first_offers_cost_least(rest, needed - 1, side, before, after)
  } else if needed < ranked.size {
    first_offers_cost_least(rest, needed, side, before, after)
  }
}
