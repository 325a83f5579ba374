part of goal

// Why meeting the cheapest parts of a quota is enough, and why nothing is cheaper.

proof fn joined_offers(offers: [Offer], side: Side, views: Views) {
  require every offer in offers {
    every cell in offer.changes { views.get(cell) != side }
  }

  claim offers.flat_map(offer => offer.changes).size == offers.sum(offer => offer.changes.size)
  claim every cell in offers.flat_map(offer => offer.changes) { views.get(cell) != side }

  if offers.size > 0 { joined_offers(offers[..offers.size - 1], side, views) }
}

proof fn same_parts(
  parts: [Goal],
  offers: [Offer],
  ranked: [Offer],
  side: Side,
  before: Views,
  after: Views,
) {
  require offers.size == parts.size
    and every i in 0..parts.size { identical(offers[i].part, parts[i]) }
  require is_permutation(ranked, offers)
  claim ranked.count(offer => is_met(offer.part, side, after))
    == parts.count(part => is_met(part, side, after))
  claim ranked.sum(offer => differences(offer.part, before, after))
    == parts.sum(part => differences(part, before, after))
}

proof fn first_offers_suffice(
  ranked: [Offer],
  needed: Int,
  changes: [Cell],
  side: Side,
  before: Views,
  after: Views,
) {
  require 0 <= needed <= ranked.size
  require changes == ranked[..needed].flat_map(offer => offer.changes)
  require every offer in ranked { is_cheapest(offer.changes, offer.part, side, before, after) }
  claim if adopts(changes, side, before, after) {
    ranked.count(offer => is_met(offer.part, side, after)) >= needed
  }

  if adopts(changes, side, before, after) {
    prove every offer in ranked[..needed] { adopts(offer.changes, side, before, after) }
  }
}

// The induction drops the dearest offer. If `after` met that one, it paid at least as much for it
// as the last of the first `needed` offers costs.
proof fn first_offers_cost_least(
  ranked: [Offer],
  needed: Int,
  side: Side,
  before: Views,
  after: Views,
) {
  require 0 <= needed <= ranked.size
  require every j in 0..ranked.size {
    every i in 0..j { ranked[i].changes.size <= ranked[j].changes.size }
  }

  require every offer in ranked { is_cheapest(offer.changes, offer.part, side, before, after) }
  claim if ranked.count(offer => is_met(offer.part, side, after)) >= needed {
    ranked[..needed].sum(offer => offer.changes.size)
      <= ranked.sum(offer => differences(offer.part, before, after))
  }

  if needed == 0 { return }
  rest = ranked[..ranked.size - 1]
  if is_met(ranked[rest.size].part, side, after) {
    first_offers_cost_least(rest, needed - 1, side, before, after)
  } else if needed < ranked.size {
    first_offers_cost_least(rest, needed, side, before, after)
  }
}
