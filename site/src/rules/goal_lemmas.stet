part of goal

// Why meeting the cheapest parts of a quota is enough, and why nothing is cheaper.

spec fn is_offered(cell: Cell, offers: [Offer]) -> Bool {
  any offer in offers {
    any way in offer.ways { way.has(cell) }
  }
}

// Whether these changes include one of the offer's ways.
spec fn takes_offer(changes: [Cell], offer: Offer) -> Bool {
  any way in offer.ways {
    every cell in way { changes.has(cell) }
  }
}

spec fn offers_taken(changes: [Cell], offers: [Offer]) -> Int {
  offers.count(offer => takes_offer(changes, offer))
}

proof fn one_more_offer(start: [Cell], end: [Cell], offers: [Offer]) {
  require not offers.is_empty() and any way in offers[0].ways { way == start }
  claim offers_taken(start + end, offers) > offers_taken(end, offers[1..])
}

proof fn offers_taken_are_met(
  offers: [Offer],
  changes: [Cell],
  side: Side,
  before: Views,
  after: Views,
) {
  require adopts(changes, side, before, after)
  require every offer in offers { are_enough(offer.ways, offer.part, side, before, after) }
  claim offers.count(offer => is_met(offer.part, side, after)) >= offers_taken(changes, offers)
}

// If `after` meets the offer's part, the offer has a way that costs no more than `after` paid.
spec fn is_no_dearer(offer: Offer, side: Side, before: Views, after: Views) -> Bool {
  if is_met(offer.part, side, after) {
    not offer.ways.is_empty() and offer.cost <= differences(offer.part, before, after)
  }
}

// Ranking the offers drops only the parts that have no way.
proof fn same_parts(
  parts: [Goal],
  offers: [Offer],
  ranked: [Offer],
  side: Side,
  before: Views,
  after: Views,
) {
  require offers.size == parts.size
    and every i in 0..parts.size { identical(offers[i].part, parts[i]) }
  require is_permutation(ranked, offers.filter(offer => not offer.ways.is_empty()))

  spec met = ranked.count(offer => is_met(offer.part, side, after))
  claim met <= parts.count(part => is_met(part, side, after))
  claim if offers.all(offer => is_no_dearer(offer, side, before, after)) {
    met == parts.count(part => is_met(part, side, after))
  }

  claim ranked.sum(offer => differences(offer.part, before, after))
    <= parts.sum(part => differences(part, before, after))

  prove offers.count(offer => is_met(offer.part, side, after))
    == parts.count(part => is_met(part, side, after))
}

// The induction drops the dearest offer. If `after` met that one, it paid at least as much for it
// as the last of the first `needed` offers costs.
proof fn first_offers_cost_least(
  ranked: [Offer],
  needed: Int,
  side: Side,
  before: Views,
  after: Views,
) {
  require 0 <= needed <= ranked.size
  require every j in 0..ranked.size {
    every i in 0..j { ranked[i].cost <= ranked[j].cost }
  }

  require every offer in ranked { is_no_dearer(offer, side, before, after) }
  claim if ranked.count(offer => is_met(offer.part, side, after)) >= needed {
    ranked[..needed].sum(offer => offer.cost)
      <= ranked.sum(offer => differences(offer.part, before, after))
  }

  if needed == 0 { return }
  rest = ranked[..ranked.size - 1]
  if is_met(ranked[rest.size].part, side, after) {
    first_offers_cost_least(rest, needed - 1, side, before, after)
  } else if needed < ranked.size {
    first_offers_cost_least(rest, needed, side, before, after)
  }
}
