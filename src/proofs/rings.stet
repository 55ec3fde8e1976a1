// The terms and lemmas for the proof that no ring is left.
part of rings

// The perks in `ring` have no sources outside it. This is `Chains.has_all_sources`, said of items.
spec fn has_all_sources(ring: Set<Int>, items: [Item], month: YearMonth) -> Bool {
  every item in items {
    every source: Int {
      if ring.has(item.id) and comes_with(item, source, month) { ring.has(source) }
    }
  }
}

spec fn is_in_every_ring_of(backer: Int, id: Int, items: [Item], month: YearMonth) -> Bool {
  every ring: Set<Int> {
    if has_all_sources(ring, items, month) and ring.has(id) { ring.has(backer) }
  }
}

spec fn are_bringers(bringers: Map<Int, BitSet>, items: [Item], month: YearMonth) -> Bool {
  every id: Int, at: Int {
    if bringers.get(id) is some(some_bringers) and some_bringers.has(at) {
      0 <= at < items.size and is_in_every_ring_of(items[at].id, id, items, month)
    }
  }
}

spec fn Giveaway.describes(self, items: [Item], month: YearMonth) -> Bool {
  opaque
  @at < items.size
    and items[@at].id == @id
    and items[@at].terms is :contract(contract)
    and 0 < @price
    and @price == contract.monthly_cents
    and @deals.map(deal => deal.discount) == contract.discounts
    and every deal in @deals {
      sources = deal.discount.condition.sources
      deal.cents == cents_on_offer(deal.discount, @price, month)
        and deal.is_introductory == sources.has(@id)
        and every at: Int {
          if deal.backers.has(at) {
            0 <= at < items.size
              and any source in sources { is_in_every_ring_of(items[at].id, source, items, month) }
          }
        }
    }
}

spec fn Giveaway.is_billed(self, left_off: Set<(Int, Int)>) -> Bool {
  opaque
  @deals.sum(deal => if left_off.has((@id, deal.discount.id)) { 0 } else { deal.cents }) < @price
}

spec fn Giveaway.relies_on(self, ring: Set<Int>, month: YearMonth) -> Bool {
  opaque
  @deals.sum(deal => cents_from_outside(ring, @id, @price, deal.discount, month)) < @price
}

// Nothing in `ring` would be free without the rest of it.
spec fn Rings.is_ring(self, ring: Set<Int>, free: [Frozen<Giveaway>]) -> Bool {
  has_all_sources(ring, @home.items, @month) and every each in free {
    if ring.has(each.id) { each.relies_on(ring, @month) }
  }
}

spec fn Rings.is_outside(self, places: BitSet, ring: Set<Int>) -> Bool {
  every at in 0..@home.items.size {
    if places.has(at) { not ring.has(@home.items[at].id) }
  }
}

// Any ring that has one of `all` has one of `paid`.
spec fn Rings.needs_only(self, paid: BitSet, all: BitSet, free: [Frozen<Giveaway>]) -> Bool {
  every ring: Set<Int> {
    if @is_ring(ring, free) and @is_outside(paid, ring) { @is_outside(all, ring) }
  }
}

proof fn stays_outside(rings: Rings, giveaway: Giveaway, backed: BitSet, ring: Set<Int>) {
  require giveaway.describes(rings.home.items, rings.month), giveaway.leads_back(backed)
  require has_all_sources(ring, rings.home.items, rings.month), rings.is_outside(backed, ring)
  claim not giveaway.relies_on(ring, rings.month)

  sum_le(
    giveaway.deals,
    deal => if deal.leads_back(backed) { deal.cents } else { 0 },
    deal => cents_from_outside(ring, giveaway.id, giveaway.price, deal.discount, rings.month),
  )
}

// A contract that leads back to `backed` is in no ring that `backed` is outside of.
proof fn lets_off(
  rings: Rings,
  free: [Frozen<Giveaway>],
  giveaway: Frozen<Giveaway>,
  backed: BitSet,
  with_it: BitSet,
  without: BitSet,
) {
  require every each in free { each.describes(rings.home.items, rings.month) }
  require free.has(giveaway), backed.has(giveaway.at) or giveaway.leads_back(backed)
  require every at: Int {
    if with_it.has(at) { at == giveaway.at or without.has(at) }
  }

  require rings.needs_only(without, backed, free)
  claim rings.needs_only(without, with_it, free)

  prove every ring: Set<Int> {
    if rings.is_ring(ring, free) and rings.is_outside(backed, ring) { not ring.has(giveaway.id) }
  } by {
    prove giveaway.describes(rings.home.items, rings.month)
    prove giveaway.at < rings.home.items.size and rings.home.items[giveaway.at].id == giveaway.id
    if giveaway.leads_back(backed) { stays_outside(rings, giveaway, backed, ring) }
  }
}

spec fn is_free_contract(item: Item, holdings: Holdings) -> Bool {
  item.terms is :contract(contract)
    and 0 < contract.monthly_cents <= cents_if_no_ring(contract, holdings)
}

// What's said of a giveaway's deals holds for its contract's discounts.
proof fn same_sums(
  giveaway: Giveaway,
  items: [Item],
  holdings: Holdings,
  left_off: Set<(Int, Int)>,
  ring: Set<Int>,
) {
  require giveaway.describes(items, holdings.month)
  claim giveaway.at < items.size and items[giveaway.at].id == giveaway.id
  claim giveaway.is_free(holdings) == is_free_contract(items[giveaway.at], holdings)
  claim if is_free_only_through(ring, items[giveaway.at], holdings.without(left_off)) {
    giveaway.is_free(holdings)
      and giveaway.relies_on(ring, holdings.month)
      and not giveaway.is_billed(left_off)
  }

  after = holdings.without(left_off)
  if items[giveaway.at].terms is :contract(contract) {
    prove discounts_earned(giveaway.id, contract, after)
      == giveaway.deals.sum(deal => if is_earned(giveaway.id, deal.discount, after) {
        cents_off(deal.discount.reduction, giveaway.price)
      } else {
        0
      })

    sum_le(
      giveaway.deals,
      deal => if is_earned(giveaway.id, deal.discount, after) {
        cents_off(deal.discount.reduction, giveaway.price)
      } else {
        0
      },
      deal => if left_off.has((giveaway.id, deal.discount.id)) { 0 } else { deal.cents },
    )
  }
}

proof fn has_no_payment(
  rings: Rings,
  holdings: Holdings,
  left_off: Set<(Int, Int)>,
  free: [Frozen<Giveaway>],
  paid: BitSet,
  ring: Set<Int>,
) {
  spec items = rings.home.items

  require holdings.month == rings.month
  require is_unpaid_ring(ring, items, rings.month, holdings.without(left_off))
  require every each in free {
    each.describes(items, rings.month) and holdings.standing(items[each.at]) is :paid
  }

  require every each in rings.giveaways {
    if holdings.standing(items[each.at]) is :paid and each.is_free(holdings) and paid.has(each.at) {
      each.is_billed(left_off)
    }
  }

  require every at in 0..items.size {
    if paid.has(at) { holdings.standing(items[at]).is_bought() }
  }

  claim rings.is_ring(ring, free) and rings.is_outside(paid, ring)

  prove every each in free {
    if ring.has(each.id) { each.relies_on(ring, rings.month) }
  } by {
    same_sums(each, items, holdings, left_off, ring)
  }

  prove every each in rings.giveaways {
    if ring.has(items[each.at].id) { not paid.has(each.at) }
  } by {
    same_sums(each, items, holdings, left_off, ring)
  }

  prove every item in items {
    if is_free_only_through(ring, item, holdings.without(left_off)) {
      could_be_free(item, rings.month)
    }
  }
}
