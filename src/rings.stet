// Finds the contracts that would be free only through a ring, and the discounts that they lose.
// A plan does that 12,288 times, so sets of items are bits here, by their place in the household.

part cascade, proofs/rings

import bitset { BitSet }
import time { YearMonth }
import ./bills { discounts_earned, is_earned }
import ./chains { Chains, comes_with }
import ./holdings {
  Holdings, cents_from_outside, cents_if_no_ring, is_free_only_through, is_unpaid_ring,
}
import ./household { Cents, Contract, Discount, Household, Item, cents_off }

// A discount in one month. `cents` is 0 if it's no longer on offer. `backers` has the items that
// are one of its sources, or that bring one through perks.
data Deal { discount: Discount, cents: Cents, is_introductory: Bool, backers: BitSet }

// A contract whose discounts could bring it to nothing. `at` is its place among the items. Its
// deals are added up as i128s, so that the proofs know that no sum overflows.
data Giveaway { at: Size, id: Int, price: Cents, deals: List<Deal> }

fn Deal.leads_back(self, backed: BitSet) -> Bool { @is_introductory or @backers.has_any(backed) }

fn Giveaway.leads_back(self, backed: BitSet) -> Bool {
  @price <= @deals.sum(deal => if deal.leads_back(backed) { i128(deal.cents) } else { 0 })
}

fn Giveaway.is_free(self, holdings: Holdings) -> Bool {
  @price <= @deals.sum(deal => if holdings.meets(deal.discount.condition) {
    i128(deal.cents)
  } else {
    0
  })
}

// The part of a month's rings that's the same whatever is canceled. The dearest giveaway is first,
// and in a tie the newest.
pub type Rings {
  pub readonly home: read Household,
  pub readonly month: YearMonth,
  giveaways: List<Frozen<Giveaway>>,
  cascade: Cascade,
}
  claim every each in @giveaways { each.describes(@home.items, @month) }
  claim every at, item in @home.items {
    if could_be_free(item, @month) {
      any each in @giveaways { each.at == at }
    }
  }

pub fn Rings.new(home: Household, month: YearMonth, chains: Chains) -> Rings {
  from home
  proved require chains.is_of(home.items, month)
  claim identical(result.home, home) and result.month == month

  if not home.items.any(item => could_be_free(item, month)) {
    return Rings { home, month, giveaways: [], cascade: Cascade {} }
  }

  bringers = bringers_of(home.items, month, chains)
  var giveaways = List<Frozen<Giveaway>>()
  for at, item in home.items {
    invariant every done in 0..at {
      if could_be_free(home.items[done], month) {
        any each in giveaways { each.at == done }
      }
    }

    if could_be_free(item, month) {
      giveaways.push(Frozen.of(Giveaway(home.items, at, month, bringers)))
    }
  }

  // In the household's order, the later of two contracts is the newer.
  giveaways.sort_by(each => (-each.price, -each.at))
  Rings { home, month, cascade: Cascade(giveaways), giveaways }
}

fn Giveaway.new(items: [Item], at: Size, month: YearMonth, bringers: Map<Int, BitSet>) -> Giveaway {
  proved require at < items.size and could_be_free(items[at], month)
  proved require are_bringers(bringers, items, month)
  claim result.at == at and result.describes(items, month)

  item = items[at]
  :contract(contract) = item.terms else panic("only a contract could be free")
  deals = contract.discounts.map(discount => Deal {
    discount,
    cents: cents_on_offer(discount, contract.monthly_cents, month),
    is_introductory: discount.condition.sources.has(item.id),
    backers: backers_of(discount.condition.sources, bringers),
  })

  Giveaway { at, id: item.id, price: contract.monthly_cents, deals }
}

// One whose own price is nothing counts as paid for.
fn could_be_free(item: Item, month: YearMonth) -> Bool {
  :contract(contract) = item.terms else return false
  price = contract.monthly_cents
  0 < price <= contract.discounts.sum(discount => i128(cents_on_offer(discount, price, month)))
}

fn cents_on_offer(discount: Discount, price: Cents, month: YearMonth) -> Cents {
  if discount.condition.is_on_offer(month) { cents_off(discount.reduction, price) } else { 0 }
}

// For each item's id, the item itself and all that bring it through perks.
fn bringers_of(items: [Item], month: YearMonth, chains: Chains) -> Map<Int, BitSet> {
  proved require chains.is_of(items, month)
  claim are_bringers(result, items, month)

  var bringers = Map<Int, BitSet>()
  for at, item in items {
    invariant are_bringers(bringers, items, month)

    var brought = Set<Int>()
    chains.follow(item.id, edit brought)
    prove every ring: Set<Int> {
      if has_all_sources(ring, items, month) { chains.has_all_sources(ring) }
    }

    prove every id in brought { is_in_every_ring_of(item.id, id, items, month) }
    for id in brought { bringers.get_or_insert(id, BitSet()).add(at) }
  }

  bringers
}

fn backers_of(sources: [Int], bringers: Map<Int, BitSet>) -> BitSet {
  claim every at: Int {
    if result.has(at) {
      any source in sources { bringers.get(source) is some(more) and more.has(at) }
    }
  }

  var backers = BitSet()
  for source in sources {
    if bringers.get(source) is some(more) { backers.add_all(more) }
  }

  backers
}

// Returns the discounts that are left off to end the rings, each as its contract's id and its own.
pub fn Rings.left_off(self, holdings: Holdings) -> Set<(Int, Int)> {
  proved require holdings.month == @month

  // Without those, no unpaid ring has a running contract or a replacement in it.
  claim every ring: Set<Int> {
    if is_unpaid_ring(ring, @home.items, @month, holdings.without(result)) {
      every item in @home.items {
        if ring.has(item.id) { not holdings.standing(item).is_bought() }
      }
    }
  }

  // They're all on contracts that would otherwise be free.
  claim every item in @home.items {
    every discount_id: Int {
      if result.has((item.id, discount_id)) {
        item.terms is :contract(contract)
          and 0 < contract.monthly_cents <= cents_if_no_ring(contract, holdings)
      }
    }
  }

  items = @home.items
  free =
    @giveaways.filter(each => holdings.standing(items[each.at]) is :paid and each.is_free(holdings))
  var paid = BitSet()
  for at, item in items {
    invariant every done in 0..items.size {
      paid.has(done) == (done < at and holdings.standing(items[done]).is_bought())
    }

    if holdings.standing(item).is_bought() { paid.add(at) }
  }

  spec bought = paid
  left_off = @bill_cheapest(free, edit paid)
  prove every each in free {
    is_free_contract(items[each.at], holdings) and items[each.at].id == each.id
  } by {
    same_sums(each, items, holdings, left_off, Set())
  }

  prove every ring: Set<Int> {
    if is_unpaid_ring(ring, items, @month, holdings.without(left_off)) { @is_outside(bought, ring) }
  } by {
    has_no_payment(self, holdings, left_off, free, paid, ring)
  }

  left_off
}

// Every free contract starts out in `paid`, and is let off if it leads back without its own
// payment. The dearest go first, so what's left of each ring is its cheapest. Returns the discounts
// on those that don't lead back.
fn Rings.bill_cheapest(self, free: [Frozen<Giveaway>], edit paid: BitSet) -> Set<(Int, Int)> {
  proved require every each in free { each.describes(@home.items, @month) }
  claim @needs_only(paid, old paid, free)
  claim every at: Int {
    if paid.has(at) { (old paid).has(at) }
  }

  claim every each in free {
    if paid.has(each.at) { each.is_billed(result) }
  }

  claim every id: Int, discount_id: Int {
    if result.has((id, discount_id)) {
      any each in free { each.id == id }
    }
  }

  var last_order = List<Int>()
  loop {
    invariant @needs_only(paid, old paid, free)

    var left_off = Set<(Int, Int)>(), is_final = true
    for done, giveaway in free {
      // Each that's had its turn is either let off, or has lost enough discounts to be billed.
      invariant every each in free[..done] {
        if paid.has(each.at) { each.is_billed(left_off) }
      }

      spec before = paid
      if not paid.remove(giveaway.at) { continue }
      backed = if giveaway.leads_back(paid) {
        copy paid
      } else {
        @with_all_made_free(paid, free, edit last_order)
      }

      if giveaway.leads_back(backed) {
        // It may have backed a discount on a contract that was billed earlier in this round.
        is_final = false
        proof lets_off(self, free, giveaway, backed, before, paid)
      } else {
        paid.add(giveaway.at)
        giveaway.leave_off(backed, edit left_off)
      }
    }

    if is_final { return left_off }
  }
}

fn Giveaway.leave_off(self, backed: BitSet, edit left_off: Set<(Int, Int)>) {
  proved require not @leads_back(backed)
  claim @is_billed(left_off)
  claim every other: Giveaway {
    if other.is_billed(old left_off) { other.is_billed(left_off) }
  }

  claim every id: Int, discount_id: Int {
    if left_off.has((id, discount_id)) { id == @id or (old left_off).has((id, discount_id)) }
  }

  for deal in @deals {
    if not deal.leads_back(backed) { left_off.add((@id, deal.discount.id)) }
  }

  prove every deal in @deals {
    deal.leads_back(backed) or left_off.has((@id, deal.discount.id))
  }
}

// Returns `paid`, and those of `free` that lead back to it or to introductory offers. It leaves
// their indexes in `order` as they were found, since that seldom leaves the next search much to do.
fn Rings.with_all_made_free(
  self,
  paid: BitSet,
  free: [Frozen<Giveaway>],
  edit order: List<Int>,
) -> BitSet {
  proved require every each in free { each.describes(@home.items, @month) }
  claim @needs_only(paid, result, free)

  var backed = copy paid
  @add_in_order(edit backed, free, order)
  order.retain(next => backed.has(free[next].at))
  rest = @cascade.order(backed, free)
  @add_in_order(edit backed, free, rest)
  order.extend(rest)
  backed
}

fn Rings.add_in_order(self, edit backed: BitSet, free: [Frozen<Giveaway>], order: [Int]) {
  proved require every each in free { each.describes(@home.items, @month) }
  claim @needs_only(old backed, backed, free)

  for next in order {
    giveaway = free[next]
    if giveaway.leads_back(backed) {
      spec before = backed
      backed.add(giveaway.at)
      proof lets_off(self, free, giveaway, before, backed, before)
    }
  }
}
