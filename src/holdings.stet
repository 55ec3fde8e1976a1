// What a family has in one month, once some contracts have ended and the replacements are bought.

import time { YearMonth }
import ./bills { discounts_earned }
import ./chains { Chains, brings_more, comes_with, is_chain }
import ./household { Cents, Condition, Contract, Discount, Household, Item, Replacement, cents_off }
import ./rings { Rings }

pub type Standing = paid | free | replaced(Replacement) | gone

// Whether an item that stands like this qualifies the family for its perks.
pub fn Standing.qualifies(self) -> Bool {
  self is :paid or self is :free or (self is :replaced(bought) and bought.keeps_perks)
}

// Whether it does that because the family pays for it, or for its replacement.
pub fn Standing.is_bought(self) -> Bool { @qualifies() and self is not :free }

// The part of a month that's the same whatever is canceled, so that a ranking works it out once.
pub type Offers {
  pub readonly home: read Household,
  pub readonly month: YearMonth,
  chains: Chains,
  buying_order: List<Item>,
  rings: Rings,
}
  claim @chains.is_of(@home.items, @month)
  claim identical(@rings.home, @home) and @rings.month == @month
  claim every item in @home.items {
    if can_be_rebought(item) { @buying_order.has(item) }
  }
  claim every item in @buying_order { can_be_rebought(item) and @home.items.has(item) }
  claim is_thrifty(@buying_order, @chains)

// Whether the family would replace the item with something that keeps its perks.
pub fn can_be_rebought(item: Item) -> Bool {
  item.wanted_replacement() is some(replacement) and replacement.keeps_perks
}

pub fn Offers.new(home: Household, month: YearMonth) -> Offers {
  claim identical(result.home, home) and result.month == month

  chains = Chains(home.items, month)
  Offers {
    home,
    month,
    buying_order: buying_order(home.items, chains),
    rings: Rings(home, month, chains),
    chains,
  }
}

// An item brings more than any of its own perks does, so this order buys it first, and they then
// come free. Items that bring one another tie, and the cheapest of them is bought. The sort is
// stable, so the household's order decides between equal prices.
fn buying_order(items: [Item], chains: Chains) -> List<Item> {
  claim is_thrifty(result, chains)

  var candidates = items.filter(can_be_rebought)
    .map(item => Candidate { item, brings: chains.count_from(item.id) })

  candidates.sort_by(each => (-each.brings, price_of(each.item)))
  prove every later in 0..candidates.size {
    every earlier in 0..later {
      is_as_good_a_buy(candidates[earlier].item, candidates[later].item, chains)
    }
  } by {
    (first, second) = (candidates[earlier], candidates[later])
    if chains.brings(second.item.id, first.item.id) {
      brings_more(chains, second.item.id, second.brings, first.item.id, first.brings)
    }
  }

  candidates.map(each => each.item)
}

data Candidate { item: Item, brings: Size }

spec fn is_thrifty(order: [Item], chains: Chains) -> Bool {
  every later in 0..order.size {
    every earlier in 0..later { is_as_good_a_buy(order[earlier], order[later], chains) }
  }
}

// If `other` would bring `item` with it, then `item` brings `other` too, and costs no more.
spec fn is_as_good_a_buy(item: Item, other: Item, chains: Chains) -> Bool {
  if chains.brings(other.id, item.id) {
    chains.brings(item.id, other.id) and price_of(item) <= price_of(other)
  } else {
    true
  }
}

fn price_of(item: Item) -> Int { item.replacement?.monthly_cents else 0 }

// `held` has each item that qualifies the family for perks, which includes all that are `rebought`.
pub type Holdings {
  pub readonly month: YearMonth,
  pub readonly ended_ids: Set<Int>,  // The contracts that the family no longer pays for.
  rebought: Set<Int>,
  pub readonly held: Set<Int>,
  // The contract and id of each discount that's lost to a ring.
  pub readonly left_off: Set<(Int, Int)>,
}

pub fn Holdings.meets(self, condition: Condition) -> Bool {
  condition.is_on_offer(@month) and condition.sources.any(source => @held.has(source))
}

// Whether the discount comes off the bill of the contract with this id.
pub fn Holdings.gets(self, contract_id: Int, discount: Discount) -> Bool {
  @meets(discount.condition) and not @left_off.has((contract_id, discount.id))
}

pub fn Holdings.without(take self, take left_off: Set<(Int, Int)>) -> Holdings {
  Holdings { ..self, left_off }
}

fn is_running(item: Item, ended_ids: Set<Int>) -> Bool {
  item.terms is :contract(_) and not ended_ids.has(item.id)
}

pub fn Holdings.standing(self, item: Item) -> Standing {
  // What's wanted and has a price is never gone, and nothing else is replaced.
  claim if result is :gone { item.need is :unused or item.replacement is none }
  claim if result is :replaced(bought) { item.need is not :unused and item.replacement == bought }

  if is_running(item, @ended_ids) { return :paid }
  if @held.has(item.id) and not @rebought.has(item.id) { return :free }
  :replaced(item.wanted_replacement() else return :gone)
}

// What the family has in this month, once the contracts with these ids have ended.
pub fn Offers.holdings(self, ended_ids: Set<Int>) -> Holdings {
  claim result.month == @month and result.ended_ids == ended_ids
  claim every item in @home.items {
    result.held.has(item.id) == result.standing(item).qualifies()
  }

  // A contract is paid for until it has ended.
  claim every item in @home.items {
    (result.standing(item) is :paid) == (item.terms is :contract(_) and not ended_ids.has(item.id))
  }

  // A perk survives as long as any one of its sources does.
  claim every item in @home.items {
    every source in @home.items {
      if comes_with(item, source.id, @month) and result.standing(source).qualifies() {
        result.standing(item).qualifies()
      }
    }
  }

  // Whatever the family gets for nothing, perk or contract, leads back to something that it pays
  // for or to an introductory offer. So it has nothing that's in a ring with neither.
  claim every ring: Set<Int> {
    if is_unpaid_ring(ring, @home.items, @month, result) {
      every item in @home.items {
        if ring.has(item.id) { not result.standing(item).qualifies() }
      }
    }
  }

  // It has all that its contracts and replacements bring, and nothing else.
  claim result.are_exact(@home.items)

  // A contract that still costs something after all its discounts loses none of them to a ring.
  claim every item in @home.items {
    every discount_id: Int {
      if result.left_off.has((item.id, discount_id)) {
        item.terms is :contract(contract)
          and 0 < contract.monthly_cents <= cents_if_no_ring(contract, result)
      }
    }
  }

  // Whatever comes with something else that the family pays for, at any depth, is free.
  claim every chain: List<Item> {
    if is_chain(chain, @home.items, @month) and chain is [first, .., last] {
      if result.standing(first).is_bought() and first.id != last.id {
        result.standing(last) is :free
      }
    }
  } by {
    if is_chain(chain, @home.items, @month) and chain.size > 0 { chain_brings(self, chain) }
  }

  // Nothing is replaced if a cheaper replacement for something that's wanted would bring it back.
  claim every chain: List<Item> {
    if is_chain(chain, @home.items, @month) and chain is [first, .., last] {
      if first.need is not :unused
          and first.replacement is some(other)
          and other.keeps_perks
          and result.standing(last) is :replaced(bought) {
        bought.monthly_cents <= other.monthly_cents
      }
    }
  } by {
    if is_chain(chain, @home.items, @month) and chain.size > 0 { chain_brings(self, chain) }
  }

  var holdings = Holdings {
    month: @month,
    ended_ids,
    rebought: Set(),
    held: Set(),
    left_off: Set(),
  }

  for at, item in @home.items {
    invariant @is_consistent(holdings)
    invariant holdings.rebought.is_empty()
    invariant has_no_more(holdings.held, @home.items, @month, ended_ids)
    invariant every done in @home.items[..at] {
      if is_running(done, ended_ids) { holdings.held.has(done.id) }
    }

    if is_running(item, ended_ids) { @chains.follow(item.id, edit holdings.held) }
  }

  for at, item in @buying_order {
    invariant @is_consistent(holdings)
    invariant @wastes_nothing(holdings)
    invariant has_no_more(holdings.held, @home.items, @month, ended_ids)
    invariant every other in @home.items {
      if is_running(other, ended_ids) { holdings.held.has(other.id) }
    }

    invariant every done in @buying_order[..at] { holdings.held.has(done.id) }

    if not holdings.held.has(item.id) {
      holdings.rebought.add(item.id)
      @chains.follow(item.id, edit holdings.held)
    }
  }

  holdings.without(@rings.left_off(holdings))
}

// What's held has all of its perks, and leads back to something that's paid for.
spec fn Offers.is_consistent(self, holdings: Holdings) -> Bool {
  @chains.is_complete(holdings.held)
    and every item in @home.items {
      if holdings.rebought.has(item.id) { can_be_rebought(item) and holdings.held.has(item.id) }
    }
    and every ring: Set<Int> {
      if @chains.has_all_sources(ring) and holdings.pays_for_none(ring, @home.items) {
        every id in ring { not holdings.held.has(id) }
      }
    }
}

// `held` has each running contract, each replacement that keeps its perks, and all that comes with
// those.
pub spec fn is_enough(held: [Int], items: [Item], month: YearMonth, ended_ids: Set<Int>) -> Bool {
  every item in items {
    (if is_running(item, ended_ids) or can_be_rebought(item) { held.has(item.id) })
      and every source: Int {
        if held.has(source) and comes_with(item, source, month) { held.has(item.id) }
      }
  }
}

spec fn has_no_more(held: Set<Int>, items: [Item], month: YearMonth, ended_ids: Set<Int>) -> Bool {
  every enough: List<Int> {
    if is_enough(enough, items, month, ended_ids) {
      every id in held { enough.has(id) }
    }
  }
}

pub spec fn Holdings.are_exact(self, items: [Item]) -> Bool {
  opaque
  is_enough(@held.keys(), items, @month, @ended_ids)
    and has_no_more(@held, items, @month, @ended_ids)
    and every item in items { @held.has(item.id) == @standing(item).qualifies() }
}

// Each replacement is the best way to get its item, and nothing else that's paid for brings that.
spec fn Offers.wastes_nothing(self, holdings: Holdings) -> Bool {
  every item in @home.items {
    if holdings.rebought.has(item.id) {
      (every other in @buying_order { is_as_good_a_buy(item, other, @chains) })
        and every other in @home.items {
          if is_running(other, holdings.ended_ids) or holdings.rebought.has(other.id) {
            other.id == item.id or not @chains.brings(other.id, item.id)
          }
        }
    }
  }
}

proof fn chain_brings(offers: Offers, chain: [Item]) {
  require is_chain(chain, offers.home.items, offers.month), chain.size > 0
  claim offers.chains.brings(chain[0].id, chain[chain.size - 1].id)

  if chain.size > 1 { chain_brings(offers, chain[..chain.size - 1]) }
}

spec fn Holdings.pays_for_none(self, ids: Set<Int>, items: [Item]) -> Bool {
  every item in items {
    if is_running(item, @ended_ids) or @rebought.has(item.id) { not ids.has(item.id) }
  }
}

// The family pays for none of the items in `ring`, and they rely on one another.
pub spec fn is_unpaid_ring(
  ring: Set<Int>,
  items: [Item],
  month: YearMonth,
  holdings: Holdings,
) -> Bool {
  every item in items {
    if ring.has(item.id) {
      (not holdings.standing(item).is_bought() or is_free_only_through(ring, item, holdings))
        and every source: Int {
          if comes_with(item, source, month) { ring.has(source) }
        }
    }
  }
}

// It's a contract whose bill is nothing, though its introductory offers and the discounts that have
// a source outside `ring` don't cover its price.
pub spec fn is_free_only_through(ring: Set<Int>, item: Item, holdings: Holdings) -> Bool {
  :contract(contract) = item.terms else return false
  from_outside = contract.discounts.sum(discount => {
    cents_from_outside(ring, item.id, contract.monthly_cents, discount, holdings.month)
  })

  holdings.standing(item) is :paid
    and from_outside < contract.monthly_cents <= discounts_earned(item.id, contract, holdings)
}

pub spec fn cents_from_outside(
  ring: Set<Int>,
  contract_id: Int,
  price: Cents,
  discount: Discount,
  month: YearMonth,
) -> Int {
  condition = discount.condition
  is_outside = any source in condition.sources { source == contract_id or not ring.has(source) }
  if is_outside and condition.is_on_offer(month) { cents_off(discount.reduction, price) } else { 0 }
}

// What would come off a contract if none of its discounts were left off.
pub spec fn cents_if_no_ring(contract: Contract, holdings: Holdings) -> Int {
  contract.discounts.sum(discount => {
    if holdings.meets(discount.condition) {
      cents_off(discount.reduction, contract.monthly_cents)
    } else {
      0
    }
  })
}
