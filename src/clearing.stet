// Works out which records go with a contract that the family has canceled.

import time { YearMonth }
import ./chains { Chains, is_perk_of }
import ./household { Household, Item, Named }
import ./lifetimes { Outlook, essentials_lost, is_all_unpriced }

// `items` has the ids of the contract and of `perks`. Both lists have the oldest first.
pub data Clearing { items: Set<Int>, perks: List<Named>, discounts: List<Named> }

pub fn clearing_of(home: Household, contract_id: Int) -> Clearing {
  claim every id: Int {
    result.items.has(id) == leads_only_to(contract_id, id, home.items)
  }

  claim every named: Named {
    result.perks.has(named) == any item in home.items {
      item.terms is :perk(_)
        and result.items.has(item.id)
        and named == Named { id: item.id, name: item.name }
    }
  }

  claim every named: Named {
    result.discounts.has(named)
      == any item in home.items { is_discount_going(item, named, result.items) }
  }

  // No other contract goes, and a perk that stays doesn't lose its last source.
  claim every item in home.items {
    if item.terms is :contract(_) { result.items.has(item.id) == (item.id == contract_id) }
  }

  claim every item in home.items {
    if item.terms is :perk(condition) and not condition.sources.is_empty() {
      result.items.has(item.id) or any source in condition.sources { not result.items.has(source) }
    }
  }

  items = items_going_with(home, contract_id)
  perks = home.items
    .filter(item => item.terms is :perk(_) and items.has(item.id))
    .map(perk => Named { id: perk.id, name: perk.name })
  var discounts = List<Named>()
  for item in home.items { discounts.extend(discounts_going(item, items)) }

  Clearing {
    perks: perks.sorted_by(perk => perk.id),
    discounts: discounts.sorted_by(discount => discount.id),
    items,
  }
}

spec fn has_all_its_perks(held: Set<Int>, items: [Item]) -> Bool {
  every item in items {
    every source: Int {
      if held.has(source) and is_perk_of(item, source) { held.has(item.id) }
    }
  }
}

// It's the contract itself, or some chain of sources joins them.
spec fn leads_back_to(contract_id: Int, id: Int, items: [Item]) -> Bool {
  every held: Set<Int> {
    if has_all_its_perks(held, items) and held.has(contract_id) { held.has(id) }
  }
}

spec fn leads_only_to(contract_id: Int, id: Int, items: [Item]) -> Bool {
  leads_back_to(contract_id, id, items) and every other in items {
    if other.terms is :contract(_) and other.id != contract_id {
      not leads_back_to(other.id, id, items)
    }
  }
}

// The contract, and each perk that leads back to it and to no other, whatever the dates.
fn items_going_with(home: Household, contract_id: Int) -> Set<Int> {
  claim every id: Int { result.has(id) == leads_only_to(contract_id, id, home.items) }
  claim every item in home.items {
    if item.terms is :contract(_) { result.has(item.id) == (item.id == contract_id) }
  }

  claim every item in home.items {
    if item.terms is :perk(condition) and not condition.sources.is_empty() {
      result.has(item.id) or any source in condition.sources { not result.has(source) }
    }
  }

  chains = Chains.ignoring_dates(home.items)
  prove every held: Set<Int> {
    chains.is_complete(held) == has_all_its_perks(held, home.items)
  }

  prove every start: Int, id: Int {
    chains.brings(start, id) == leads_back_to(start, id, home.items)
  }

  others = home.items.filter(item => item.terms is :contract(_) and item.id != contract_id)
  var reached = Set<Int>()
  chains.follow(contract_id, edit reached)
  kept = chains.all_from(others)
  prove every id: Int {
    reached.has(id) == leads_back_to(contract_id, id, home.items)
  }

  prove every id: Int {
    kept.has(id) == any other in others { leads_back_to(other.id, id, home.items) }
  }

  // Whatever is kept is another contract, or has a source that's kept.
  prove every item in home.items {
    if kept.has(item.id) and not others.has(item) {
      any source in kept { is_perk_of(item, source) }
    }
  }

  going = reached.difference(kept)
  prove every item in home.items {
    if item.terms is :perk(condition) and not condition.sources.is_empty() {
      going.has(item.id) or any source in condition.sources { not going.has(source) }
    }
  } by {
    if item.terms is :perk(condition) and not condition.sources.is_empty() {
      if kept.has(item.id) {
        prove not others.has(item)
        prove any source in kept { is_perk_of(item, source) }
      } else {
        prove is_perk_of(item, condition.sources[0])
        prove if reached.has(condition.sources[0]) { reached.has(item.id) }
      }
    }
  }

  going
}

spec fn is_discount_going(item: Item, named: Named, going: Set<Int>) -> Bool {
  item.terms is :contract(contract) and any discount in contract.discounts {
    named == Named { id: discount.id, name: discount.name }
      and (going.has(item.id) or every source in discount.condition.sources { going.has(source) })
  }
}

// A discount goes with the contract that it's on, or with the last of its sources.
fn discounts_going(item: Item, going: Set<Int>) -> List<Named> {
  claim every named: Named { result.has(named) == is_discount_going(item, named, going) }

  :contract(contract) = item.terms else return []
  contract.discounts
    .filter(discount => going.has(item.id) or discount.condition.sources.all(id => going.has(id)))
    .map(discount => Named { id: discount.id, name: discount.name })
}

// ## Essentials

// The essentials with no priced replacement that the family has in some month from `now` on, and
// wouldn't have then without the items that are `going`. One may stay in the records and still be
// lost, if its other sources run out. They're in the household's order, however soon each would go.
pub fn unpriced_losses(home: Household, going: Set<Int>, now: YearMonth) -> List<Named> {
  claim is_all_unpriced(
    result,
    home.items,
    home.items.filter(item => not going.has(item.id)),
    now,
    Map(),
  )

  left = home.items.filter(item => not going.has(item.id))
  essentials_lost(home.items, Outlook(home.items, now).lifetimes(), Outlook(left, now).lifetimes())
}
