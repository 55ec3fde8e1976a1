// Works out which records go with a contract that the family has canceled.

import time { YearMonth }
import ./chains { Chains, comes_with, is_perk_of }
import ./comparison { Named }
import ./holdings { can_be_rebought }
import ./household { Household, Item }

// `items` has the ids of the contract and of `perks`. Both lists have the oldest first.
pub data Clearing { items: Set<Int>, perks: List<Named>, discounts: List<Named> }

pub fn clearing_of(home: Household, contract_id: Int) -> Clearing {
  claim every id: Int {
    result.items.has(id) == leads_only_to(contract_id, id, home.items)
  }

  claim every named: Named {
    result.perks.has(named) == any item in home.items {
      item.terms is :perk(_)
        and result.items.has(item.id)
        and named == Named { id: item.id, name: item.name }
    }
  }

  claim every named: Named {
    result.discounts.has(named)
      == any item in home.items { loses_discount(item, named, result.items) }
  }

  // No other contract goes, and a perk that stays doesn't lose its last source.
  claim every item in home.items {
    if item.terms is :contract(_) { result.items.has(item.id) == (item.id == contract_id) }
  }

  claim every item in home.items {
    if item.terms is :perk(condition) and not condition.sources.is_empty() {
      result.items.has(item.id) or any source in condition.sources { not result.items.has(source) }
    }
  }

  items = items_going_with(home, contract_id)
  perks = home.items
    .filter(item => item.terms is :perk(_) and items.has(item.id))
    .map(perk => Named { id: perk.id, name: perk.name })
  var discounts = List<Named>()
  for item in home.items { discounts.extend(discounts_going(item, items)) }

  Clearing {
    perks: perks.sorted_by(perk => perk.id),
    discounts: discounts.sorted_by(discount => discount.id),
    items,
  }
}

spec fn has_all_its_perks(held: Set<Int>, items: [Item]) -> Bool {
  every item in items {
    every source: Int {
      if held.has(source) and is_perk_of(item, source) { held.has(item.id) }
    }
  }
}

// It's the contract itself, or some chain of sources joins them.
spec fn leads_back_to(contract_id: Int, id: Int, items: [Item]) -> Bool {
  every held: Set<Int> {
    if has_all_its_perks(held, items) and held.has(contract_id) { held.has(id) }
  }
}

spec fn leads_only_to(contract_id: Int, id: Int, items: [Item]) -> Bool {
  leads_back_to(contract_id, id, items) and every other in items {
    if other.terms is :contract(_) and other.id != contract_id {
      not leads_back_to(other.id, id, items)
    }
  }
}

// The contract, and each perk that leads back to it and to no other, whatever the dates.
fn items_going_with(home: Household, contract_id: Int) -> Set<Int> {
  claim every id: Int { result.has(id) == leads_only_to(contract_id, id, home.items) }
  claim every item in home.items {
    if item.terms is :contract(_) { result.has(item.id) == (item.id == contract_id) }
  }

  claim every item in home.items {
    if item.terms is :perk(condition) and not condition.sources.is_empty() {
      result.has(item.id) or any source in condition.sources { not result.has(source) }
    }
  }

  chains = Chains.ignoring_dates(home.items)
  prove every held: Set<Int> {
    chains.is_complete(held) == has_all_its_perks(held, home.items)
  }

  prove every start: Int, id: Int {
    chains.brings(start, id) == leads_back_to(start, id, home.items)
  }

  others = home.items.filter(item => item.terms is :contract(_) and item.id != contract_id)
  var reached = Set<Int>()
  chains.follow(contract_id, edit reached)
  kept = chains.all_from(others)
  prove every id: Int {
    reached.has(id) == leads_back_to(contract_id, id, home.items)
  }

  prove every id: Int {
    kept.has(id) == any other in others { leads_back_to(other.id, id, home.items) }
  }

  // Whatever is kept is another contract, or has a source that's kept.
  prove every item in home.items {
    if kept.has(item.id) and not others.has(item) {
      any source in kept { is_perk_of(item, source) }
    }
  }

  going = reached.difference(kept)
  prove every item in home.items {
    if item.terms is :perk(condition) and not condition.sources.is_empty() {
      going.has(item.id) or any source in condition.sources { not going.has(source) }
    }
  } by {
    if item.terms is :perk(condition) and not condition.sources.is_empty() {
      if kept.has(item.id) {
        prove not others.has(item)
        prove any source in kept { is_perk_of(item, source) }
      } else {
        prove is_perk_of(item, condition.sources[0])
        prove if reached.has(condition.sources[0]) { reached.has(item.id) }
      }
    }
  }

  going
}

spec fn loses_discount(item: Item, named: Named, going: Set<Int>) -> Bool {
  item.terms is :contract(contract) and any discount in contract.discounts {
    named == Named { id: discount.id, name: discount.name }
      and (going.has(item.id) or every source in discount.condition.sources { going.has(source) })
  }
}

// A discount goes with the contract that it's on, or with the last of its sources.
fn discounts_going(item: Item, going: Set<Int>) -> List<Named> {
  claim every named: Named { result.has(named) == loses_discount(item, named, going) }

  :contract(contract) = item.terms else return []
  contract.discounts
    .filter(discount => going.has(item.id) or discount.condition.sources.all(id => going.has(id)))
    .map(discount => Named { id: discount.id, name: discount.name })
}

// ## Essentials

// The essentials with no priced replacement that the family has in some month, and wouldn't
// have then without the items that are `going`. One may stay in the records and still be lost, if
// its other sources run out.
pub fn unpriced_losses(home: Household, going: Set<Int>, now: YearMonth) -> List<Named> {
  claim every named: Named {
    result.has(named) == any item in home.items {
      item.need is :essential
        and item.replacement is none
        and named == Named { id: item.id, name: item.name }
        and any month in months_at_stake(now) { is_lost(item.id, month, home.items, going) }
    }
  }

  months = months_at_stake(now)
  var lost = Set<Int>()
  for at, month in months {
    invariant every id: Int {
      lost.has(id) == any done in months[..at] { is_lost(id, done, home.items, going) }
    }

    lost.add_all(lost_in(month, home.items, going))
  }

  home.items
    .filter(item => item.need is :essential and item.replacement is none and lost.has(item.id))
    .map(item => Named { id: item.id, name: item.name })
}

// A contract is cleared away at once, so this month counts, as well as the year that's compared.
fn months_at_stake(now: YearMonth) -> List<YearMonth> {
  claim result.size == 13 and every ahead, month in result { now.months_until(month) == ahead }

  List.filled_by(13, ahead => now.plus_months(ahead) else panic("the calendar has ended"))
}

spec fn is_lost(id: Int, month: YearMonth, items: [Item], going: Set<Int>) -> Bool {
  is_had(id, month, items) and not is_had(id, month, items.filter(item => not going.has(item.id)))
}

fn lost_in(month: YearMonth, items: [Item], going: Set<Int>) -> Set<Int> {
  claim every id: Int { result.has(id) == is_lost(id, month, items, going) }

  held_in(month, items).difference(held_in(month, items.filter(item => not going.has(item.id))))
}

// `held` has each contract, each replacement that keeps its perks, and all that comes with those.
spec fn lacks_nothing(held: Set<Int>, month: YearMonth, items: [Item]) -> Bool {
  every item in items {
    (if item.terms is :contract(_) or can_be_rebought(item) { held.has(item.id) })
      and every source: Int {
        if held.has(source) and comes_with(item, source, month) { held.has(item.id) }
      }
  }
}

spec fn is_had(id: Int, month: YearMonth, items: [Item]) -> Bool {
  every held: Set<Int> {
    if lacks_nothing(held, month, items) { held.has(id) }
  }
}

// What qualifies the family for perks in this month. `Holdings` would say the same, but they also
// choose the cheapest replacements, which is slow work to do inside a transaction.
fn held_in(month: YearMonth, items: [Item]) -> Set<Int> {
  claim every id: Int { result.has(id) == is_had(id, month, items) }

  paid_for = items.filter(item => item.terms is :contract(_) or can_be_rebought(item))
  Chains(items, month).all_from(paid_for)
}
