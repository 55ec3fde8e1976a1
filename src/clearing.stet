// Works out which records go with a contract that the family has canceled.

import time { YearMonth }
import ./chains { Chains }
import ./comparison { Named }
import ./holdings { can_be_rebought }
import ./household { Household, Item }

// `items` has the ids of the contract and of `perks`. Both lists have the oldest first.
pub data Clearing { items: Set<Int>, perks: List<Named>, discounts: List<Named> }

pub fn clearing_of(home: Household, contract_id: Int) -> Clearing {
  items = items_going_with(home, contract_id)
  perks = home.items
    .filter(item => item.terms is :perk(_) and items.has(item.id))
    .map(perk => Named { id: perk.id, name: perk.name })
  discounts = home.items.flat_map(item => discounts_going(item, items))
  Clearing {
    perks: perks.sorted_by(perk => perk.id),
    discounts: discounts.sorted_by(discount => discount.id),
    items,
  }
}

// The contract, and each perk that leads back to it and to no other, whatever the dates.
fn items_going_with(home: Household, contract_id: Int) -> Set<Int> {
  chains = Chains.ignoring_dates(home.items)
  others = home.items.filter(item => item.terms is :contract(_) and item.id != contract_id)
  var reached = Set<Int>()
  chains.follow(contract_id, edit reached)
  reached.difference(chains.all_from(others))
}

// A discount goes with the contract that it's on, or with the last of its sources.
fn discounts_going(item: Item, going: Set<Int>) -> List<Named> {
  :contract(contract) = item.terms else return []
  contract.discounts
    .filter(discount => going.has(item.id) or discount.condition.sources.all(id => going.has(id)))
    .map(discount => Named { id: discount.id, name: discount.name })
}

// ## Essentials

// The essentials with no priced replacement that the family has in some month, and wouldn't
// have then without the items that are `going`. One may stay in the records and still be lost, if
// its other sources run out.
pub fn unpriced_losses(home: Household, going: Set<Int>, now: YearMonth) -> List<Named> {
  staying = home.items.filter(item => not going.has(item.id))
  lost = months_at_stake(now)
    .map(month => held_in(home.items, month).difference(held_in(staying, month)))
  home.items
    .filter(item => item.need is :essential and item.replacement is none)
    .filter(item => lost.any(ids => ids.has(item.id)))
    .map(item => Named { id: item.id, name: item.name })
}

// A contract is cleared away at once, so this month counts, as well as the year that's compared.
fn months_at_stake(now: YearMonth) -> List<YearMonth> {
  List.filled_by(13, ahead => now.plus_months(ahead) else panic("the calendar has ended"))
}

// What qualifies the family for perks in this month, if it cancels none of `items`. This is all
// that has to be known here of `Holdings`, which take too long to work out inside a transaction.
fn held_in(items: [Item], month: YearMonth) -> Set<Int> {
  paid_for = items.filter(item => item.terms is :contract(_) or can_be_rebought(item))
  Chains(items, month).all_from(paid_for)
}
