// Works out which records go with a contract that the family has canceled.

import ./chains { Chains }
import ./comparison { Named }
import ./household { Household, Item }

// `items` has the ids of the contract and of `perks`. Both lists have the oldest first.
pub data Clearing { items: Set<Int>, perks: List<Named>, discounts: List<Named> }

pub fn clearing_of(home: Household, contract_id: Int) -> Clearing {
  items = items_going_with(home, contract_id)
  perks = home.items
    .filter(item => item.terms is :perk(_) and items.has(item.id))
    .map(perk => Named { id: perk.id, name: perk.name })
  discounts = home.items.flat_map(item => discounts_going(item, items))
  Clearing {
    perks: perks.sorted_by(perk => perk.id),
    discounts: discounts.sorted_by(discount => discount.id),
    items,
  }
}

// The contract, and each perk that leads back to it and to no other, whatever the dates.
fn items_going_with(home: Household, contract_id: Int) -> Set<Int> {
  chains = Chains.ignoring_dates(home.items)
  others = home.items.filter(item => item.terms is :contract(_) and item.id != contract_id)
  var reached = Set<Int>()
  chains.follow(contract_id, edit reached)
  reached.difference(chains.all_from(others))
}

// A discount goes with the contract that it's on, or with the last of its sources.
fn discounts_going(item: Item, going: Set<Int>) -> List<Named> {
  :contract(contract) = item.terms else return []
  contract.discounts
    .filter(discount => going.has(item.id) or discount.condition.sources.all(id => going.has(id)))
    .map(discount => Named { id: discount.id, name: discount.name })
}
