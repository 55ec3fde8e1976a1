// What a family has, as plain values, so that the rules about them need no database.

import json { Json }
import sql { Row }
import time { YearMonth }

// Up to a million dollars.
pub type Cents = Int where 0 <= it <= 100_000_000

// An item or a discount, as a reply names it.
pub data Named is Json { id: Int, name: Text }

// How much an item matters to the member who cares most about it.
pub type Need = unused | used | essential
pub Need is Json
pub Need is Row

// What the family would pay for instead, if it lost an item. With `keeps_perks` it qualifies for
// the same perks as the item did, as when a bundled service is bought by itself.
pub data Replacement is Json { monthly_cents: Cents, keeps_perks: Bool = false }

// A perk or a discount is on offer through its last month, and is had while any one of its sources
// is. Those are the ids of items.
pub data Condition { sources: List<Int>, last_month: YearMonth? = none }

pub fn Condition.is_on_offer(self, month: YearMonth) -> Bool {
  claim result == not (@last_month is some(last) and last < month)

  last = @last_month else return true
  month <= last
}

pub type Hundredths = Decimal(2)
pub type Percent = Hundredths where 0 <= it <= 100

pub type Reduction = cents(Cents) | percent(Percent)
pub data Discount { id: Int, name: Text, reduction: Reduction, condition: Condition }

// A percentage is rounded to the nearest cent, and half a cent goes to the family.
pub fn cents_off(reduction: Reduction, price: Cents) -> Cents {
  claim if reduction is :cents(cents) { result == cents }
  claim if reduction is :percent(percent) {
    -5_000 < result * 10_000 - price * percent.units <= 5_000
  }

  match reduction {
    :cents(cents) => cents
    :percent(percent) => (price * percent.units + 5_000) / 10_000
  }
}

pub type Months = Int where 0 <= it <= 1200

pub data Contract {
  monthly_cents: Cents,
  notice_months: Months = 0,  // How many more bills there are once it's canceled.
  exit_fee_cents: Cents = 0,
  exit_fee_last_month: YearMonth? = none,  // Leaving any later is free.
  discounts: List<Discount> = [],          // The oldest is first.
}

pub type Terms = contract(Contract) | perk(Condition)

// Something that a member can use: a contract that's paid for, or a perk that comes free.
pub data Item {
  id: Int,
  name: Text,
  terms: Terms,
  need: Need = :unused,
  replacement: Replacement? = none,
}

// Nobody pays to replace what nobody uses.
pub fn Item.wanted_replacement(self) -> Replacement? {
  if @need is :unused { none } else { @replacement }
}

// The order of `items` is the household's order, which `Household.new` makes: contracts before
// perks, and each oldest first. Replies list items in it, and it settles ties. The rules go by an
// item's place here, and not by its id, so wherever they say "oldest" they mean "earliest in this".
pub data Household { items: List<Item> }
  where every i in 0..items.size {
    every j in 0..items.size { i == j or items[i].id != items[j].id }
  }

// Ids come from one counter, so the lower is the older.
pub fn Household.new(take items: List<Item>) -> Household {
  claim is_permutation(result.items, old items)
  claim every later in 0..result.items.size {
    every earlier in 0..later { comes_before(result.items[earlier], result.items[later]) }
  }

  items.sort_by(item => (item.terms is :perk(_), item.id))

  // allow(slow-guard): the quotas keep this test of the ids to a fraction of a millisecond.
  Household { items }
}

spec fn comes_before(first: Item, second: Item) -> Bool {
  match (first.terms, second.terms) {
    (:contract(_), :perk(_)) => true
    (:perk(_), :contract(_)) => false
    else => first.id < second.id
  }
}

pub fn Household.item(self, id: Int) -> read Item? { @items.first_where(item => item.id == id) }

pub fn Household.contract(self, id: Int) -> read Contract? {
  :contract(contract) = (try @item(id)).terms else return none
  contract
}
