// Short ways for tests to write a household.
import time { YearMonth }
import ./household { Cents, Condition, Contract, Discount, Item, Reduction, Replacement }

pub fn month(text: Str) -> YearMonth { YearMonth.parse(text) else panic("that isn't a month") }

pub fn january() -> YearMonth { month("2027-01") }

pub fn contract(id: Int, monthly_cents: Cents) -> Item {
  Item { id, name: "contract {id}", terms: :contract(Contract { monthly_cents }) }
}

pub fn perk(id: Int, sources: List<Int>, last_month: YearMonth? = none) -> Item {
  Item { id, name: "perk {id}", terms: :perk(Condition { sources, last_month }) }
}

pub fn used(item: Item) -> Item { Item { ..item, need: :used } }
pub fn essential(item: Item) -> Item { Item { ..item, need: :essential } }

pub fn priced(item: Item, monthly_cents: Cents, keeps_perks: Bool = false) -> Item {
  Item { ..item, replacement: Replacement { monthly_cents, keeps_perks } }
}

// Returns a copy of a contract, with some of its terms changed.
pub fn with_terms(item: Item, change: fn(edit Contract)) -> Item {
  :contract(terms) = item.terms else panic("that isn't a contract")
  var changed = copy terms
  change(edit changed)
  Item { ..item, terms: :contract(changed) }
}

pub fn discounted(
  item: Item,
  reduction: Reduction,
  sources: List<Int>,
  last_month: YearMonth? = none,
) -> Item {
  condition = Condition { sources, last_month }
  with_terms(item, terms => {
    id = item.id * 100 + terms.discounts.size
    terms.discounts.push(Discount { id, name: "discount {id}", reduction, condition })
  })
}
