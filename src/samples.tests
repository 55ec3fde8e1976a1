// Short ways for tests to write a household.
import time { YearMonth }
import ./household { Cents, Condition, Contract, Item }

pub fn month(text: Str) -> YearMonth { YearMonth.parse(text) else panic("that isn't a month") }

pub fn january() -> YearMonth { month("2027-01") }

pub fn contract(id: Int, monthly_cents: Cents) -> Item {
  Item { id, name: "contract {id}", terms: :contract(Contract { monthly_cents }) }
}

pub fn perk(id: Int, sources: List<Int>, last_month: YearMonth? = none) -> Item {
  Item { id, name: "perk {id}", terms: :perk(Condition { sources, last_month }) }
}
