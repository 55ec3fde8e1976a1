// A slow, plain version of a year's bills, which calls none of the real rules. It walks up from
// each item where they walk down, and it tries every set of replacements where they choose one.

import random
import time { YearMonth }
import ./household {
  Cents, Condition, Contract, Discount, Hundredths, Item, Months, Need, Percent, Replacement,
}

type World { items: [Item], canceled: [Int], elapsed: Int, bought: List<Int> }

// Returns the cheapest bill that leaves the family with all that it wants and has a price for, or
// none if it's then without something essential. The year is 2027.
pub fn bill(items: [Item], canceled: [Int], elapsed: Int) -> Int? {
  wanted = items.filter(item => item.need != :unused and item.replacement is not none)
  var totals = List<Int>()
  for choice in 0..(1 << wanted.size) {
    var bought = List<Int>()
    for at, item in wanted {
      if ((choice >> at) & 1) == 1 { bought.push(item.id) }
    }

    world = World { items, canceled, elapsed, bought }
    if not wanted.all(item => world.has(item)) { continue }
    if items.any(item => item.need == :essential and not world.has(item)) { return none }
    totals.push(items.sum(item => world.cost_of(item)))
  }

  totals.min() else panic("buying everything always works")
}

fn World.has(self, item: Item) -> Bool { @bought.has(item.id) or @qualifies(item.id, []) }

fn World.is_over(self, last: YearMonth?) -> Bool {
  last is some(month) and month.year * 12 + month.month < 2027 * 12 + 1 + @elapsed
}

fn World.is_paying(self, id: Int, contract: Contract) -> Bool {
  not @canceled.has(id) or @elapsed < contract.notice_months
}

// `asking` has the perks that are waiting on this answer, which can't be their own reason.
fn World.qualifies(self, id: Int, asking: [Int]) -> Bool {
  if asking.has(id) { return false }
  item = @items.first_where(other => other.id == id) else panic("a source is an item")
  if @bought.has(id) and item.replacement?.keeps_perks == true { return true }
  match item.terms {
    :contract(contract) => @is_paying(id, contract)
    :perk(condition) => @meets(condition, asking + [id])
  }
}

fn World.meets(self, condition: Condition, asking: [Int]) -> Bool {
  not @is_over(condition.last_month) and condition.sources.any(id => @qualifies(id, asking))
}

fn World.cost_of(self, item: Item) -> Int {
  var cost = 0
  if @bought.has(item.id) and item.replacement is some(bought) { cost += bought.monthly_cents }
  :contract(contract) = item.terms else return cost
  if @canceled.has(item.id) and @elapsed == contract.notice_months {
    if not @is_over(contract.exit_fee_last_month) { cost += contract.exit_fee_cents }
  }

  if not @is_paying(item.id, contract) { return cost }
  var price: Int = contract.monthly_cents
  for discount in contract.discounts {
    if not @meets(discount.condition, []) { continue }
    price -= match discount.reduction {
      :cents(cents) => Int(cents)
      :percent(percent) =>
        Int(contract.monthly_cents).mul_div(percent.units, 10_000, :half_up) else panic("it fits")
    }
  }

  cost + max(price, 0)
}

// ## Households to try
// They're small and densely linked, so that rings, ties and shared sources are common.

// The ids count from 0, and the items are in any order.
pub fn any_items(edit rng: random.Rng) -> List<Item> {
  count = rng.between(1, 7)
  var items = List<Item>()
  for id in 0..count {
    var item = Item { id, name: "item {id}", terms: :perk(any_condition(edit rng, count)) }
    if id == 0 or rng.chance(0.25) { item.terms = :contract(any_contract(edit rng, count)) }
    item.need = Need.all[rng.weighted([2.0, 4.0, 1.0]) else panic("there are weights")]
    if rng.chance(0.8) {
      item.replacement = Replacement {
        monthly_cents: any_price(edit rng),
        keeps_perks: rng.chance(0.7),
      }
    }

    items.push(item)
  }

  rng.shuffle(edit items)
  items
}

fn any_contract(edit rng: random.Rng, count: Int) -> Contract {
  var contract = Contract {
    monthly_cents: Cents(any_price(edit rng) * 3),
    notice_months: Months(if rng.chance(0.3) { rng.below(14) } else { 0 }),
    exit_fee_cents: any_price(edit rng),
    exit_fee_last_month: any_last_month(edit rng),
  }

  for id in 0..rng.below(3) {
    reduction: household.Reduction = if rng.chance(0.5) {
      :cents(any_price(edit rng))
    } else {
      :percent(Percent(Hundredths.units(rng.between(0, 10_000))))
    }

    condition = any_condition(edit rng, count)
    contract.discounts.push(Discount { id, name: "discount", reduction, condition })
  }

  contract
}

fn any_condition(edit rng: random.Rng, count: Int) -> Condition {
  var sources = List<Int>()
  for _ in 0..rng.between(1, 3) { sources.push(rng.below(count)) }
  Condition { sources, last_month: any_last_month(edit rng) }
}

fn any_price(edit rng: random.Rng) -> Cents { Cents(rng.below(6) * 333) }

fn any_last_month(edit rng: random.Rng) -> YearMonth? {
  if rng.chance(0.75) { return none }
  YearMonth { year: 2027, month: 1 }.plus_months(rng.between(-2, 13))
}
