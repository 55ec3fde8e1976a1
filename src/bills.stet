// One month's bill.

import json { Json }
import time { YearMonth }
import ./holdings { Holdings }
import ./household { Cents, Contract, Discount, Item, cents_off }

pub type Charge = contract | replacement | exit_fee

// `cents` is what's paid, after `discount_cents` has come off.
pub data Line is Json { id: Int, name: Text, charge: Charge, discount_cents: Cents, cents: Cents }

pub type Bill { pub readonly total_cents: Int, pub readonly lines: List<Line> }
  claim @total_cents == @lines.sum(line => line.cents)

pub Bill is Json

// `leaving` has the ids of the contracts for which this is the first month without them.
pub fn Bill.new(items: [Item], holdings: Holdings, leaving: Set<Int>) -> Bill {
  claim result.total_cents == items.sum(item => owed_for(item, holdings, leaving))

  // Each line names one of the items, and charges what's due for it.
  claim every line in result.lines {
    any item in items { line.is_due_for(item, holdings, leaving) }
  }

  // Whatever is paid for or replaced has a line.
  claim every item in items { shows(result.lines, item, holdings) }

  var lines = List<Line>()
  for item in items { add_lines(edit lines, item, holdings, leaving) }

  Bill { total_cents: lines.sum(line => line.cents), lines }
}

fn add_lines(edit lines: List<Line>, item: Item, holdings: Holdings, leaving: Set<Int>) {
  claim lines.sum(line => line.cents)
    == (old lines).sum(line => line.cents) + owed_for(item, holdings, leaving)
  claim every line in old lines { lines.has(line) }
  claim every line in lines {
    (old lines).has(line) or line.is_due_for(item, holdings, leaving)
  }

  claim shows(lines, item, holdings)

  standing = holdings.standing(item)
  if item.terms is :contract(contract) {
    if standing is :paid {
      off = discount_on(item.id, contract, holdings)
      lines.push(line_for(item, :contract, contract.monthly_cents - off, discount_cents: off))
    }

    if leaving.has(item.id) and exit_fee(contract, holdings.month) > 0 {
      lines.push(line_for(item, :exit_fee, contract.exit_fee_cents))
    }
  }

  if standing is :replaced(bought) {
    lines.push(line_for(item, :replacement, bought.monthly_cents))
  }
}

fn line_for(item: Item, charge: Charge, cents: Cents, discount_cents: Cents = 0) -> Line {
  Line { id: item.id, name: item.name, charge, discount_cents, cents }
}

// Discounts add up, each on the full price, but no provider pays the family to stay.
fn discount_on(id: Int, contract: Contract, holdings: Holdings) -> Cents {
  claim result == min(discounts_earned(id, contract, holdings), contract.monthly_cents)

  earned = contract.discounts.sum(discount => {
    if holdings.gets(id, discount) {
      cents_off(discount.reduction, contract.monthly_cents)
    } else {
      0
    }
  })

  min(earned, contract.monthly_cents)
}

// What's due if this is the contract's first unbilled month.
pub fn exit_fee(contract: Contract, month: YearMonth) -> Cents {
  if month <= (contract.exit_fee_last_month else month) { contract.exit_fee_cents } else { 0 }
}

// What one item costs the family in a month.
pub spec fn owed_for(item: Item, holdings: Holdings, leaving: Set<Int>) -> Int {
  replacement = if holdings.standing(item) is :replaced(bought) { bought.monthly_cents } else { 0 }
  :contract(contract) = item.terms else return replacement
  price = max(contract.monthly_cents - discounts_earned(item.id, contract, holdings), 0)
  is_fee_waived = contract.exit_fee_last_month is some(last) and last < holdings.month
  fee = if leaving.has(item.id) and not is_fee_waived { contract.exit_fee_cents } else { 0 }
  fee + if holdings.standing(item) is :paid { price } else { replacement }
}

spec fn Line.is_due_for(self, item: Item, holdings: Holdings, leaving: Set<Int>) -> Bool {
  @id == item.id and @name == item.name and match @charge {
    :contract => item.terms is :contract(contract)
      and holdings.standing(item) is :paid
      and @discount_cents
        == min(discounts_earned(item.id, contract, holdings), contract.monthly_cents)
      and @cents + @discount_cents == contract.monthly_cents
    :replacement => holdings.standing(item) is :replaced(bought)
      and @cents == bought.monthly_cents
      and @discount_cents == 0
    :exit_fee => item.terms is :contract(contract)
      and leaving.has(item.id)
      and not (contract.exit_fee_last_month is some(last) and last < holdings.month)
      and @cents == contract.exit_fee_cents
      and @discount_cents == 0
  }
}

spec fn shows(lines: [Line], item: Item, holdings: Holdings) -> Bool {
  match holdings.standing(item) {
    :paid => any line in lines { line.id == item.id and line.charge is :contract }
    :replaced(_) => any line in lines { line.id == item.id and line.charge is :replacement }
    :free | :gone => true
  }
}

pub spec fn discounts_earned(id: Int, contract: Contract, holdings: Holdings) -> Int {
  contract.discounts.sum(discount => {
    if is_earned(id, discount, holdings) {
      cents_off(discount.reduction, contract.monthly_cents)
    } else {
      0
    }
  })
}

pub spec fn is_earned(contract_id: Int, discount: Discount, holdings: Holdings) -> Bool {
  discount.condition.is_on_offer(holdings.month)
    and not holdings.left_off.has((contract_id, discount.id))
    and any source in discount.condition.sources { holdings.held.has(source) }
}
