// Reads a family's rows into a Household, which is all that the rules are given.

import server/db { Tx }
import ./access { Relative }
import ./contracts
import ./discounts
import ./household { Condition, Contract, Discount, Household, Item, Need, Terms }
import ./items { ItemRow }
import ./marks
import ./perks

pub fn load_household(edit tx: Tx, caller: Relative) -> Household {
  needs = marks.load_needs(edit tx, caller)
  all_discounts = discounts.load(edit tx, caller)
  paid = contracts.load(edit tx, caller).map(stored => {
    item_from(stored.item, needs, :contract(contract_from(stored, all_discounts)))
  })

  free = perks.load(edit tx, caller).map(stored => {
    condition = Condition { sources: stored.sources, last_month: stored.last_month }
    item_from(stored.item, needs, :perk(condition))
  })

  Household(paid + free)
}

fn item_from(row: ItemRow, needs: Map<Int, Need>, take terms: Terms) -> Item {
  need = needs.get(row.id) else :unused
  Item { id: row.id, name: row.name, terms, need, replacement: row.replacement() }
}

fn contract_from(stored: contracts.Stored, all_discounts: [discounts.Stored]) -> Contract {
  prices = stored.prices
  Contract {
    monthly_cents: prices.monthly_cents,
    notice_months: prices.notice_months,
    exit_fee_cents: prices.exit_fee_cents,
    exit_fee_last_month: prices.exit_fee_last_month,
    discounts: all_discounts.filter(each => each.contract_id == stored.item.id).map(discount_from),
  }
}

fn discount_from(stored: discounts.Stored) -> Discount {
  Discount {
    id: stored.id,
    name: stored.name,
    reduction: if stored.cents_off is some(cents) {
      :cents(cents)
    } else {
      :percent(stored.percent_off else panic("the table has one amount for each discount"))
    },
    condition: Condition { sources: stored.sources, last_month: stored.last_month },
  }
}
