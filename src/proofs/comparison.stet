// The terms of a comparison's claims, and why its refusal agrees with its twelve months.
part of comparison

spec fn Year.are_unpriced(self, unpriced: [Named], paid_months: PaidMonths) -> Bool {
  is_all_unpriced(unpriced, @home.items, @home.items, @months[0].month, paid_months)
}

// Each month has its two bills, and names what the cancellation takes away, and nothing else.
spec fn Year.are_compared(self, months: [ComparedMonth], paid_months: PaidMonths) -> Bool {
  months.size == @months.size and every elapsed, offers in @months {
    (before, after) = (@kept[elapsed], holdings_after(offers, paid_months, elapsed))
    months[elapsed].has_bills_of(@home.items, before, after, leaving(paid_months, elapsed))
      and months[elapsed].has_losses_of(@home.items, before, after)
  }
}

// The family still has each essential that it would have in this month if it canceled nothing.
spec fn keeps_essentials(items: [Item], before: Holdings, after: Holdings) -> Bool {
  every item in items {
    if item.need is :essential and before.standing(item) is not :gone {
      after.standing(item) is not :gone
    }
  }
}

// It has exactly the essentials that are gone in some month, each with the first such month.
spec fn is_all_running_out(running_out: [RunningOut], items: [Item], kept: [Holdings]) -> Bool {
  opaque
  every entry: RunningOut {
    running_out.has(entry) == any item in items { entry.describes(item, kept) }
  }
}

spec fn RunningOut.describes(self, item: Item, kept: [Holdings]) -> Bool {
  @id == item.id and @name == item.name and item.need is :essential and any first in 0..kept.size {
    @month == kept[first].month
      and kept[first].standing(item) is :gone
      and every earlier in 0..first { kept[earlier].standing(item) is not :gone }
  }
}

// It has exactly those losses that someone uses, and that aren't replaced.
spec fn is_all_given_up(given_up: [Named], months: [ComparedMonth]) -> Bool {
  every named: Named {
    given_up.has(named) == any month in months { gives_up(month.lost, named) }
  }
}

spec fn gives_up(lost: [Loss], named: Named) -> Bool {
  any loss in lost {
    loss.id == named.id
      and loss.name == named.name
      and loss.need is not :unused
      and not loss.is_replaced
  }
}

spec fn ComparedMonth.has_losses_of(
  self,
  items: [Item],
  before: Holdings,
  after: Holdings,
) -> Bool {
  opaque
  (every loss: Loss {
    @lost.has(loss) == any item in items { loss.describes(item, before, after) }
  })
    and every named: Named {
      @lost_discounts.has(named) == any item in items { loses_discount(named, item, before, after) }
    }
}

spec fn Loss.describes(self, item: Item, before: Holdings, after: Holdings) -> Bool {
  @id == item.id
    and @name == item.name
    and @need == item.need
    and before.standing(item) is :paid | :free
    and if @is_replaced {
      after.standing(item) is :replaced(_)
    } else {
      after.standing(item) is :gone
    }
}

spec fn loses_discount(named: Named, item: Item, before: Holdings, after: Holdings) -> Bool {
  item.terms is :contract(contract)
    and after.standing(item) is :paid
    and any discount in contract.discounts {
      named.id == discount.id
        and named.name == discount.name
        and is_earned(item.id, discount, before)
        and not is_earned(item.id, discount, after)
    }
}

spec fn ComparedMonth.has_bills_of(
  self,
  items: [Item],
  before: Holdings,
  after: Holdings,
  ending: Set<Int>,
) -> Bool {
  opaque
  @month == before.month
    and @if_kept == Bill(items, before, Set())
    and @if_canceled == Bill(items, after, ending)
}

// The refusal goes by lifetimes, and a month's bill by its holdings. If the first find no essential
// lost, nor do the second.
proof fn month_agrees(year: Year, paid_months: PaidMonths, elapsed: Elapsed, after: Holdings) {
  spec items = year.home.items

  require year.are_unpriced([], paid_months)
  require after.month == year.months[elapsed].month and after.are_exact(items)
  require every item in items {
    if item.terms is :contract(_) {
      (after.standing(item) is :paid)
        == not (paid_months.get(item.id) is some(end) and end <= elapsed)
    }
  }

  claim keeps_essentials(items, year.kept[elapsed], after)

  holdings_agree(year.kept[elapsed], items, year.outlook.start, Map(), elapsed)
  holdings_agree(after, items, year.outlook.start, paid_months, elapsed)

  // An essential is gone just when it has no price and isn't held.
  prove every item in items {
    if item.need is :essential
        and item.replacement is none
        and year.kept[elapsed].held.has(item.id) {
      after.held.has(item.id)
    }
  } by {
    spec unpriced: [Named] = []
    prove not unpriced.has(Named { id: item.id, name: item.name })
  }
}
