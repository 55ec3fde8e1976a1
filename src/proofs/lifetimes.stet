// Why the lifetimes that are found are exact, and why they agree with each month's holdings.
part of lifetimes

spec fn links(perks_of: Map<Int, List<Span>>, source: Int, perk: Span) -> Bool {
  perks_of.get(source) is some(perks) and perks.has(perk)
}

spec fn are_perks_of(perks_of: Map<Int, List<Span>>, items: [Item], start: YearMonth) -> Bool {
  every source: Int, perk: Span {
    links(perks_of, source, perk) == any item in items {
      item.id == perk.id
        and item.terms is :perk(condition)
        and condition.sources.has(source)
        and perk.months == months_on_offer(condition, start)
    }
  }
}

// The family has the item for at least this many months.
spec fn Outlook.lasts(self, id: Int, months: Int, paid_months: PaidMonths) -> Bool {
  every elapsed in 0..months { is_had(id, @items, @start, paid_months, elapsed) }
}

spec fn is_waiting(id: Int, found: Lifetimes, waiting: [Span]) -> Bool {
  waiting.has(Span { id, months: found.of(id) })
}

// Each of the source's perks is known to last as long as the source gives it.
spec fn Outlook.is_followed(self, source: Int, found: Lifetimes) -> Bool {
  every perk: Span {
    if links(@perks_of, source, perk) { min(perk.months, found.of(source)) <= found.of(perk.id) }
  }
}

spec fn Lifetimes.covers(
  self,
  items: [Item],
  start: YearMonth,
  paid_months: PaidMonths,
  elapsed: Int,
) -> Bool {
  every id: Int {
    if is_had(id, items, start, paid_months, elapsed) { elapsed < @of(id) }
  }
}

// Once every source is followed, what's left in any month lacks nothing. So that's all there is.
proof fn none_lasts_longer(
  outlook: Outlook,
  found: Lifetimes,
  paid_months: PaidMonths,
  elapsed: Int,
) {
  require 0 <= elapsed < for_good
  require every id: Int { outlook.is_followed(id, found) }
  require every item in outlook.items { months_paid_for(item, paid_months) <= found.of(item.id) }
  claim found.covers(outlook.items, outlook.start, paid_months, elapsed)

  held = found.months.keys().filter(id => elapsed < found.of(id))
  prove every item in outlook.items {
    every source: Int {
      if held.has(source) and still_comes_with(item, source, outlook.start, elapsed) {
        held.has(item.id)
      }
    }
  } by {
    if item.terms is :perk(condition) and condition.sources.has(source) {
      spec span = Span { id: item.id, months: months_on_offer(condition, outlook.start) }
      prove links(outlook.perks_of, source, span)
    }
  }

  prove lacks_nothing(held, outlook.items, outlook.start, paid_months, elapsed)
}

// A month's holdings have just what the family has then, if the same contracts have ended.
pub proof fn holdings_agree(
  holdings: Holdings,
  items: [Item],
  start: YearMonth,
  paid_months: PaidMonths,
  elapsed: Int,
) {
  require start.months_until(holdings.month) == elapsed and holdings.are_exact(items)
  require every item in items {
    if item.terms is :contract(_) {
      (holdings.standing(item) is :paid)
        == not (paid_months.get(item.id) is some(end) and end <= elapsed)
    }
  }

  claim every id: Int {
    holdings.held.has(id) == is_had(id, items, start, paid_months, elapsed)
  }
}
