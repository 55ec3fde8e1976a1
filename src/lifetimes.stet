// Works out how long the family keeps each of its items, however far ahead that is. Perks only run
// out and contracts only end, so what's gone never comes back, and one number for each item says
// all the months in which the family has it.

part proofs/lifetimes

import time { YearMonth }
import ./chains { comes_with }
import ./holdings { Holdings, can_be_rebought, is_enough }
import ./household { Condition, Item, Named }

// Months are counted from a start, and not named, since a loss can come after the calendar's end.
pub const for_good = Int.max_value()

// For each canceled contract's id, how many more months it's paid for. That's also its first
// unbilled month, counted from the same start.
pub type PaidMonths = Map<Int, Int>

// An item, and a number of months.
data Span { id: Int, months: Int }

fn Span.outlasts(self, other: Span) -> Bool { @months > other.months }

pub type Lifetimes { months: Map<Int, Int> }
  claim every _, months in @months { months > 0 }

// For how many months the item qualifies the family for perks.
pub fn Lifetimes.of(self, id: Int) -> Int { @months.get(id) else 0 }

// The part of the future that's the same whatever is canceled. `perks_of` has each source's perks,
// and how long those are on offer.
pub type Outlook {
  pub readonly items: [Item],
  pub readonly start: YearMonth,
  perks_of: Map<Int, List<Span>>,
}
  claim are_perks_of(@perks_of, @items, @start)

pub fn Outlook.new(items: [Item], start: YearMonth) -> Outlook {
  claim identical(result.items, items) and result.start == start

  var perks_of = Map<Int, List<Span>>()
  for item in items {
    :perk(condition) = item.terms else continue
    span = Span { id: item.id, months: months_on_offer(condition, start) }
    add_perk(edit perks_of, span, condition.sources)
  }

  Outlook { items, start, perks_of }
}

fn add_perk(edit perks_of: Map<Int, List<Span>>, span: Span, sources: [Int]) {
  claim every source: Int, perk: Span {
    links(perks_of, source, perk)
      == (links(old perks_of, source, perk) or (perk == span and sources.has(source)))
  }

  for at, each in sources {
    invariant every source: Int, perk: Span {
      links(perks_of, source, perk)
        == (links(old perks_of, source, perk) or (perk == span and sources[..at].has(source)))
    }

    perks_of.get_or_insert(each, []).push(span)
  }
}

fn months_on_offer(condition: Condition, start: YearMonth) -> Int {
  start.months_until(condition.last_month else return for_good) + 1
}

// A perk lasts as long as its longest-lived source, while it's on offer. Taking the longest first
// follows each item once, however many dates there are.
pub fn Outlook.lifetimes(self, paid_months: PaidMonths = Map()) -> Lifetimes {
  claim result.are_of(@items, @start, paid_months)

  var found = Lifetimes { months: Map() }, waiting = Heap<Span>()
  for at, item in @items {
    invariant every id: Int { @lasts(id, found.of(id), paid_months) }
    invariant every span in waiting.items() { span.months <= found.of(span.id) }
    invariant every id: Int { found.of(id) == 0 or is_waiting(id, found, waiting.items()) }
    invariant every done in @items[..at] { months_paid_for(done, paid_months) <= found.of(done.id) }

    found.lengthen(Span { id: item.id, months: months_paid_for(item, paid_months) }, edit waiting)
  }

  while waiting.pop(Span.outlasts) is some(source) {
    invariant every id: Int { @lasts(id, found.of(id), paid_months) }
    invariant every span in waiting.items() { span.months <= found.of(span.id) }
    invariant every id: Int {
      @is_followed(id, found) or is_waiting(id, found, waiting.items())
    }

    invariant every item in @items { months_paid_for(item, paid_months) <= found.of(item.id) }

    if source.months < found.of(source.id) { continue }
    perks = @perks_of.get(source.id) else continue
    for at, perk in perks {
      invariant every id: Int { @lasts(id, found.of(id), paid_months) }
      invariant every span in waiting.items() { span.months <= found.of(span.id) }
      invariant every id: Int {
        @is_followed(id, found)
          or is_waiting(id, found, waiting.items())
          or (id == source.id and found.of(id) == source.months)
      }

      invariant every item in @items { months_paid_for(item, paid_months) <= found.of(item.id) }
      invariant source.months <= found.of(source.id)
      invariant every done in perks[..at] { min(done.months, source.months) <= found.of(done.id) }

      found.lengthen(Span { id: perk.id, months: min(perk.months, source.months) }, edit waiting)
    }
  }

  prove every elapsed in 0..for_good { found.covers(@items, @start, paid_months, elapsed) } by {
    none_lasts_longer(self, found, paid_months, elapsed)
  }

  found
}

fn months_paid_for(item: Item, paid_months: PaidMonths) -> Int {
  if can_be_rebought(item) { return for_good }
  if item.terms is :contract(_) { paid_months.get(item.id) else for_good } else { 0 }
}

fn Lifetimes.lengthen(edit self, span: Span, edit waiting: Heap<Span>) {
  claim every id: Int {
    @of(id) == if id == span.id { max((old self).of(id), span.months) } else { (old self).of(id) }
  }

  claim every other: Span {
    waiting.items().has(other)
      == ((old waiting).items().has(other)
        or (other == span and (old self).of(span.id) < span.months))
  }

  if span.months <= @of(span.id) { return }
  @months[span.id] = span.months
  waiting.push(span, Span.outlasts)
}

// The essentials with no priced replacement that end sooner `after` a cancellation than `before`.
// They're in the order of `items`.
pub fn essentials_lost(items: [Item], before: Lifetimes, after: Lifetimes) -> List<Named> {
  claim every left: List<Item>, start: YearMonth, paid_months: PaidMonths {
    if before.are_of(items, start, Map()) and after.are_of(left, start, paid_months) {
      is_all_unpriced(result, items, left, start, paid_months)
    }
  } by {
    prove every id: Int {
      (after.of(id) < before.of(id)) == is_taken_away(id, items, left, start, paid_months)
    } by {
      if after.of(id) < before.of(id) { prove is_had(id, items, start, Map(), after.of(id)) }
    }
  }

  items
    .filter(item => item.need is :essential and item.replacement is none)
    .filter(item => after.of(item.id) < before.of(item.id))
    .map(item => Named { id: item.id, name: item.name })
}

// Whether these cancellations take one of those away. `before` has the lifetimes with nothing
// canceled.
pub fn Outlook.loses_any(self, before: Lifetimes, paid_months: PaidMonths) -> Bool {
  claim if before.are_of(@items, @start, Map()) { result == @loses_essential(paid_months) }

  lost = essentials_lost(@items, before, @lifetimes(paid_months))
  prove if before.are_of(@items, @start, Map()) {
    is_all_unpriced(lost, @items, @items, @start, paid_months)
  }

  prove if lost.size > 0 { lost.has(lost[0]) }

  not lost.is_empty()
}

// Each lifetime is exactly the months in which the family has the item.
pub spec fn Lifetimes.are_of(
  self,
  items: [Item],
  start: YearMonth,
  paid_months: PaidMonths,
) -> Bool {
  every elapsed in 0..for_good {
    every id: Int {
      (elapsed < @of(id)) == is_had(id, items, start, paid_months, elapsed)
    }
  }
}

// `held` has what the family pays for in this month, and all that comes with that.
pub spec fn lacks_nothing(
  held: [Int],
  items: [Item],
  start: YearMonth,
  paid_months: PaidMonths,
  elapsed: Int,
) -> Bool {
  every item in items {
    (if is_paid_for(item, paid_months, elapsed) { held.has(item.id) }) and every source: Int {
      if held.has(source) and still_comes_with(item, source, start, elapsed) { held.has(item.id) }
    }
  }
}

// It's a contract that hasn't ended, or has a replacement that keeps its perks.
spec fn is_paid_for(item: Item, paid_months: PaidMonths, elapsed: Int) -> Bool {
  can_be_rebought(item)
    or (item.terms is :contract(_)
      and not (paid_months.get(item.id) is some(end) and end <= elapsed))
}

spec fn still_comes_with(item: Item, source: Int, start: YearMonth, elapsed: Int) -> Bool {
  item.terms is :perk(condition)
    and condition.sources.has(source)
    and not (condition.last_month is some(last) and start.months_until(last) < elapsed)
}

// Whether the family has the item once this many months have passed.
pub spec fn is_had(
  id: Int,
  items: [Item],
  start: YearMonth,
  paid_months: PaidMonths,
  elapsed: Int,
) -> Bool {
  opaque
  every held: List<Int> {
    if lacks_nothing(held, items, start, paid_months, elapsed) { held.has(id) }
  }
}

// In some month, however late, the family has it if nothing is canceled, and doesn't have it with
// these cancellations and only the items that are `left`.
pub spec fn is_taken_away(
  id: Int,
  items: [Item],
  left: [Item],
  start: YearMonth,
  paid_months: PaidMonths,
) -> Bool {
  opaque
  any elapsed in 0..for_good {
    is_had(id, items, start, Map(), elapsed) and not is_had(id, left, start, paid_months, elapsed)
  }
}

// It has exactly the essentials with no priced replacement that are taken away.
pub spec fn is_all_unpriced(
  unpriced: [Named],
  items: [Item],
  left: [Item],
  start: YearMonth,
  paid_months: PaidMonths,
) -> Bool {
  every named: Named {
    unpriced.has(named) == any item in items {
      named == Named { id: item.id, name: item.name }
        and item.need is :essential
        and item.replacement is none
        and is_taken_away(item.id, items, left, start, paid_months)
    }
  }
}

pub spec fn Outlook.loses_essential(self, paid_months: PaidMonths) -> Bool {
  any item in @items {
    item.need is :essential
      and item.replacement is none
      and is_taken_away(item.id, @items, @items, @start, paid_months)
  }
}
