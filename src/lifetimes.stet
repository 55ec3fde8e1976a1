// Works out how long the family keeps each of its items, however far ahead that is. Perks only run
// out and contracts only end, so what's gone never comes back, and one number for each item says
// all the months in which the family has it.

import time { YearMonth }
import ./comparison { Named }
import ./holdings { can_be_rebought }
import ./household { Condition, Item }

// Months are counted from a start, and not named, since a loss can come after the calendar's end.
pub const for_good = Int.max_value()

// For each canceled contract's id, how many more months it's paid for.
pub type Endings = Map<Int, Int>

// An item, and a number of months.
data Span { id: Int, months: Int }

fn Span.outlasts(self, other: Span) -> Bool { @months > other.months }

pub type Lifetimes { months: Map<Int, Int> }

// For how many months the item qualifies the family for perks.
pub fn Lifetimes.of(self, id: Int) -> Int { @months.get(id) else 0 }

// The part of the future that's the same whatever is canceled. `perks_of` has each source's perks,
// and how long those are on offer.
pub type Outlook {
  pub readonly items: [Item],
  pub readonly start: YearMonth,
  perks_of: Map<Int, List<Span>>,
}

pub fn Outlook.new(items: [Item], start: YearMonth) -> Outlook {
  var perks_of = Map<Int, List<Span>>()
  for item in items {
    :perk(condition) = item.terms else continue
    offer = Span { id: item.id, months: months_on_offer(condition, start) }
    for source in condition.sources { perks_of.get_or_insert(source, []).push(offer) }
  }

  Outlook { items, start, perks_of }
}

fn months_on_offer(condition: Condition, start: YearMonth) -> Int {
  start.months_until(condition.last_month else return for_good) + 1
}

// A perk lasts as long as its longest-lived source, while it's on offer. Taking the longest first
// follows each item once, however many dates there are.
pub fn Outlook.lifetimes(self, endings: Endings = Map()) -> Lifetimes {
  var found = Lifetimes { months: Map() }, waiting = Heap<Span>()
  for item in @items {
    found.lengthen(Span { id: item.id, months: months_paid_for(item, endings) }, edit waiting)
  }

  while waiting.pop(Span.outlasts) is some(source) {
    if source.months < found.of(source.id) { continue }
    perks = @perks_of.get(source.id) else continue
    for perk in perks {
      found.lengthen(Span { id: perk.id, months: min(perk.months, source.months) }, edit waiting)
    }
  }

  found
}

fn months_paid_for(item: Item, endings: Endings) -> Int {
  if can_be_rebought(item) { return for_good }
  if item.terms is :contract(_) { endings.get(item.id) else for_good } else { 0 }
}

fn Lifetimes.lengthen(edit self, span: Span, edit waiting: Heap<Span>) {
  if span.months <= @of(span.id) { return }
  @months[span.id] = span.months
  waiting.push(span, Span.outlasts)
}

// The essentials with no priced replacement that end sooner `after` a cancellation than `before`.
pub fn essentials_lost(items: [Item], before: Lifetimes, after: Lifetimes) -> List<Named> {
  items
    .filter(item => item.need is :essential and item.replacement is none)
    .filter(item => after.of(item.id) < before.of(item.id))
    .map(item => Named { id: item.id, name: item.name })
}

// `held` has what the family pays for in this month, and all that comes with that.
pub spec fn lacks_nothing(
  held: Set<Int>,
  items: [Item],
  start: YearMonth,
  endings: Endings,
  elapsed: Int,
) -> Bool {
  every item in items {
    (if is_paid_for(item, endings, elapsed) { held.has(item.id) }) and every source: Int {
      if held.has(source) and still_comes_with(item, source, start, elapsed) { held.has(item.id) }
    }
  }
}

// It's a contract that hasn't ended, or has a replacement that keeps its perks.
spec fn is_paid_for(item: Item, endings: Endings, elapsed: Int) -> Bool {
  can_be_rebought(item)
    or (item.terms is :contract(_) and not (endings.get(item.id) is some(end) and end <= elapsed))
}

spec fn still_comes_with(item: Item, source: Int, start: YearMonth, elapsed: Int) -> Bool {
  item.terms is :perk(condition)
    and condition.sources.has(source)
    and not (condition.last_month is some(last) and start.months_until(last) < elapsed)
}

// Whether the family has the item once this many months have passed.
pub spec fn is_had(
  id: Int,
  items: [Item],
  start: YearMonth,
  endings: Endings,
  elapsed: Int,
) -> Bool {
  every held: Set<Int> {
    if lacks_nothing(held, items, start, endings, elapsed) { held.has(id) }
  }
}

// In some month, however late, the family has it if nothing is canceled, and doesn't have it with
// these endings and only the items that are `left`.
pub spec fn is_taken_away(
  id: Int,
  items: [Item],
  left: [Item],
  start: YearMonth,
  endings: Endings,
) -> Bool {
  any elapsed in 0..for_good {
    is_had(id, items, start, Map(), elapsed) and not is_had(id, left, start, endings, elapsed)
  }
}

// It has exactly the essentials with no priced replacement that are taken away.
pub spec fn is_all_unpriced(
  unpriced: [Named],
  items: [Item],
  left: [Item],
  start: YearMonth,
  endings: Endings,
) -> Bool {
  every named: Named {
    unpriced.has(named) == any item in items {
      named == Named { id: item.id, name: item.name }
        and item.need is :essential
        and item.replacement is none
        and is_taken_away(item.id, items, left, start, endings)
    }
  }
}
