// Compares the coming year with and without some contracts, month by month.

part proofs/comparison

import json { Json }
import time { YearMonth }
import ./bills { Bill, is_earned }
import ./calendar { Elapsed, months_in_year }
import ./holdings { Holdings, Offers }
import ./household { Household, Item, Named, Need }
import ./lifetimes {
  Lifetimes, Outlook, PaidMonths, essentials_lost, holdings_agree, is_all_unpriced,
}

// An item that the family has in this month if it cancels nothing, and otherwise doesn't.
pub data Loss is Json { id: Int, name: Text, need: Need, is_replaced: Bool }

// An essential item with no priced replacement, which is missing even if nothing is canceled.
// `month` is the first of the year's months without it.
pub data RunningOut is Json { id: Int, name: Text, month: YearMonth }

pub type ComparedMonth {
  pub readonly month: YearMonth,
  pub readonly saving_cents: Int,
  pub readonly if_kept: Bill,
  pub readonly if_canceled: Bill,
  pub readonly lost: List<Loss>,
  pub readonly lost_discounts: List<Named>,
}
  claim @saving_cents == @if_kept.total_cents - @if_canceled.total_cents

pub ComparedMonth is Json

pub type Comparison {
  pub readonly saving_cents: Int,
  pub readonly if_kept_cents: Int,
  pub readonly if_canceled_cents: Int,
  pub readonly given_up: List<Named>,  // What someone uses, and is lost with no replacement.
  pub readonly running_out: List<RunningOut>,
  pub readonly months: List<ComparedMonth>,
}
  claim @months.size == 12  // This is spelled out, so that a slip in the constant isn't proved.
  claim @if_kept_cents == @months.sum(month => month.if_kept.total_cents)
  claim @if_canceled_cents == @months.sum(month => month.if_canceled.total_cents)
  claim @saving_cents == @if_kept_cents - @if_canceled_cents
  claim @saving_cents == @months.sum(month => month.saving_cents)

pub Comparison is Json

// `unpriced` has the essential items that the cancellation takes away, and that have no price.
pub type Outcome = compared(Comparison) | unpriced(List<Named>)

pub type Year {
  pub readonly home: read Household,
  pub readonly months: List<Offers>,
  kept: List<Holdings>,  // What the family has in each month if it cancels nothing.
  pub readonly running_out: List<RunningOut>,
  outlook: Outlook,
  lifetimes: Lifetimes,  // How long it has each item if it cancels nothing.
}
  claim @months.size == months_in_year and @kept.size == months_in_year
  claim every offers in @months { identical(offers.home, @home) }
  claim every elapsed, offers in @months { identical(@kept[elapsed], offers.holdings(Set())) }
  claim is_all_running_out(@running_out, @home.items, @kept)
  claim every elapsed, offers in @months { @outlook.start.months_until(offers.month) == elapsed }
  claim every elapsed, holdings in @kept {
    holdings.month == @months[elapsed].month
      and holdings.ended_ids.is_empty()
      and holdings.are_exact(@home.items)
  }
  claim identical(@outlook.items, @home.items)
  claim @lifetimes.are_of(@home.items, @outlook.start, Map())

// Returns none if the year would run past the end of the calendar.
pub fn Year.new(home: Household, start: YearMonth) -> Year? {
  claim if result is some(year) {
    identical(year.home, home)
      and every elapsed, offers in year.months { start.plus_months(elapsed) == offers.month }
  }

  var months = List<Offers>()
  for elapsed in 0..months_in_year { months.push(Offers(home, try start.plus_months(elapsed))) }
  kept = months.map(offers => offers.holdings(Set()))
  running_out = running_out_in(home.items, kept)
  outlook = Outlook(home.items, start)
  Year { home, months, kept, running_out, lifetimes: outlook.lifetimes(), outlook }
}

// Only perks can run out, and the household's order has those oldest first.
fn running_out_in(items: [Item], kept: [Holdings]) -> List<RunningOut> {
  claim is_all_running_out(result, items, kept)

  items.filter_map(item => {
    if item.need is not :essential { return none }
    first = try kept.first_where(holdings => holdings.standing(item) is :gone)
    RunningOut { id: item.id, name: item.name, month: first.month }
  })
}

// `canceled` has some contracts' ids, each with the month at whose start it's given notice.
pub fn Year.compare(self, canceled: Map<Int, Elapsed>) -> Outcome {
  // A saving is stated if, and only if, the cancellation takes away no unpriced essential in any
  // month, however late. A refusal names those that it would take away, and nothing else.
  claim match result {
    :compared(_) => @are_unpriced([], paid_months_of(@home, canceled))
    :unpriced(unpriced) =>
      @are_unpriced(unpriced, paid_months_of(@home, canceled)) and not unpriced.is_empty()
  }

  // So the bills that are stated never leave out an essential that the family would otherwise have.
  claim if result is :compared(_) {
    every elapsed, offers in @months {
      after = holdings_after(offers, paid_months_of(@home, canceled), elapsed)
      keeps_essentials(@home.items, @kept[elapsed], after)
    }
  }

  claim if result is :compared(comparison) {
    @are_compared(comparison.months, paid_months_of(@home, canceled))
      and is_all_given_up(comparison.given_up, comparison.months)
      and comparison.running_out == @running_out
  }

  paid_months = paid_months_of(@home, canceled)
  unpriced = @unpriced(paid_months)
  if not unpriced.is_empty() { return :unpriced(unpriced) }

  :compared(Comparison(@compared_months(paid_months), @running_out))
}

// The essentials with no priced replacement that would be taken away, with the soonest loss first.
// The sort is stable, so those that go in one month stay in the household's order.
fn Year.unpriced(self, paid_months: PaidMonths) -> List<Named> {
  claim @are_unpriced(result, paid_months)

  shortened = @outlook.lifetimes(paid_months)
  essentials_lost(@home.items, @lifetimes, shortened).sorted_by(lost => shortened.of(lost.id))
}

fn Year.compared_months(self, paid_months: PaidMonths) -> List<ComparedMonth> {
  proved require @are_unpriced([], paid_months)
  claim @are_compared(result, paid_months)
  claim every elapsed, offers in @months {
    keeps_essentials(@home.items, @kept[elapsed], holdings_after(offers, paid_months, elapsed))
  }

  List.filled_by(months_in_year, elapsed => {
    after = holdings_after(@months[elapsed], paid_months, elapsed)
    proof month_agrees(self, paid_months, elapsed, after)
    ComparedMonth(@home.items, @kept[elapsed], after, leaving(paid_months, elapsed))
  })
}

// Only what's canceled stops being paid for, and only once its notice is over.
fn paid_months_of(home: Household, canceled: Map<Int, Elapsed>) -> PaidMonths {
  claim every item in home.items {
    if item.terms is :contract(contract) {
      match canceled.get(item.id) {
        some(given) => result.get(item.id) is some(end) and end == given + contract.notice_months
        none => not result.has(item.id)
      }
    }
  }

  claim every id, _ in result {
    any item in home.items { item.id == id and item.terms is :contract(_) }
  }

  var paid_months = PaidMonths()
  for item in home.items {
    if canceled.get(item.id) is some(given) and item.terms is :contract(contract) {
      paid_months[item.id] = given + contract.notice_months
    }
  }

  paid_months
}

fn holdings_after(offers: Offers, paid_months: PaidMonths, elapsed: Int) -> Holdings {
  claim result.month == offers.month and result.are_exact(offers.home.items)
  claim every item in offers.home.items {
    if item.terms is :contract(_) {
      (result.standing(item) is :paid)
        == not (paid_months.get(item.id) is some(end) and end <= elapsed)
    }
  }

  offers.holdings(Set.of(paid_months.filter((_, end) => end <= elapsed).keys()))
}

// The contracts whose first unbilled month this is.
fn leaving(paid_months: PaidMonths, elapsed: Int) -> Set<Int> {
  claim every id: Int {
    result.has(id) == (paid_months.get(id) is some(end) and end == elapsed)
  }

  Set.of(paid_months.filter((_, end) => end == elapsed).keys())
}

fn ComparedMonth.new(
  items: [Item],
  before: Holdings,
  after: Holdings,
  ending: Set<Int>,
) -> ComparedMonth {
  claim result.has_bills_of(items, before, after, ending)
  claim result.has_losses_of(items, before, after)

  if_kept = Bill(items, before, Set())
  if_canceled = Bill(items, after, ending)
  ComparedMonth {
    month: before.month,
    saving_cents: if_kept.total_cents - if_canceled.total_cents,
    if_kept,
    if_canceled,
    lost: items.filter_map(item => loss_of(item, before, after)),
    lost_discounts: items.flat_map(item => discounts_lost_on(item, before, after)),
  }
}

fn loss_of(item: Item, before: Holdings, after: Holdings) -> Loss? {
  if before.standing(item) is :replaced(_) | :gone { return none }
  is_replaced = match after.standing(item) {
    :paid | :free => return none
    :replaced(_) => true
    :gone => false
  }

  Loss { id: item.id, name: item.name, need: item.need, is_replaced }
}

// The discounts on a contract that has ended aren't counted, since they leave no bill higher.
fn discounts_lost_on(item: Item, before: Holdings, after: Holdings) -> List<Named> {
  claim every named: Named {
    result.has(named) == loses_discount(named, item, before, after)
  }

  :contract(contract) = item.terms else return []
  if after.standing(item) is not :paid { return [] }
  contract.discounts.filter_map(discount => {
    if after.gets(item.id, discount) or not before.gets(item.id, discount) { return none }
    Named { id: discount.id, name: discount.name }
  })
}

fn Comparison.new(
  take months: List<ComparedMonth>,
  take running_out: List<RunningOut>,
) -> Comparison {
  require months.size == months_in_year

  if_kept_cents = months.sum(month => month.if_kept.total_cents)
  if_canceled_cents = months.sum(month => month.if_canceled.total_cents)
  Comparison {
    saving_cents: if_kept_cents - if_canceled_cents,
    if_kept_cents,
    if_canceled_cents,
    given_up: given_up_in(months),
    running_out,
    months,
  }
}

fn given_up_in(months: [ComparedMonth]) -> List<Named> {
  claim is_all_given_up(result, months)

  var given_up = Set<Named>()
  for done, month in months {
    invariant every named: Named {
      given_up.has(named) == any earlier in months[..done] { gives_up(earlier.lost, named) }
    }

    for at, loss in month.lost {
      invariant every named: Named {
        given_up.has(named)
          == (gives_up(month.lost[..at], named)
            or any earlier in months[..done] { gives_up(earlier.lost, named) })
      }

      if loss.need is not :unused and not loss.is_replaced {
        given_up.add(Named { id: loss.id, name: loss.name })
      }
    }
  }

  given_up.into_list()
}
