// Chooses which contracts to cancel, and when, so as to save the most in the coming year. Groups
// can't affect one another, so each is searched by itself.

import format { Flat }
import json { Json }
import time { YearMonth }
import ./bills { Bill, exit_fee, owed_for }
import ./calendar { Elapsed, months_in_year }
import ./comparison { Comparison, Year }
import ./groups { groups_of }
import ./holdings { Holdings, Offers }
import ./household { Cents, Contract, Household, Item, Named, Need }
import ./lifetimes { Outlook, PaidMonths }
import ./schedule { Combination, MonthCosts, every_combination, no_end }

// The most contracts that a group can leave to the plan. Each one more would double the work.
pub const max_linked = 10

// These have the ids of the contracts that mustn't be canceled, and of what's used but can go.
pub data Wishes { keep: Set<Int> = Set(), may_lose: Set<Int> = Set() }

fn Wishes.protects(self, id: Int, need: Need) -> Bool {
  match need {
    :unused => false
    :used => not @may_lose.has(id)
    :essential => true
  }
}

// `ends` is the first unbilled month, in which `exit_fee_cents` is due.
pub data Notice is Json {
  id: Int,
  name: Text,
  month: YearMonth,
  ends: YearMonth,
  exit_fee_cents: Cents,
}

pub data Plan is Json { comparison: Flat<Comparison>, notices: List<Notice> }

// `too_many_linked` has the contracts that aren't kept, from each group that has too many, in the
// household's order.
pub type Advice = planned(Plan) | too_many_linked(List<Named>)

pub fn advise(year: Year, wishes: Wishes) -> Advice {
  claim if result is :planned(plan) {
    every notice in plan.notices { not wishes.keep.has(notice.id) }
  }

  groups = groups_of(year.home)
  crowded = groups.map(group => choices_in(group, wishes)).filter(each => each.size > max_linked)
  if not crowded.is_empty() {
    ids = Set.of(crowded.flat_map(choices => choices.map(choice => choice.id)))
    items = year.home.items.filter(item => ids.has(item.id))
    return :too_many_linked(items.map(item => Named { id: item.id, name: item.name }))
  }

  months = year.months.map(offers => offers.month)
  var canceled = Map<Int, Elapsed>()
  for group in groups { add_cancellations(edit canceled, group, months, wishes) }
  :planned(Plan(year, canceled, wishes))
}

// The search only proposes. What's said of its notices comes from comparing them.
fn Plan.new(year: Year, canceled: Map<Int, Elapsed>, wishes: Wishes) -> Plan {
  claim year.compare(canceled) is :compared(comparison) and comparison == result.comparison.value
  claim are_notices(result.notices, canceled, year)

  // Whatever it takes away is replaced, unused, or something used that the family said it may lose.
  claim every month in result.comparison.value.months {
    every loss in month.lost {
      loss.is_replaced
        or loss.need is :unused
        or (loss.need is :used and wishes.may_lose.has(loss.id))
    }
  }

  :compared(comparison) = year.compare(canceled) else panic("the plan takes away an essential")
  for month in comparison.months {
    if month.lost.any(loss => not loss.is_replaced and wishes.protects(loss.id, loss.need)) {
      panic("the plan takes away something that's used")
    }
  }

  Plan { comparison: Flat(comparison), notices: notices_of(canceled, year) }
}

// A contract that the plan may cancel.
data Choice { id: Int, contract: Contract }

// They're in the household's order, since a tie between schedules goes by the earliest choice.
fn choices_in(group: Household, wishes: Wishes) -> List<Choice> {
  group.items.filter_map(item => {
    :contract(contract) = item.terms else return none
    if wishes.keep.has(item.id) { none } else { Choice { id: item.id, contract } }
  })
}

fn add_cancellations(
  edit canceled: Map<Int, Elapsed>,
  group: Household,
  months: [YearMonth],
  wishes: Wishes,
) {
  claim every id in wishes.keep { canceled.has(id) == (old canceled).has(id) }

  choices = choices_in(group, wishes)
  costs = List.filled_by(months.size, elapsed => {
    costs_in(group, months[elapsed], Elapsed(elapsed), choices, wishes)
  })

  best = schedule.cheapest(choices.size, costs) else panic("canceling nothing is always allowed")
  for at, end in best.ends {
    if end != no_end {
      canceled[choices[at].id] = end - choices[at].contract.notice_months
    }
  }
}

// What the search may choose from in one of the year's months.
fn costs_in(
  group: Household,
  month: YearMonth,
  elapsed: Elapsed,
  choices: [Choice],
  wishes: Wishes,
) -> MonthCosts {
  fees = choices.map(choice => {
    if elapsed < choice.contract.notice_months { return none }
    exit_fee(choice.contract, month)
  })

  var bills = allowed_bills(Offers(group, month), choices, wishes)

  // Whatever is canceled has ended by the last month, so that month decides what's lost later.
  if elapsed == months_in_year - 1 {
    drop_later_losses(edit bills, Outlook(group.items, month), choices)
  }

  MonthCosts { fees, bills }
}

// The group's bill in one month, for each set of choices that it can do without.
fn allowed_bills(offers: Offers, choices: [Choice], wishes: Wishes) -> Map<Combination, Int> {
  claim every combination: Combination {
    if combination.size == choices.size { is_priced(result, combination, offers, choices, wishes) }
  }

  items = offers.home.items
  before = offers.holdings(Set())
  needed =
    items.filter(item => wishes.protects(item.id, item.need) and before.standing(item) is not :gone)
  var bills = Map<Combination, Int>()
  all = every_combination(choices.size)
  for done, combination in all {
    invariant every other: Combination {
      if all[..done].has(other) {
        is_priced(bills, other, offers, choices, wishes)
      } else {
        not bills.has(other)
      }
    }

    after = offers.holdings(ids_of(choices, combination))
    prove needed.all(item => after.standing(item) is not :gone)
      == is_allowed(items, before, after, wishes)
    if needed.all(item => after.standing(item) is not :gone) {
      bills[combination] = Bill(items, after, Set()).total_cents
    }
  }

  bills
}

// Rules out each set of choices whose end would take away an essential, however long afterward.
fn drop_later_losses(edit bills: Map<Combination, Int>, outlook: Outlook, choices: [Choice]) {
  claim every combination: Combination {
    if combination.size == choices.size {
      bills.get(combination)
        == if outlook.loses_essential(ending_now(choices, combination)) {
          none
        } else {
          (old bills).get(combination)
        }
    }
  }

  before = outlook.lifetimes()
  bills.retain((combination, _) => not outlook.loses_any(before, ending_now(choices, combination)))
}

fn ending_now(choices: [Choice], combination: Combination) -> PaidMonths {
  require combination.size == choices.size
  claim every id: Int {
    result.get(id) == if ids_of(choices, combination).has(id) { some(0) } else { none }
  }

  Map.of(ids_of(choices, combination).keys(), id => (id, 0))
}

fn ids_of(choices: [Choice], combination: Combination) -> Set<Int> {
  require combination.size == choices.size
  claim every id: Int {
    result.has(id) == any at in 0..choices.size { combination[at] and choices[at].id == id }
  }

  var ids = Set<Int>()
  for at, choice in choices {
    if combination[at] { ids.add(choice.id) }
  }

  ids
}

fn notices_of(canceled: Map<Int, Elapsed>, year: Year) -> List<Notice> {
  claim are_notices(result, canceled, year)

  var notices = year.home.items.filter_map(item => {
    given = try canceled.get(item.id)
    :contract(contract) = item.terms else return none
    ends = year.months[given + contract.notice_months].month
    Notice {
      id: item.id,
      name: item.name,
      month: year.months[given].month,
      ends,
      exit_fee_cents: exit_fee(contract, ends),
    }
  })

  // The sort is stable, so the notices of one month stay in the household's order.
  notices.sort_by(notice => notice.month)
  notices
}

// With these choices ended, `bills` has the month's real bill if that's allowed, and otherwise
// none.
spec fn is_priced(
  bills: Map<Combination, Int>,
  combination: Combination,
  offers: Offers,
  choices: [Choice],
  wishes: Wishes,
) -> Bool {
  after = offers.holdings(ids_of(choices, combination))
  if is_allowed(offers.home.items, offers.holdings(Set()), after, wishes) {
    bills.get(combination) == offers.home.items.sum(item => owed_for(item, after, Set()))
  } else {
    not bills.has(combination)
  }
}

// Nothing that's essential is taken away, nor anything that's used unless the family said it may
// be.
spec fn is_allowed(items: [Item], before: Holdings, after: Holdings, wishes: Wishes) -> Bool {
  every item in items {
    if before.standing(item) is not :gone and after.standing(item) is :gone {
      item.need is :unused or (item.need is :used and wishes.may_lose.has(item.id))
    }
  }
}

// There's a notice for each contract that's canceled, and for nothing else.
spec fn are_notices(notices: [Notice], canceled: Map<Int, Elapsed>, year: Year) -> Bool {
  every notice: Notice {
    notices.has(notice) == any item in year.home.items { notice.describes(item, canceled, year) }
  }
}

spec fn Notice.describes(self, item: Item, canceled: Map<Int, Elapsed>, year: Year) -> Bool {
  @id == item.id
    and @name == item.name
    and item.terms is :contract(contract)
    and canceled.get(item.id) is some(given)
    and given + contract.notice_months < months_in_year
    and @month == year.months[given].month
    and @ends == year.months[given + contract.notice_months].month
    and @exit_fee_cents
      == if contract.exit_fee_last_month is some(last) and last < @ends {
        0
      } else {
        contract.exit_fee_cents
      }
}
