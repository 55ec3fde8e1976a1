// Chooses which contracts to cancel, and when, so as to save the most in the coming year. Groups
// can't affect one another, so each is searched by itself.

import format { Flat }
import json { Json }
import time { YearMonth }
import ./bills { Bill, exit_fee }
import ./comparison { Comparison, Elapsed, Named, Year }
import ./groups { groups_of }
import ./holdings { Offers }
import ./household { Cents, Contract, Household, Item }
import ./schedule { Ended, Prices, every_ended, no_end }

// The most contracts that a group can leave to the plan. Each one more would double the work.
pub const max_linked = 10

// These have the ids of the contracts that mustn't be canceled, and of what's used but can go.
pub data Wishes { keep: Set<Int> = Set(), may_lose: Set<Int> = Set() }

// `ends` is the first unbilled month, in which `exit_fee_cents` is due.
pub data Notice is Json {
  id: Int,
  name: Text,
  month: YearMonth,
  ends: YearMonth,
  exit_fee_cents: Cents,
}

pub data Plan is Json { comparison: Flat<Comparison>, notices: List<Notice> }

// `too_many_linked` has the contracts that aren't kept, from each group that has too many.
pub type Advice = planned(Plan) | too_many_linked(List<Named>)

pub fn advise(year: Year, wishes: Wishes) -> Advice {
  groups = groups_of(year.home)
  crowded = groups.map(group => choices_in(group, wishes)).filter(each => each.size > max_linked)
  if not crowded.is_empty() {
    ids = Set.of(crowded.flat_map(choices => choices.map(choice => choice.id)))
    items = year.home.items.filter(item => ids.has(item.id))
    return :too_many_linked(items.map(item => Named { id: item.id, name: item.name }))
  }

  months = year.months.map(offers => offers.month)
  var canceled = Map<Int, Elapsed>()
  for group in groups { add_cancellations(edit canceled, group, months, wishes) }

  // The search only proposes. What's said of its notices comes from comparing them.
  :compared(comparison) = year.compare(canceled) else panic("the plan takes away an essential")
  if not comparison.given_up.all(lost => wishes.may_lose.has(lost.id)) {
    panic("the plan takes away something that's used")
  }

  :planned(Plan { comparison: Flat(comparison), notices: notices_of(year.home, canceled, months) })
}

// A contract that the plan may cancel.
data Choice { id: Int, contract: Contract }

fn choices_in(group: Household, wishes: Wishes) -> List<Choice> {
  group.items.filter_map(item => {
    :contract(contract) = item.terms else return none
    if wishes.keep.has(item.id) { none } else { Choice { id: item.id, contract } }
  })
}

fn add_cancellations(
  edit canceled: Map<Int, Elapsed>,
  group: Household,
  months: [YearMonth],
  wishes: Wishes,
) {
  choices = choices_in(group, wishes)
  prices = List.filled_by(months.size, elapsed => Prices {
    fees: choices.map(choice => {
      if elapsed < choice.contract.notice_months { return none }
      exit_fee(choice.contract, months[elapsed])
    }),
    bills: allowed_bills(Offers(group, months[elapsed]), choices, wishes),
  })

  best = schedule.cheapest(choices.size, prices) else panic("canceling nothing is always allowed")
  for at, end in best.ends {
    if end != no_end {
      canceled[choices[at].id] = end - choices[at].contract.notice_months
    }
  }
}

// The group's bill in one month, for each set of choices that it can do without.
fn allowed_bills(offers: Offers, choices: [Choice], wishes: Wishes) -> Map<Ended, Int> {
  items = offers.home.items
  before = offers.holdings(Set())
  needed = items.filter(item => must_stay(item, wishes) and before.standing(item) is not :gone)
  var bills = Map<Ended, Int>()
  for ended in every_ended(choices.size) {
    var ids = Set<Int>()
    for at, choice in choices {
      if ended[at] { ids.add(choice.id) }
    }

    after = offers.holdings(ids)
    if needed.all(item => after.standing(item) is not :gone) {
      bills[ended] = Bill(items, after, Set()).total_cents
    }
  }

  bills
}

fn must_stay(item: Item, wishes: Wishes) -> Bool {
  match item.need {
    :unused => false
    :used => not wishes.may_lose.has(item.id)
    :essential => true
  }
}

fn notices_of(home: Household, canceled: Map<Int, Elapsed>, months: [YearMonth]) -> List<Notice> {
  var notices = home.items.filter_map(item => {
    given = try canceled.get(item.id)
    :contract(contract) = item.terms else return none
    ends = months[given + contract.notice_months]
    Notice {
      id: item.id,
      name: item.name,
      month: months[given],
      ends,
      exit_fee_cents: exit_fee(contract, ends),
    }
  })

  notices.sort_by(notice => notice.month)
  notices
}
