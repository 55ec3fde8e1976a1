// What a caller proposes to cancel, keep or do without, checked against the family's records.

import error
import time { YearMonth }
import ./calendar { Elapsed, months_in_year }
import ./household { Contract, Household }
import ./plan { Wishes }

// A contract to give notice on, written as `12` or `12@2027-05`.
pub data Cancel { id: Int, month: YearMonth? }

pub Cancel is Shown {
  fn text(self) -> Text {
    if @month is some(month) { "{@id}@{month}" } else { "{@id}" }
  }
}

pub Cancel is FromText {
  misfit = "must be an id, or an id and a month, as in 12@2027-05"

  fn read(text: Str) -> Cancel? {
    (before, after) = text.cut('@')
    id = try before.to_int()
    month = after else return Cancel { id, month: none }
    Cancel { id, month: try YearMonth.parse(month) }
  }
}

// For each contract's id, the month in which it's given notice.
pub fn months_of_notice(cancels: [Cancel], home: Household, start: YearMonth) -> Map<Int, Elapsed> {
  var canceled = Map<Int, Elapsed>()
  for cancel in cancels {
    contract = home.contract(cancel.id) else fail error.bad_request(
      "Only this family's contracts can be canceled.",
      code: "unknown_contract",
    )

    given = if cancel.month is some(month) { month_of_notice(contract, month, start) } else { 0 }
    error.check(
      canceled.get_or_insert(cancel.id, given) == given,
      "A contract can only be given notice in one month.",
      code: "two_months",
    )
  }

  canceled
}

// The contract has to end within the year, so that waiting can't hide a fee or a lost essential.
fn month_of_notice(contract: Contract, month: YearMonth, start: YearMonth) -> Elapsed {
  claim succeeds == (0 <= start.months_until(month) < months_in_year - contract.notice_months)
  claim if succeeds { result == start.months_until(month) }

  given = start.months_until(month)
  error.check(given >= 0, "Notice can't be given before the year starts.", code: "month_too_early")
  error.check(
    given + contract.notice_months < months_in_year,
    "With notice in that month, the contract wouldn't end within the year.",
    code: "month_too_late",
  )

  given
}

pub fn checked_wishes(keep: [Int], may_lose: [Int], home: Household) -> Wishes {
  error.check(
    keep.all(id => home.contract(id) is not none),
    "Only this family's contracts can be kept.",
    code: "unknown_contract",
  )

  for id in may_lose {
    item = home.item(id) else fail error.bad_request(
      "Only this family's contracts and perks can be given up.",
      code: "unknown_item",
    )

    error.check(
      item.need is not :essential,
      "What's marked essential can't be given up.",
      code: "marked_essential",
    )
  }

  Wishes { keep: Set.of(keep), may_lose: Set.of(may_lose) }
}
