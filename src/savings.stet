// The routes that say what canceling would save. They read the family's records as they were at one
// moment, and give the database's connection back before they work out the answer.
import error
import json
import time { YearMonth }
import server/db
import server/http { Request }
import server/verbs { Verbs }
import ./access { Bearer, Relative }
import ./calendar { Elapsed, months_in_year, next_month }
import ./comparison { Outcome, Year }
import ./household { Contract, Household }
import ./inputs { Only }
import ./loading { load_household }
import ./plan { Advice, Wishes }
import ./ranking
import ./refusals

pub fn add_routes(edit router: http.Router<Bearer>) {
  // The slowest family's plan takes about 4 s. Nearly all of that is in `compute`, so other
  // requests don't wait for it, and it may run past this limit.
  router.with(http.Options { cpu: 5s }, group => {
    group.read("GET /families/:family/comparison", compare)
    group.read("GET /families/:family/ranking", rank)
    group.read("GET /families/:family/plan", advise)
  })
}

// A contract to give notice on, written as `12` or `12@2027-05`.
data Cancel { id: Int, month: YearMonth? }

Cancel is Shown {
  fn text(self) -> Text {
    if @month is some(month) { "{@id}@{month}" } else { "{@id}" }
  }
}

Cancel is FromText {
  misfit = "must be an id, or an id and a month, as in 12@2027-05"

  fn read(text: Str) -> Cancel? {
    (before, after) = text.cut('@')
    id = try before.to_int()
    month = after else return Cancel { id, month: none }
    Cancel { id, month: try YearMonth.parse(month) }
  }
}

// The access test goes by this type. If `cancel` looked optional, it would try `start` without it.
type Canceled = List<Cancel> where not it.is_empty(), "has to name a contract, as in ?cancel=1"

data Proposal is http.Query { cancel: Canceled, start: YearMonth? = none }

fn compare(
  caller: Relative,
  request: Request,
  _: Only<Proposal>,
  proposal: Proposal,
) -> http.Response {
  home = db.snapshot(tx => load_household(edit tx, caller))
  start = proposal.start else next_month()
  canceled = months_of_notice(proposal.cancel, home, start)
  (status, body) = request.compute(() => encode_outcome(year_from(start, home).compare(canceled)))
  http.json(status, body)
}

fn months_of_notice(cancels: [Cancel], home: Household, start: YearMonth) -> Map<Int, Elapsed> {
  var canceled = Map<Int, Elapsed>()
  for cancel in cancels {
    contract = home.contract(cancel.id) else fail error.bad_request(
      "Only this family's contracts can be canceled.",
      code: "unknown_contract",
    )

    given = if cancel.month is some(month) { month_of_notice(contract, month, start) } else { 0 }
    error.check(
      canceled.get_or_insert(cancel.id, given) == given,
      "A contract can only be given notice in one month.",
      code: "two_months",
    )
  }

  canceled
}

// The contract has to end within the year, so that waiting can't hide a fee or a lost essential.
fn month_of_notice(contract: Contract, month: YearMonth, start: YearMonth) -> Elapsed {
  claim succeeds == (0 <= start.months_until(month) < months_in_year - contract.notice_months)
  claim if succeeds { result == start.months_until(month) }

  given = start.months_until(month)
  error.check(given >= 0, "Notice can't be given before the year starts.", code: "month_too_early")
  error.check(
    given + contract.notice_months < months_in_year,
    "With notice in that month, the contract wouldn't end within the year.",
    code: "month_too_late",
  )

  given
}

fn encode_outcome(outcome: Outcome) -> (u16, Text) {
  match outcome {
    :compared(compared) => (200, json.encode(compared))
    :unpriced(unpriced) => (409, refusals.essential_unpriced(unpriced))
  }
}

data Period is http.Query { start: YearMonth? = none }

fn rank(caller: Relative, request: Request, _: Only<Period>, period: Period) -> http.Response {
  home = db.snapshot(tx => load_household(edit tx, caller))
  start = period.start else next_month()
  body = request.compute(() => json.encode(ranking.rank(year_from(start, home))))
  http.json(200, body)
}

data PlanQuery is http.Query {
  keep: List<Int> = [],
  may_lose: List<Int> = [],
  start: YearMonth? = none,
}

fn advise(
  caller: Relative,
  request: Request,
  _: Only<PlanQuery>,
  query: PlanQuery,
) -> http.Response {
  home = db.snapshot(tx => load_household(edit tx, caller))
  wishes = checked_wishes(query, home)
  start = query.start else next_month()
  (status, body) = request.compute(() => encode_advice(plan.advise(year_from(start, home), wishes)))
  http.json(status, body)
}

fn checked_wishes(query: PlanQuery, home: Household) -> Wishes {
  error.check(
    query.keep.all(id => home.contract(id) is not none),
    "Only this family's contracts can be kept.",
    code: "unknown_contract",
  )

  for id in query.may_lose {
    item = home.item(id) else fail error.bad_request(
      "Only this family's contracts and perks can be given up.",
      code: "unknown_item",
    )

    error.check(
      item.need is not :essential,
      "What's marked essential can't be given up.",
      code: "marked_essential",
    )
  }

  Wishes { keep: Set.of(query.keep), may_lose: Set.of(query.may_lose) }
}

fn encode_advice(advice: Advice) -> (u16, Text) {
  match advice {
    :planned(planned) => (200, json.encode(planned))
    :too_many_linked(linked) => (409, refusals.too_many_linked(linked))
  }
}

fn year_from(start: YearMonth, home: Household) -> Year {
  error.check_field("start", Year(home, start), "leaves less than a year of the calendar")
}
