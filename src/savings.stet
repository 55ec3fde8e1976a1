// The routes that say what canceling would save. They read the family's records as they were at one
// moment, and give the database's connection back before they work out the answer.
import error
import json
import time { YearMonth }
import server/db
import server/http { Request }
import server/verbs { Verbs }
import ./access { Bearer, Relative }
import ./calendar { next_month }
import ./comparison { Outcome, Year }
import ./household { Household }
import ./inputs { Only }
import ./loading { load_household }
import ./plan { Advice }
import ./proposals { Cancel, checked_wishes, months_of_notice }
import ./ranking
import ./refusals

pub fn add_routes(edit router: http.Router<Bearer>) {
  // The slowest family's plan takes about 4 s. Nearly all of that is in `compute`, so other
  // requests don't wait for it, and it may run past this limit.
  router.with(http.Options { cpu: 5s }, group => {
    group.read("GET /families/:family/comparison", compare)
    group.read("GET /families/:family/ranking", rank)
    group.read("GET /families/:family/plan", advise)
  })
}

// The access test goes by this type. If `cancel` looked optional, it would try `start` without it.
type Canceled = List<Cancel> where not it.is_empty(), "has to name a contract, as in ?cancel=1"

data Proposal is http.Query { cancel: Canceled, start: YearMonth? = none }

fn compare(
  caller: Relative,
  request: Request,
  _: Only<Proposal>,
  proposal: Proposal,
) -> http.Response {
  home = db.snapshot(tx => load_household(edit tx, caller))
  start = proposal.start else next_month()
  canceled = months_of_notice(proposal.cancel, home, start)
  (status, body) = request.compute(() => encode_outcome(year_from(start, home).compare(canceled)))
  http.json(status, body)
}

fn encode_outcome(outcome: Outcome) -> (u16, Text) {
  match outcome {
    :compared(compared) => (200, json.encode(compared))
    :unpriced(unpriced) => (409, refusals.essential_unpriced(unpriced))
  }
}

data Period is http.Query { start: YearMonth? = none }

fn rank(caller: Relative, request: Request, _: Only<Period>, period: Period) -> http.Response {
  home = db.snapshot(tx => load_household(edit tx, caller))
  start = period.start else next_month()
  body = request.compute(() => json.encode(ranking.rank(year_from(start, home))))
  http.json(200, body)
}

data PlanQuery is http.Query {
  keep: List<Int> = [],
  may_lose: List<Int> = [],
  start: YearMonth? = none,
}

fn advise(
  caller: Relative,
  request: Request,
  _: Only<PlanQuery>,
  query: PlanQuery,
) -> http.Response {
  home = db.snapshot(tx => load_household(edit tx, caller))
  wishes = checked_wishes(query.keep, query.may_lose, home)
  start = query.start else next_month()
  (status, body) = request.compute(() => encode_advice(plan.advise(year_from(start, home), wishes)))
  http.json(status, body)
}

fn encode_advice(advice: Advice) -> (u16, Text) {
  match advice {
    :planned(planned) => (200, json.encode(planned))
    :too_many_linked(linked) => (409, refusals.too_many_linked(linked))
  }
}

fn year_from(start: YearMonth, home: Household) -> Year {
  error.check_field("start", Year(home, start), "leaves less than a year of the calendar")
}
