import random
import sim
import ./model
import ./samples { contract, discounted, essential, january, month, perk, priced, used, with_terms }

fn advice(items: List<Item>, wishes: Wishes = Wishes {}, start: YearMonth = january()) -> Advice {
  home = Household { items }
  advise(Year(home, start) else panic("that year is in the calendar"), wishes)
}

fn planned(items: List<Item>, wishes: Wishes = Wishes {}, start: YearMonth = january()) -> Plan {
  :planned(plan) = advice(items, wishes, start) else panic("too many are linked")
  plan
}

fn Plan.months(self) -> List<(Int, Text)> { @notices.map(each => (each.id, "{each.month}")) }

expect planned([]).notices.is_empty()

test "nothing is canceled for no gain" {
  lease = with_terms(contract(3, 100), terms => terms.notice_months = 12)
  plan = planned([contract(1, 0), priced(used(contract(2, 50)), 50), lease])
  expect plan.notices.is_empty() and plan.comparison.value.saving_cents == 0
}

test "the plan can cancel in the calendar's last month" {
  trial = discounted(contract(1, 100), :percent(100), [1], month("9999-11"))
  expect planned([trial], start: month("9999-01")).months() == [(1, "9999-12")]
}

test "a dear source is kept just for the months that a cheap one doesn't cover" {
  items: List<Item> = [
    contract(1, 10),
    contract(2, 90),
    perk(3, [2], month("2027-04")),
    used(perk(4, [1, 3])),
    used(perk(5, [3])),
  ]
  expect planned(items).months() == [(2, "2027-05")]
}

test "what may be lost doesn't cover its perks, or anything essential" {
  wishes = Wishes { may_lose: Set.of([1]) }
  expect planned([used(contract(1, 10)), perk(2, [1])], wishes).months() == [(1, "2027-01")]
  expect planned([used(contract(1, 10)), used(perk(2, [1]))], wishes).notices.is_empty()
  expect planned([essential(contract(1, 10))], wishes).notices.is_empty()
}

test "a refusal lists each crowded group's contracts together, oldest first" {
  contracts = List.filled_by(24, id => contract(id, 10))
  items = contracts
    + [perk(30, List.filled_by(11, at => at * 2)), perk(31, List.filled_by(12, at => at * 2 + 1))]

  expect advice(items, Wishes { keep: Set.of([23]) }) is :too_many_linked(both)
    and both.map(each => each.id) == List.filled_by(22, id => Int(id))
  expect advice(items, Wishes { keep: Set.of([0, 23]) }) is :too_many_linked(odd)
    and odd.map(each => each.id) == List.filled_by(11, at => at * 2 + 1)
}

test "a contract that's kept still joins its group" {
  contracts = List.filled_by(12, id => contract(id, 10))
  items = contracts + [perk(20, [0, 1, 2, 3, 4, 5]), perk(21, [5, 6, 7, 8, 9, 10, 11])]
  expect advice(items, Wishes { keep: Set.of([5]) }) is :too_many_linked(listed)
    and listed.size == 11
}

fn check_against_model(items: List<Item>, start: YearMonth, edit rng: random.Rng) {
  (keep, may_lose) = (model.any_keep(edit rng, items), model.any_may_lose(edit rng, items))
  wishes = Wishes { keep: Set.of(keep), may_lose: Set.of(may_lose) }
  expect json.encode(planned(items, wishes, start))
    == json.encode(model.plan(items, keep, may_lose, start))
}

test "the whole plan is that of a model which tries every choice" (seed: sim.Seed) {
  var rng = random.new(seed)
  for _ in 0..10 {
    start = model.any_start(edit rng)
    check_against_model(model.any_items(edit rng, start), start, edit rng)
  }
}

test "and so is one with rings of free contracts" (seed: sim.Seed) {
  var rng = random.new(seed)
  for _ in 0..3 {
    start = model.any_start(edit rng)
    check_against_model(model.any_rings(edit rng, start), start, edit rng)
  }
}

test "and so is one with trials that outlast the year" (seed: sim.Seed) {
  var rng = random.new(seed)
  for _ in 0..5 {
    start = model.any_start(edit rng)
    check_against_model(model.any_trials(edit rng, start), start, edit rng)
  }
}

// Otherwise a change to the generator could leave the model with nothing to check.
test "the drawn plans wait, pay fees, give things up and span groups" {
  var rng = random.new(1), plans = List<Plan>(), spanning = 0
  for _ in 0..300 {
    items = model.any_items(edit rng, january())
    plan = planned(items, Wishes { may_lose: Set.of(model.any_may_lose(edit rng, items)) })
    if Set.of(plan.notices.map(each => model.group_of(items, each.id))).size > 1 { spanning += 1 }
    plans.push(plan)
  }

  expect spanning >= 5
  expect plans.count(plan => plan.notices.any(each => each.month > january())) >= 5
  expect plans.count(plan => plan.notices.any(each => each.exit_fee_cents > 0)) >= 5
  expect plans.count(plan => not plan.comparison.value.given_up.is_empty()) >= 5
}
