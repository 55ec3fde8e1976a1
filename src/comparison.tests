import random
import sim
import ./model
import ./samples { contract, discounted, essential, january, month, perk, priced, used, with_terms }

fn outcome(canceled: [Int], items: List<Item>, start: YearMonth = january()) -> Outcome {
  outcome_with(canceled.map(id => model.Cancel { id }), items, start)
}

fn outcome_with(canceled: [model.Cancel], items: List<Item>, start: YearMonth) -> Outcome {
  home = Household { items }
  year = Year(home, start) else panic("that year is in the calendar")
  year.compare(Map.of(canceled, cancel => (cancel.id, Elapsed(cancel.wait))))
}

fn compared(canceled: [Int], items: List<Item>) -> Comparison {
  :compared(comparison) = outcome(canceled, items) else panic("something essential has no price")
  comparison
}

fn savings(comparison: Comparison) -> List<Int> { comparison.months.map(each => each.saving_cents) }

// The phone plan discounts the internet, which includes video, which comes with free delivery.
fn bundle() -> List<Item> {
  [
    contract(1, 4000),
    discounted(contract(2, 6000), :cents(1000), [1]),
    priced(used(perk(3, [2])), 1500),
    priced(essential(perk(4, [3])), 700),
  ]
}

test "canceling the phone plan loses the discount on the internet" {
  comparison = compared([1], bundle())
  expect comparison.if_kept_cents == 12 * 9000 and comparison.saving_cents == 12 * 3000
  expect comparison.months[0].lost_discounts == [Named { id: 200, name: "discount 200" }]
  expect comparison.months[11].month == month("2027-12")
}

test "canceling the internet has the video and the delivery replaced" {
  comparison = compared([2], bundle())
  expect comparison.saving_cents == 12 * (5000 - 1500 - 700)
  expect comparison.months[0].lost.map(loss => (loss.id, loss.is_replaced))
    == [(2, false), (3, true), (4, true)]
  expect comparison.months[0].lost_discounts.is_empty() and comparison.given_up.is_empty()
}

test "a contract and its perks last through the notice, and the fee is paid once" {
  gym = with_terms(contract(1, 100), terms => {
    terms.notice_months = 2
    terms.exit_fee_cents = 500
  })

  comparison = compared([1], [gym, priced(used(perk(2, [1])), 30)])
  expect savings(comparison) == [0, 0, -430, 70, 70, 70, 70, 70, 70, 70, 70, 70]
  expect comparison.saving_cents == 200
}

test "a later notice counts from its own month, and so does the fee" {
  gym = with_terms(contract(1, 100), terms => {
    terms.notice_months = 2
    terms.exit_fee_cents = 500
    terms.exit_fee_last_month = month("2027-06")
  })

  items: List<Item> = [gym, priced(used(perk(2, [1])), 30)]
  expect outcome_with([model.Cancel { id: 1, wait: 3 }], items, january()) is :compared(sooner)
    and savings(sooner) == [0, 0, 0, 0, 0, -430, 70, 70, 70, 70, 70, 70]
  expect outcome_with([model.Cancel { id: 1, wait: 4 }], items, january()) is :compared(later)
    and savings(later) == [0, 0, 0, 0, 0, 0, 70, 70, 70, 70, 70, 70]
}

test "a notice of a year saves nothing in that year" {
  gym = with_terms(used(contract(1, 100)), terms => terms.notice_months = 12)
  expect compared([1], [gym]).saving_cents == 0
}

test "the longest notice still takes an essential away, even after the calendar's end" {
  gym = with_terms(essential(contract(1, 100)), terms => terms.notice_months = 1200)
  for start in [january(), month("9999-01")] { expect outcome([1], [gym], start) is :unpriced(_) }
}

test "a notice that outlasts the year takes an essential only if it ends first" {
  cloud = essential(perk(2, [1], month("2029-12")))
  for (notice_months, is_refused) in [(35, true), (36, false)] {
    phone = with_terms(contract(1, 100), terms => terms.notice_months = notice_months)
    expect (outcome([1], [phone, copy cloud]) is :unpriced(_)) == is_refused
  }
}

test "a perk that runs out anyway is replaced in both years" {
  video = priced(used(perk(2, [1], month("2027-03"))), 30)
  comparison = compared([1], [contract(1, 100), video])
  expect comparison.if_kept_cents == 1200 + 9 * 30
  expect savings(comparison) == [70, 70, 70, 100, 100, 100, 100, 100, 100, 100, 100, 100]
}

test "what's used and has no price is named as given up" {
  comparison = compared([1], [contract(1, 100), used(perk(2, [1])), perk(3, [1])])
  expect comparison.saving_cents == 1200
  expect comparison.given_up == [Named { id: 2, name: "perk 2" }]
}

test "no saving is stated if something essential has no price, however far down it is" {
  items: List<Item> = [contract(1, 100), contract(2, 100), perk(3, [1]), essential(perk(4, [3]))]
  expect outcome([1], items) == :unpriced([Named { id: 4, name: "perk 4" }])
  expect outcome([2], items) is :compared(_)
}

test "nor if it's only taken away in the last month" {
  phone = with_terms(contract(1, 100), terms => terms.notice_months = 11)
  expect outcome([1], [phone, essential(perk(2, [1]))]) is :unpriced(_)
}

test "an essential that runs out in the last month doesn't hold up another cancellation" {
  items: List<Item> = [
    contract(1, 100),
    contract(2, 100),
    essential(perk(3, [1], month("2027-11"))),
  ]
  expect compared([2], items).saving_cents == 1200
}

test "what runs out by itself is listed oldest first, each with its first month without it" {
  items: List<Item> = [
    contract(1, 100),
    contract(2, 100),
    essential(perk(3, [1], month("2027-11"))),
    used(perk(4, [1], month("2027-03"))),
    essential(perk(5, [4])),
    essential(perk(6, [1], month("2027-12"))),
    essential(perk(7, [7])),
  ]
  expect compared([2], items).running_out.map(entry => (entry.id, "{entry.month}"))
    == [(3, "2027-12"), (5, "2027-04"), (7, "2027-01")]
}

test "an essential perk needs no price if a replacement brings it back" {
  video = priced(used(perk(2, [1])), 30, keeps_perks: true)
  expect compared([1], [contract(1, 100), video, essential(perk(3, [2]))]).saving_cents == 840
}

test "a year has to fit in the calendar" {
  home = Household { items: [] }
  expect Year(home, month("9999-01")) is not none and Year(home, month("9999-02")) is none
}

fn Outcome.json(self) -> Text {
  match self {
    :compared(comparison) => json.object().put("compared", comparison).finish()
    :unpriced(unpriced) => json.object().put("unpriced", unpriced).finish()
  }
}

test "the whole comparison is that of a plain model, from any month" (seed: sim.Seed) {
  var rng = random.new(seed)
  for _ in 0..100 {
    start = model.any_start(edit rng)
    items = model.any_items(edit rng, start)
    canceled = items
      .filter(item => item.id == 0 or rng.chance(0.3))
      .map(item => model.any_cancel(edit rng, item.id))
    expect outcome_with(canceled, items, start).json()
      == json.encode(model.compare(items, canceled, start))
  }
}

test "and so is one with rings of free contracts" (seed: sim.Seed) {
  var rng = random.new(seed)
  for _ in 0..100 {
    start = model.any_start(edit rng)
    items = model.any_rings(edit rng, start)
    canceled = items.filter(_ => rng.chance(0.2)).map(item => model.any_cancel(edit rng, item.id))
    expect outcome_with(canceled, items, start).json()
      == json.encode(model.compare(items, canceled, start))
  }
}

test "and so is one with trials and notices that outlast the year" (seed: sim.Seed) {
  var rng = random.new(seed)
  for _ in 0..50 {
    start = model.any_start(edit rng)
    items = model.any_trials(edit rng, start)
    canceled = items.filter(_ => rng.chance(0.4)).map(item => model.any_cancel(edit rng, item.id))
    expect outcome_with(canceled, items, start).json()
      == json.encode(model.compare(items, canceled, start))
  }
}

test "canceling what nobody uses and nothing depends on is never refused" (seed: sim.Seed) {
  var rng = random.new(seed)
  for _ in 0..20 {
    start = model.any_start(edit rng)
    items = model.any_items(edit rng, start) + [contract(99, 5000)]
    expect outcome([99], items, start) is :compared(year) and year.saving_cents == 12 * 5000
  }
}

// Otherwise a change to the generator could leave the model with nothing to check.
test "the drawn households fill each of a comparison's lists" {
  var rng = random.new(1), replies = ""
  for _ in 0..100 {
    start = model.any_start(edit rng)
    replies.add(outcome([0], model.any_items(edit rng, start), start).json())
  }

  for list in ["lost", "lost_discounts", "given_up", "running_out", "unpriced"] {
    expect replies.count("\"{list}\":[\{") >= 5
  }

  for charge in bills.Charge.all { expect replies.count("\"charge\":\"{charge.name}\"") >= 5 }
}

test "the drawn rings have none, one and several of their contracts billed" {
  var rng = random.new(1)
  counts =
    List.filled_by(500, _ => model.count_billed(model.any_rings(edit rng, january()), january()))
  for billed in 0..=2 { expect counts.count(count => count == billed) >= 5 }
}
