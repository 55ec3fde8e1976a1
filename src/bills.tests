import ./holdings { Offers }
import ./household { Household }
import ./samples { contract, discounted, january, month, perk, priced, used, with_terms }

fn on_leaving(leaving: [Int], items: List<Item>, when: YearMonth = january()) -> Bill {
  home = Household { items }
  Bill(home.items, Offers(home, when).holdings(Set.of(leaving)), Set.of(leaving))
}

test "a discount lasts while any of its sources does, even a perk" {
  items: List<Item> = [
    contract(1, 100),
    contract(2, 200),
    perk(3, [2]),
    discounted(contract(4, 5000), :cents(1000), [1, 3]),
  ]
  expect on_leaving([], items).total_cents == 4300
  expect on_leaving([1], items).total_cents == 4200
  expect on_leaving([2], items).total_cents == 4100
  expect on_leaving([1, 2], items).total_cents == 5000
}

test "an introductory price is a discount whose source is its own contract" {
  items: List<Item> = [discounted(contract(1, 5000), :percent(50), [1], month("2027-03"))]
  expect on_leaving([], items, month("2027-03")).total_cents == 2500
  expect on_leaving([], items, month("2027-04")).total_cents == 5000
}

test "discounts add up, but never to more than the price" {
  halved = discounted(contract(1, 1000), :percent(50), [1])
  expect on_leaving([], [discounted(halved, :percent(25), [1])]).total_cents == 250
  expect on_leaving([], [discounted(halved, :cents(900), [1])]).lines
    == [Line { id: 1, name: "contract 1", charge: :contract, discount_cents: 1000, cents: 0 }]
}

expect cents_off(:percent(10), 1004) == 100
expect cents_off(:percent(10), 1005) == 101
expect cents_off(:percent(12.5), 999) == 125
expect cents_off(:percent(100), 100_000_000) == 100_000_000

test "leaving costs the fee through its last month, and the replacement gets no discount" {
  internet = with_terms(discounted(contract(1, 5000), :cents(1000), [2]), terms => {
    terms.exit_fee_cents = 9900
    terms.exit_fee_last_month = month("2027-06")
  })

  items: List<Item> = [priced(used(internet), 4500), contract(2, 0)]
  expect on_leaving([1], items, month("2027-06")).lines.map(line => (line.charge, line.cents))
    == [(:exit_fee, 9900), (:replacement, 4500), (:contract, 0)]
  expect on_leaving([1], items, month("2027-07")).total_cents == 4500
}
