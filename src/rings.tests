import random
import sim
import ./bills { Bill }
import ./holdings { Offers }
import ./samples { contract, discounted, january, month, perk, priced, used }

// What each line of January's bill charges.
fn charges(items: List<Item>, ended: [Int] = []) -> List<Int> {
  home = Household { items }
  holdings = Offers(home, january()).holdings(Set.of(ended))
  Bill(home.items, holdings, Set()).lines.map(line => Int(line.cents))
}

fn free_with(id: Int, price: Cents, sources: List<Int>) -> Item {
  discounted(contract(id, price), :percent(100), sources)
}

fn half_off_with_each(id: Int, price: Cents, first: Int, second: Int) -> Item {
  discounted(discounted(contract(id, price), :percent(50), [first]), :percent(50), [second])
}

test "the cheapest in a ring is billed, and in a tie the oldest" {
  expect charges([free_with(1, 30, [2]), free_with(2, 10, [3]), free_with(3, 20, [1])])
    == [0, 10, 0]
  expect charges([free_with(1, 30, [2]), free_with(2, 10, [3]), free_with(3, 10, [1])])
    == [0, 10, 0]
}

test "a contract whose own price is nothing counts as paid for" {
  expect charges([free_with(1, 0, [2]), free_with(2, 10, [1])]) == [0, 0]
}

test "so does a replacement that keeps its perks, at any price" (keeps_perks: Bool) {
  internet = priced(used(contract(1, 60)), 0, keeps_perks)
  expect charges([internet, free_with(2, 10, [1, 3]), perk(3, [2])], ended: [1])
    == [0, if keeps_perks { 0 } else { 10 }]
}

test "a perk that comes with a billed contract isn't bought to end the ring" {
  delivery = priced(used(perk(2, [1])), 1, keeps_perks: true)
  expect charges([free_with(1, 10, [2]), delivery]) == [10]
}

test "an introductory offer backs other contracts too, until it ends" {
  for (last, expected) in [("2027-01", [0, 0]), ("2026-12", [0, 10])] {
    trial = discounted(free_with(1, 30, [2]), :percent(100), [1], month(last))
    expect charges([trial, free_with(2, 10, [1])]) == expected
  }
}

test "a ring that another one feeds isn't billed for what that one gives it" {
  feeder: List<Item> = [free_with(1, 30, [2]), free_with(2, 20, [1])]
  expect charges(feeder + [free_with(3, 6, [1, 4]), free_with(4, 8, [3])]) == [0, 20, 0, 0]
  expect charges(feeder + [half_off_with_each(3, 6, 1, 4), free_with(4, 8, [3])]) == [0, 20, 3, 0]
}

test "where rings overlap, nothing is billed that the others would make free" {
  // Billing 1 would end only one of the two rings, and billing 2 ends both.
  expect charges([free_with(1, 6, [2]), half_off_with_each(2, 10, 1, 3), free_with(3, 20, [2])])
    == [0, 10, 0]
  expect charges([free_with(1, 6, [2]), half_off_with_each(2, 30, 1, 3), free_with(3, 20, [2])])
    == [6, 0, 20]
}

test "billed contracts keep the discounts that they give each other" {
  items = [
    half_off_with_each(1, 10, 2, 3),
    half_off_with_each(2, 20, 1, 4),
    perk(3, [1]),
    perk(4, [2]),
  ]
  expect charges(items) == [5, 10]
}

// These are far larger than the model can try, so the plain search here passes over them instead.
test "a search finds all that leads back, whatever the last one left" (seed: sim.Seed) {
  var rng = random.new(seed), order = List<Int>()
  items = List.filled_by(80, id => {
    var item = contract(id, 100)
    for _ in 0..rng.between(2, 4) {
      item = discounted(item, :cents(Cents(rng.between(2, 4) * 25)), [rng.below(80)])
    }

    item
  })

  home = Household { items }
  rings = Rings(home, january(), Chains(home.items, january()))
  for _ in 0..10 {
    paid = BitSet.of(List.filled_by(Size(rng.below(20)), _ => Size(rng.below(80))))
    var expected = copy paid
    for _ in rings.giveaways {
      for giveaway in rings.giveaways {
        if giveaway.leads_back(expected) { expected.add(giveaway.at) }
      }
    }

    expect rings.with_all_made_free(paid, rings.giveaways, edit order).list() == expected.list()
  }
}
