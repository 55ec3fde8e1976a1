import json
import random
import sim
import ./model
import ./samples { contract, discounted, january, month, perk }

// The ids of the perks and of the discounts that go with contract 1.
fn cleared(items: List<Item>) -> (List<Int>, List<Int>) {
  clearing = clearing_of(Household { items }, 1)
  (clearing.perks.map(each => each.id), clearing.discounts.map(each => each.id))
}

expect cleared([contract(1, 10)]) == ([], [])

test "perks go at any depth, oldest first, even if they name one another" {
  expect cleared([contract(1, 10), perk(4, [1, 2]), perk(2, [3, 2]), perk(3, [4])]).0 == [2, 3, 4]
}

test "a perk that leads back to another contract stays, and so do its own perks" {
  items: List<Item> = [
    contract(1, 10),
    contract(2, 10),
    perk(3, [2]),
    perk(4, [1]),
    perk(5, [4, 3]),
    perk(6, [5]),
  ]
  expect cleared(items).0 == [4]
}

test "dates don't decide where a perk leads" {
  past = month("2000-01")
  items: List<Item> = [
    contract(1, 10),
    contract(2, 10),
    perk(3, [2], past),
    perk(4, [1, 3]),
    perk(5, [1], past),
  ]
  expect cleared(items).0 == [5]
}

test "a perk that leads back to no contract stays, and saves no other" {
  expect cleared([contract(1, 10), perk(2, [2]), perk(3, [1, 2])]).0 == [3]
}

test "a contract that's free with this one stays, and keeps its perks" {
  items: List<Item> = [contract(1, 10), discounted(contract(2, 10), :cents(10), [1]), perk(3, [2])]
  expect cleared(items) == ([], [200])
}

test "a discount goes with its contract, or with all of its sources" {
  items: List<Item> = [
    discounted(discounted(contract(2, 10), :cents(1), [1, 3]), :cents(1), [3, 2]),
    discounted(contract(1, 10), :cents(1), [2]),
    perk(3, [1]),
  ]
  expect cleared(items) == ([3], [100, 200])
}

test "what goes with a contract is what a plain model says" (seed: sim.Seed) {
  var rng = random.new(seed)
  for _ in 0..100 {
    items = model.any_items(edit rng, january())
    for item in items.filter(item => item.terms is :contract(_)) {
      clearing = clearing_of(Household { items }, item.id)
      expected = model.clear_away(items, item.id)
      expect json.encode(clearing.perks) == json.encode(expected.perks)
      expect json.encode(clearing.discounts) == json.encode(expected.discounts)
      expect clearing.items == Set.of(expected.perks.map(each => each.id) + [item.id])
    }
  }
}
