import json
import random
import sim
import ./model
import ./samples { contract, discounted, essential, january, month, perk, priced, used }

// The ids of the perks and of the discounts that go with contract 1.
fn cleared(items: List<Item>) -> (List<Int>, List<Int>) {
  clearing = clearing_of(Household { items }, 1)
  (clearing.perks.map(each => each.id), clearing.discounts.map(each => each.id))
}

expect cleared([contract(1, 10)]) == ([], [])

test "perks go at any depth, oldest first, even if they name one another" {
  expect cleared([contract(1, 10), perk(4, [1, 2]), perk(2, [3, 2]), perk(3, [4])]).0 == [2, 3, 4]
}

test "a perk that leads back to another contract stays, and so do its own perks" {
  items: List<Item> = [
    contract(1, 10),
    contract(2, 10),
    perk(3, [2]),
    perk(4, [1]),
    perk(5, [4, 3]),
    perk(6, [5]),
  ]
  expect cleared(items).0 == [4]
}

test "dates don't decide where a perk leads" {
  past = month("2000-01")
  items: List<Item> = [
    contract(1, 10),
    contract(2, 10),
    perk(3, [2], past),
    perk(4, [1, 3]),
    perk(5, [1], past),
  ]
  expect cleared(items).0 == [5]
}

test "a perk that leads back to no contract stays, and saves no other" {
  expect cleared([contract(1, 10), perk(2, [2]), perk(3, [1, 2])]).0 == [3]
}

test "a contract that's free with this one stays, and keeps its perks" {
  items: List<Item> = [contract(1, 10), discounted(contract(2, 10), :cents(10), [1]), perk(3, [2])]
  expect cleared(items) == ([], [200])
}

test "a discount goes with its contract, or with all of its sources" {
  items: List<Item> = [
    discounted(discounted(contract(2, 10), :cents(1), [1, 3]), :cents(1), [3, 2]),
    discounted(contract(1, 10), :cents(1), [2]),
    perk(3, [1]),
  ]
  expect cleared(items) == ([3], [100, 200])
}

test "what goes with a contract is what a plain model says" (seed: sim.Seed) {
  var rng = random.new(seed)
  for _ in 0..100 {
    items = model.any_items(edit rng, january())
    for item in items.filter(item => item.terms is :contract(_)) {
      clearing = clearing_of(Household { items }, item.id)
      expected = model.clear_away(items, item.id)
      expect json.encode(clearing.perks) == json.encode(expected.perks)
      expect json.encode(clearing.discounts) == json.encode(expected.discounts)
      expect clearing.items == Set.of(expected.perks.map(each => each.id) + [item.id])
    }
  }
}

// ## Essentials

// The ids of the essentials that stop contract 1 from being cleared away in January 2027.
fn blockers(items: List<Item>) -> List<Int> {
  home = Household { items }
  unpriced_losses(home, clearing_of(home, 1).items, january()).map(each => each.id)
}

test "only an essential with no price is in the way" {
  items: List<Item> = [
    essential(contract(1, 10)),
    used(perk(2, [1])),
    priced(essential(perk(3, [2])), 5),
    essential(perk(4, [3])),
  ]
  expect blockers(items) == [1, 4]
}

test "an essential is in the way through its last month" {
  for (last, expected) in [("2026-12", 0), ("2027-01", 1), ("9999-12", 1)] {
    expect blockers([contract(1, 10), essential(perk(2, [1], month(last)))]).size == expected
  }
}

test "an essential that stays is in the way if its other source ends before it does" {
  for last in ["2026-12", "2027-12", "2028-01", "2040-06", "9999-12"] {
    items: List<Item> = [contract(1, 10), contract(2, 10), perk(3, [2], month(last))]
    expect blockers(items + [essential(perk(4, [1, 3]))]) == [4]
    expect blockers(items + [essential(perk(4, [1, 3], month(last)))]).is_empty()
  }
}

test "a replacement keeps an essential perk only if the replaced item stays" {
  video = priced(used(perk(3, [1, 5])), 5, keeps_perks: true)
  items: List<Item> = [contract(1, 10), contract(2, 10), video, essential(perk(4, [3]))]
  expect blockers(items + [perk(5, [1])]) == [4]
  expect blockers(items + [perk(5, [2], month("2000-01"))]).is_empty()
}

test "the essentials in the way are those of a plain model" (seed: sim.Seed) {
  var rng = random.new(seed)
  for _ in 0..20 {
    // A year starts in the month after the clock's.
    now = model.any_start(edit rng).plus_months(-1) else panic("that's in the calendar")
    for items in [model.any_items(edit rng, now), model.any_trials(edit rng, now)] {
      home = Household { items }
      for item in items.filter(item => item.terms is :contract(_)) {
        expect json.encode(unpriced_losses(home, clearing_of(home, item.id).items, now))
          == json.encode(model.lost_by_clearing(items, item.id, now))
      }
    }
  }
}

test "whatever stops a comparison also stops the contract from being cleared away" (
  seed: sim.Seed,
) {
  var rng = random.new(seed)
  for _ in 0..20 {
    items = model.any_items(edit rng, january())
    home = Household { items }
    for item in items.filter(item => item.terms is :contract(_)) {
      :unpriced(unpriced) =
        model.compare(items, [model.Cancel { id: item.id }], month("2027-02")) else continue
      losses = unpriced_losses(home, clearing_of(home, item.id).items, january())
      expect unpriced.all(each => losses.any(loss => loss.id == each.id))
    }
  }
}
