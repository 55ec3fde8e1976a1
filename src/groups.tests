import random
import sim
import ./model
import ./samples { contract, discounted, january, month, perk }

fn ids_by_group(items: List<Item>) -> List<List<Int>> {
  groups_of(Household { items }).map(group => group.items.map(item => item.id))
}

expect ids_by_group([]).is_empty()

test "links join a group in either direction, at any depth" {
  items: List<Item> = [
    contract(1, 10),
    contract(2, 10),
    discounted(contract(3, 10), :cents(1), [7]),
    contract(4, 10),
    discounted(contract(5, 10), :cents(1), [5]),
    perk(6, [4, 1]),
    perk(7, [6]),
    perk(8, [8]),
  ]
  expect ids_by_group(items) == [[1, 3, 4, 6, 7], [2], [5], [8]]
}

test "a link counts even if it has run out, or is worth nothing" {
  items: List<Item> = [
    contract(1, 10),
    contract(2, 10),
    discounted(contract(3, 10), :cents(0), [2], month("2000-01")),
    perk(4, [1, 2], month("2000-01")),
  ]
  expect ids_by_group(items) == [[1, 2, 3, 4]]
}

test "each item is in one group, which is that of a plain model" (seed: sim.Seed) {
  var rng = random.new(seed)
  for _ in 0..100 {
    items = model.any_items(edit rng, january())
    groups = ids_by_group(items)
    for item in items {
      expect groups.filter(group => group.has(item.id)) == [model.group_of(items, item.id)]
    }
  }
}
