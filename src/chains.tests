import ./samples { contract, january, month, perk }

fn reached(items: [Item], start: Int, when: YearMonth = january()) -> List<Int> {
  var held = Set<Int>()
  Chains(items, when).follow(start, edit held)
  held.keys().sorted()
}

test "a chain is followed to any depth, in whatever order it was entered" {
  var items: List<Item> = [contract(0, 100)]
  for id in reverse 1..=5000 { items.push(perk(id, [id - 1])) }
  expect reached(items, 0).size == 5001
  expect reached(items, 4999) == [4999, 5000]
}

test "any one source is enough" {
  items = [contract(1, 100), contract(2, 100), perk(3, [1, 2])]
  expect reached(items, 1) == [1, 3] and reached(items, 2) == [2, 3]
}

test "perks that name each other, or themselves, are only reached from outside" {
  items = [contract(1, 100), contract(2, 100), perk(3, [1, 4]), perk(4, [3]), perk(5, [5])]
  expect reached(items, 1) == [1, 3, 4] and reached(items, 2) == [2]
}

test "a perk lasts through its last month, and then breaks the chain" {
  items = [contract(1, 100), perk(2, [1], month("2027-12")), perk(3, [2])]
  expect reached(items, 1, month("2027-12")) == [1, 2, 3]
  expect reached(items, 1, month("2028-01")) == [1]
}
