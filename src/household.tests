import ./samples { contract, perk }

test "a household has its contracts before its perks, and each oldest first" {
  home = Household([perk(4, [1]), contract(5, 10), perk(2, [1]), contract(1, 10), contract(3, 10)])
  expect home.items.map(item => item.id) == [1, 3, 5, 2, 4]
}
