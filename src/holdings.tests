import ./samples { contract, essential, january, perk, priced, used }

// Each item's standing, with a replacement as its price.
fn after_ending(ended: [Int], items: List<Item>) -> Text {
  home = Household { items }
  holdings = Offers(home, january()).holdings(Set.of(ended))
  home.items
    .map(item => match holdings.standing(item) {
      :replaced(bought) => "{bought.monthly_cents}"
      :paid => "paid"
      :free => "free"
      :gone => "gone"
    })
    .join(" ")
}

test "a perk lasts until its last source ends" {
  items: List<Item> = [contract(1, 100), contract(2, 100), perk(3, [1, 2]), perk(4, [3])]
  expect after_ending([1], items) == "gone paid free free"
  expect after_ending([1, 2], items) == "gone gone gone gone"
}

test "free perks don't keep one another alive" {
  items: List<Item> = [contract(1, 100), perk(2, [1, 3]), perk(3, [2])]
  expect after_ending([], items) == "paid free free"
  expect after_ending([1], items) == "gone gone gone"
}

test "only what's wanted is replaced" {
  items: List<Item> = [
    contract(1, 100),
    priced(perk(2, [1]), 20, keeps_perks: true),
    priced(used(perk(3, [2])), 30),
    priced(essential(perk(4, [1])), 40),
    used(perk(5, [1])),
  ]
  expect after_ending([1], items) == "gone gone 30 40 gone"
}

test "a replacement brings the item's perks back only if it keeps them" (keeps_perks: Bool) {
  delivery = priced(used(perk(2, [3])), 5, keeps_perks: true)
  video = priced(used(perk(3, [1])), 15, keeps_perks)
  expected = if keeps_perks { "gone free 15" } else { "gone 5 15" }
  expect after_ending([1], [contract(1, 100), delivery, video]) == expected
}

test "of perks that bring one another, only the cheapest is bought" {
  prices: [household.Cents; 2] = each([9, 7], [7, 9], [7, 7])
  items: List<Item> = [
    contract(1, 100),
    priced(used(perk(2, [1, 3])), prices[0], keeps_perks: true),
    priced(used(perk(3, [2])), prices[1], keeps_perks: true),
  ]
  expect after_ending([1], items) == if prices[0] == 9 { "gone free 7" } else { "gone 7 free" }
}

test "a perk isn't bought again while it comes with a contract, or with another replacement" {
  items: List<Item> = [
    priced(used(perk(1, [2])), 5, keeps_perks: true),
    perk(2, [3]),
    priced(used(perk(3, [4])), 15, keeps_perks: true),
    contract(4, 100),
  ]
  expect after_ending([], items) == "free free free paid"
  expect after_ending([4], items) == "free free 15 gone"
}
