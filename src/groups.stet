// Splits a household into groups, so that what's canceled in one can't change another's bills.

import ./household { Household, Item }

// A group is everything that's joined by links, in either direction and at any depth. Each has its
// items in the household's order.
pub fn groups_of(home: Household) -> List<Household> {
  // Items that are known to be joined have the same label.
  var labels = List.filled_by(home.items.size, at => at)
  places = Map.of(labels, at => (home.items[at].id, at))
  for at, item in home.items {
    for source in links_of(item) {
      join(edit labels, at, places.get(source) else panic("a source is one of the family's items"))
    }
  }

  var members = Map<Int, List<Item>>()
  for at, item in home.items { members.get_or_insert(labels[at], []).push(item) }
  members.map((_, items) => Household { items })
}

// The sources of a perk, or of a contract's discounts, whatever their dates.
fn links_of(item: Item) -> List<Int> {
  match item.terms {
    :perk(condition) => condition.sources
    :contract(contract) => contract.discounts.flat_map(discount => discount.condition.sources)
  }
}

fn join(edit labels: List<Int>, first: Int, second: Int) {
  (kept, dropped) = (labels[first], labels[second])
  if kept == dropped { return }
  for edit label in labels {
    if label == dropped { label = kept }
  }
}
