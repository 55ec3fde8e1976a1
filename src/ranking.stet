// Ranks the contracts by what canceling each one, by itself, would save in the coming year.

import json { Json }
import ./comparison { Named, Year }
import ./household { Item }

pub data Worthwhile is Json { id: Int, name: Text, saving_cents: Int, given_up: List<Named> }

// A contract whose saving isn't known until some essential items have priced replacements.
pub data Blocked is Json { id: Int, name: Text, unpriced: List<Named> }

pub data Ranking is Json { worthwhile: List<Worthwhile>, blocked: List<Blocked> }

pub fn rank(items: [Item], year: Year) -> Ranking {
  // Each entry is a contract, with the saving of its own comparison.
  claim every entry in result.worthwhile {
    entry.saving_cents > 0 and any item in items {
      item.id == entry.id and saving_on(item, year) == entry.saving_cents
    }
  }

  // None that saves money is left out.
  claim every item in items {
    if saving_on(item, year) is some(cents) and cents > 0 {
      any entry in result.worthwhile { entry.id == item.id }
    }
  }

  claim every at in 1..result.worthwhile.size {
    result.worthwhile[at - 1].saving_cents >= result.worthwhile[at].saving_cents
  }

  var worthwhile = List<Worthwhile>(), blocked = List<Blocked>()
  for item in items {
    if item.terms is not :contract(_) { continue }
    match year.compare(Set.of([item.id])) {
      :compared(comparison) => if comparison.saving_cents > 0 {
        worthwhile.push(Worthwhile {
          id: item.id,
          name: item.name,
          saving_cents: comparison.saving_cents,
          given_up: comparison.given_up,
        })
      }
      :unpriced(unpriced) => blocked.push(Blocked { id: item.id, name: item.name, unpriced })
    }
  }

  worthwhile.sort_by(entry => (-entry.saving_cents, entry.given_up.size))
  Ranking { worthwhile, blocked }
}

spec fn saving_on(item: Item, year: Year) -> Int? {
  if item.terms is :contract(_) and year.compare(Set.of([item.id])) is :compared(comparison) {
    comparison.saving_cents
  } else {
    none
  }
}
