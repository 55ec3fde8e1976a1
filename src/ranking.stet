// Ranks the contracts by what canceling each one, by itself, would save in the coming year.

import json { Json }
import ./calendar { Elapsed }
import ./comparison { Outcome, RunningOut, Year }
import ./household { Item, Named }

pub data Worthwhile is Json { id: Int, name: Text, saving_cents: Int, given_up: List<Named> }

// A contract whose saving isn't known until some essential items have priced replacements.
pub data Blocked is Json { id: Int, name: Text, unpriced: List<Named> }

pub data Ranking is Json {
  worthwhile: List<Worthwhile>,
  blocked: List<Blocked>,
  running_out: List<RunningOut>,
}

pub fn rank(year: Year) -> Ranking {
  // Each entry is a contract, with what its own comparison says.
  claim every entry in result.worthwhile {
    any item in year.home.items { entry.describes(item, year) }
  }

  claim every entry in result.blocked {
    any item in year.home.items { entry.describes(item, year) }
  }

  // None that saves money is left out, and nor is any whose saving isn't known.
  claim every item in year.home.items {
    if outcome_of(item, year) is some(:compared(comparison)) and comparison.saving_cents > 0 {
      any entry in result.worthwhile { entry.id == item.id }
    }
  }

  claim every item in year.home.items {
    if outcome_of(item, year) is some(:unpriced(_)) {
      any entry in result.blocked { entry.id == item.id }
    }
  }

  // No contract is listed twice, in one list or across the two.
  claim result.worthwhile.all_distinct(entry => entry.id)
  claim result.blocked.all_distinct(entry => entry.id)
  claim every entry in result.worthwhile {
    every other in result.blocked { entry.id != other.id }
  }

  // The best is first, and in a tie, whichever gives up fewer things.
  claim every at in 1..result.worthwhile.size {
    (better, worse) = (result.worthwhile[at - 1], result.worthwhile[at])
    better.saving_cents > worse.saving_cents
      or (better.saving_cents == worse.saving_cents and better.given_up.size <= worse.given_up.size)
  }

  claim result.running_out == year.running_out

  var worthwhile = List<Worthwhile>(), blocked = List<Blocked>()
  for at, item in year.home.items {
    invariant every entry in worthwhile {
      any done in year.home.items[..at] { entry.describes(done, year) }
    }

    invariant every entry in blocked {
      any done in year.home.items[..at] { entry.describes(done, year) }
    }

    invariant worthwhile.all_distinct(entry => entry.id)
    invariant blocked.all_distinct(entry => entry.id)

    if item.terms is not :contract(_) { continue }
    match year.compare(notice_now(item)) {
      :compared(comparison) => if comparison.saving_cents > 0 {
        worthwhile.push(Worthwhile {
          id: item.id,
          name: item.name,
          saving_cents: comparison.saving_cents,
          given_up: comparison.given_up,
        })
      }
      :unpriced(unpriced) => blocked.push(Blocked { id: item.id, name: item.name, unpriced })
    }
  }

  // The sort is stable, so any other tie stays in the household's order, as all of `blocked` does.
  worthwhile.sort_by(entry => (-entry.saving_cents, entry.given_up.size))
  Ranking { worthwhile, blocked, running_out: year.running_out }
}

fn notice_now(item: Item) -> Map<Int, Elapsed> {
  claim every id: Int {
    result.get(id) == if id == item.id { some(0) } else { none }
  }

  Map.of_pairs([(item.id, Elapsed(0))])
}

spec fn outcome_of(item: Item, year: Year) -> Outcome? {
  if item.terms is :contract(_) { year.compare(notice_now(item)) } else { none }
}

spec fn Worthwhile.describes(self, item: Item, year: Year) -> Bool {
  @id == item.id
    and @name == item.name
    and outcome_of(item, year) is some(:compared(comparison))
    and @saving_cents == comparison.saving_cents
    and @saving_cents > 0
    and @given_up == comparison.given_up
}

spec fn Blocked.describes(self, item: Item, year: Year) -> Bool {
  @id == item.id
    and @name == item.name
    and outcome_of(item, year) is some(:unpriced(unpriced))
    and @unpriced == unpriced
}
