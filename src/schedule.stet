// Chooses the month in which each of a few contracts ends, so that the year costs least.
//
// A month's bill depends on which contracts have ended, and not on when they did. So of all the
// ways to have ended the same ones by some month, only the best can be part of the best year. For
// ten contracts that leaves 1,024 schedules to carry forward, out of 13 to the tenth power.

part proofs/schedule

import ./calendar { Elapsed, months_in_year }
import ./household { Cents }

// A contract's first unbilled month. One that isn't canceled has `no_end`, which is latest of all.
pub type EndMonth = Int where 0 <= it <= no_end
pub const no_end = months_in_year

// A combination of canceled contracts. It says of each, in order, whether it has ended.
pub type Combination = List<Bool>

// What one month can cost. Anything that has no price here isn't allowed.
pub data MonthCosts {
  fees: List<Cents?>,  // For each contract, what's due if this is its first unbilled month.
  bills: Map<Combination, Int>,  // These leave out the fees.
}

// `ends` has the oldest contract's first, and `cents` is the cost of the months so far.
pub data Schedule { ends: List<EndMonth>, cents: Int }

// In a tie, the later end wins, for the oldest contract that the two treat differently.
fn Schedule.beats(self, other: Schedule) -> Bool {
  @cents < other.cents or (@cents == other.cents and @ends > other.ends)
}

// Returns none if no schedule is allowed.
pub fn cheapest(count: Size, year: [MonthCosts]) -> Schedule? {
  require year.size == months_in_year, every costs in year { costs.fees.size == count }
  claim if result is some(chosen) {
    chosen.ends.size == count and cost(chosen.ends, year) == chosen.cents
  }

  // No schedule that's allowed costs less.
  claim every ends: List<EndMonth> {
    if ends.size == count and cost(ends, year) is some(cents) {
      result is some(chosen) and chosen.cents <= cents
    }
  }

  var best = Map<Combination, Schedule>()
  keep_if_best(edit best, Schedule { ends: List.filled(count, EndMonth(no_end)), cents: 0 })
  for month, costs in year {
    invariant are_best(best, count, year, month, 0)

    for at, fee in costs.fees {
      // Contracts get their turns one at a time, which still lets any set of them end together.
      invariant are_best(best, count, year, month, at)

      spec before = best
      if fee is some(cents) { try_ending(edit best, at, month, cents) }
      proof after_endings(before, best, count, year, month, at)
    }

    spec unbilled = best
    best = billed(best, costs.bills)
    proof after_bill(unbilled, best, count, year, month)
  }

  var winner: Schedule? = none
  for _, schedule in best {
    invariant if winner is some(chosen) {
      any _, each in best { each == chosen }
    }

    invariant every combination, each in best {
      _rest.has(combination) or (winner is some(chosen) and chosen.cents <= each.cents)
    }

    if winner is some(other) and not schedule.beats(other) { continue }
    winner = schedule
  }

  winner
}

// Keeps the schedule if it beats the best so far that has ended the same contracts.
fn keep_if_best(edit best: Map<Combination, Schedule>, take schedule: Schedule) {
  claim has_as_cheap(best, combination_of(schedule.ends), schedule.cents)
  claim every combination, each in old best { has_as_cheap(best, combination, each.cents) }
  claim every combination, each in best {
    (old best).get(combination) == each
      or (each == schedule and combination == combination_of(each.ends))
  }

  combination = schedule.ends.map(end => end != no_end)
  if best.get(combination) is some(other) and not schedule.beats(other) { return }
  best[combination] = schedule
}

// Tries each schedule in which this contract is still running again, with it ended in this month.
fn try_ending(edit best: Map<Combination, Schedule>, at: Size, month: Elapsed, fee: Cents) {
  claim has_endings(best, old best, at, month, fee)

  schedules = best.values()
  for done, schedule in schedules {
    invariant every each in schedules[..done] { has_ending(best, each, at, month, fee) }

    if schedule.ends[at] == no_end {
      var ends = copy schedule.ends
      ends[at] = month
      keep_if_best(edit best, Schedule { ends, cents: schedule.cents + fee })
    }
  }
}

// Adds a month's bill to each schedule, and drops those that the month doesn't allow.
fn billed(
  best: Map<Combination, Schedule>,
  bills: Map<Combination, Int>,
) -> Map<Combination, Schedule> {
  claim is_billed(result, best, bills)

  var allowed = Map<Combination, Schedule>()
  for combination, schedule in best {
    if bills.get(combination) is some(cents) {
      allowed[combination] = Schedule { ..schedule, cents: schedule.cents + cents }
    }
  }

  allowed
}

// Every way that some of this many contracts could have ended.
pub fn every_combination(count: Size) -> List<Combination> {
  claim every combination: Combination { result.has(combination) == (combination.size == count) }

  var all: List<Combination> = [[]]
  for done in 0..count {
    invariant every combination: Combination { all.has(combination) == (combination.size == done) }

    prove every combination: Combination {
      if combination.size == done + 1 {
        all.has(combination[..done]) and combination == combination[..done] + [combination[done]]
      }
    }

    all = all.flat_map(shorter => [shorter + [false], shorter + [true]])
  }

  all
}
