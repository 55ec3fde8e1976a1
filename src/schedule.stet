// Chooses the month in which each of a few contracts ends, so that the year costs least.
//
// A month's bill depends on which contracts have ended, and not on when they did. So of all the
// ways to have ended the same ones by some month, only the best can be part of the best year. For
// ten contracts that leaves 1,024 schedules to carry forward, out of 13 to the tenth power.

part proofs/schedule

import ./calendar { Elapsed, months_in_year }
import ./household { Cents }

// A contract's first unbilled month. One that isn't canceled has `no_end`, which is latest of all.
pub type End = Int where 0 <= it <= no_end
pub const no_end = months_in_year

// For each contract, whether it has ended.
pub type Ended = List<Bool>

// What one month can cost. Anything that has no price here isn't allowed.
pub data MonthCosts {
  fees: List<Cents?>,      // For each contract, what's due if this is its first unbilled month.
  bills: Map<Ended, Int>,  // These leave out the fees.
}

// `ends` has the oldest contract's first, and `cents` is the cost of the months so far.
pub data Schedule { ends: List<End>, cents: Int }

// In a tie, the later end wins, for the oldest contract that the two treat differently.
fn Schedule.beats(self, other: Schedule) -> Bool {
  @cents < other.cents or (@cents == other.cents and @ends > other.ends)
}

// Returns none if no schedule is allowed.
pub fn cheapest(count: Size, year: [MonthCosts]) -> Schedule? {
  require year.size == months_in_year, every costs in year { costs.fees.size == count }
  claim if result is some(chosen) {
    chosen.ends.size == count and cost(chosen.ends, year) == chosen.cents
  }

  // No schedule that's allowed costs less.
  claim every ends: List<End> {
    if ends.size == count and cost(ends, year) is some(cents) {
      result is some(chosen) and chosen.cents <= cents
    }
  }

  var best = Map<Ended, Schedule>()
  keep_if_best(edit best, Schedule { ends: List.filled(count, End(no_end)), cents: 0 })
  for month, costs in year {
    invariant are_best(best, count, year, month, 0)

    for at, fee in costs.fees {
      // Contracts get their turns one at a time, which still lets any set of them end together.
      invariant are_best(best, count, year, month, at)

      spec before = best
      if fee is some(cents) { try_ending(edit best, at, month, cents) }
      proof after_endings(before, best, count, year, month, at)
    }

    spec unbilled = best
    best = billed(best, costs.bills)
    proof after_bill(unbilled, best, count, year, month)
  }

  var winner: Schedule? = none
  for _, schedule in best {
    invariant if winner is some(chosen) {
      any _, each in best { each == chosen }
    }

    invariant every ended, each in best {
      _rest.has(ended) or (winner is some(chosen) and chosen.cents <= each.cents)
    }

    if winner is some(other) and not schedule.beats(other) { continue }
    winner = schedule
  }

  winner
}

// Keeps the schedule if it beats the best so far that has ended the same contracts.
fn keep_if_best(edit best: Map<Ended, Schedule>, take schedule: Schedule) {
  claim has_as_cheap(best, ended_in(schedule.ends), schedule.cents)
  claim every ended, each in old best { has_as_cheap(best, ended, each.cents) }
  claim every ended, each in best {
    (old best).get(ended) == each or (each == schedule and ended == ended_in(each.ends))
  }

  ended = schedule.ends.map(end => end != no_end)
  if best.get(ended) is some(other) and not schedule.beats(other) { return }
  best[ended] = schedule
}

// Tries each schedule in which this contract is still running again, with it ended in this month.
fn try_ending(edit best: Map<Ended, Schedule>, at: Size, month: Elapsed, fee: Cents) {
  claim has_endings(best, old best, at, month, fee)

  schedules = best.values()
  for done, schedule in schedules {
    invariant every each in schedules[..done] { has_ending(best, each, at, month, fee) }

    if schedule.ends[at] == no_end {
      var ends = copy schedule.ends
      ends[at] = month
      keep_if_best(edit best, Schedule { ends, cents: schedule.cents + fee })
    }
  }
}

// Adds a month's bill to each schedule, and drops those that the month doesn't allow.
fn billed(best: Map<Ended, Schedule>, bills: Map<Ended, Int>) -> Map<Ended, Schedule> {
  claim is_billed(result, best, bills)

  var allowed = Map<Ended, Schedule>()
  for ended, schedule in best {
    if bills.get(ended) is some(cents) {
      allowed[ended] = Schedule { ..schedule, cents: schedule.cents + cents }
    }
  }

  allowed
}

// Every way that some of this many contracts could have ended.
pub fn every_ended(count: Size) -> List<Ended> {
  claim every ended: Ended { result.has(ended) == (ended.size == count) }

  var all: List<Ended> = [[]]
  for done in 0..count {
    invariant every ended: Ended { all.has(ended) == (ended.size == done) }

    prove every ended: Ended {
      if ended.size == done + 1 {
        all.has(ended[..done]) and ended == ended[..done] + [ended[done]]
      }
    }

    all = all.flat_map(some_ended => [some_ended + [false], some_ended + [true]])
  }

  all
}
