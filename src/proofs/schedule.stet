// The terms and lemmas for the proof that no schedule is cheaper.
part of schedule

// The year's bills and fees, or none if one of them isn't allowed.
spec fn cost(ends: [EndMonth], year: [MonthCosts]) -> Int? { spent(ends, year, months_in_year, 0) }

// What the months before `month` cost, plus that month's fees for the first `at` contracts.
spec fn spent(ends: [EndMonth], year: [MonthCosts], month: Int, at: Int) -> Int? {
  decreases (max(month, 0), max(at, 0))

  if at > 0 {
    before = try spent(ends, year, month, at - 1)
    if (try ends.get(at - 1)) != month { return before }
    fee = try (try year.get(month)).fees.get(at - 1)
    return before + try fee
  }

  if month <= 0 { return 0 }
  bill = try (try year.get(month - 1)).bills.get(combination_by(ends, month, 0))
  bill + try spent(ends, year, month - 1, ends.size)
}

spec fn combination_of(ends: [EndMonth]) -> [Bool] { ends.map(end => end != no_end) }

// Which contracts have ended by that point in the search.
spec fn combination_by(ends: [EndMonth], month: Int, at: Int) -> [Bool] {
  claim result.size == ends.size
  claim every i in 0..ends.size {
    result[i] == (ends[i] < month or (ends[i] == month and i < at))
  }

  range_list(0, ends.size).map(i => ends[i] < month or (ends[i] == month and i < at))
}

spec fn has_as_cheap(best: Map<Combination, Schedule>, combination: [Bool], cents: Int) -> Bool {
  best.get(combination) is some(schedule) and schedule.cents <= cents
}

spec fn Schedule.is_right(
  self,
  combination: [Bool],
  count: Int,
  year: [MonthCosts],
  month: Int,
  at: Int,
) -> Bool {
  @ends.size == count
    and combination == combination_of(@ends)
    and combination == combination_by(@ends, month, at)
    and spent(@ends, year, month, at) == @cents
}

// Each of `best` has its true cost so far, and no schedule that has ended the same ones costs less.
spec fn are_best(
  best: Map<Combination, Schedule>,
  count: Int,
  year: [MonthCosts],
  month: Int,
  at: Int,
) -> Bool {
  (every combination, each in best { each.is_right(combination, count, year, month, at) })
    and every ends: List<EndMonth> {
      if ends.size == count and spent(ends, year, month, at) is some(cents) {
        has_as_cheap(best, combination_by(ends, month, at), cents)
      }
    }
}

spec fn Schedule.is_ending_of(self, earlier: Schedule, at: Int, month: EndMonth, fee: Int) -> Bool {
  0 <= at < earlier.ends.size
    and earlier.ends[at] == no_end
    and @ends == earlier.ends.with_item_at(at, month)
    and @cents == earlier.cents + fee
}

spec fn has_ending(
  best: Map<Combination, Schedule>,
  earlier: Schedule,
  at: Int,
  month: EndMonth,
  fee: Int,
) -> Bool {
  if 0 <= at < earlier.ends.size and earlier.ends[at] == no_end {
    has_as_cheap(best, combination_of(earlier.ends.with_item_at(at, month)), earlier.cents + fee)
  } else {
    true
  }
}

spec fn has_endings(
  after: Map<Combination, Schedule>,
  before: Map<Combination, Schedule>,
  at: Int,
  month: EndMonth,
  fee: Int,
) -> Bool {
  (every combination, each in before {
    has_as_cheap(after, combination, each.cents) and has_ending(after, each, at, month, fee)
  })
    and every combination, each in after {
      before.get(combination) == each
        or (combination == combination_of(each.ends)
          and any _, earlier in before { each.is_ending_of(earlier, at, month, fee) })
    }
}

spec fn is_billed(
  after: Map<Combination, Schedule>,
  before: Map<Combination, Schedule>,
  bills: Map<Combination, Int>,
) -> Bool {
  every combination: Combination {
    if before.get(combination) is some(earlier) and bills.get(combination) is some(bill) {
      after.get(combination) is some(each)
        and each.ends == earlier.ends
        and each.cents == earlier.cents + bill
    } else {
      not after.has(combination)
    }
  }
}

// What's been spent doesn't depend on the ends that are still to come.
proof fn same_so_far(
  first: [EndMonth],
  second: [EndMonth],
  year: [MonthCosts],
  month: Int,
  at: Int,
) {
  require first.size == second.size, 0 <= month, 0 <= at <= first.size
  require every i in 0..first.size {
    first[i] == second[i]
      or (not combination_by(first, month, at)[i] and not combination_by(second, month, at)[i])
  }

  decreases (month, at)
  claim spent(first, year, month, at) == spent(second, year, month, at)

  if at > 0 {
    same_so_far(first, second, year, month, at - 1)
  } else if month > 0 {
    same_so_far(first, second, year, month - 1, first.size)
  }
}

proof fn after_endings(
  before: Map<Combination, Schedule>,
  after: Map<Combination, Schedule>,
  count: Int,
  year: [MonthCosts],
  month: Elapsed,
  at: Int,
) {
  require year.size == months_in_year, year[month].fees.size == count, 0 <= at < count
  require are_best(before, count, year, month, at)
  require if year[month].fees[at] is some(fee) {
    has_endings(after, before, at, month, fee)
  } else {
    identical(after, before)
  }

  claim are_best(after, count, year, month, at + 1)

  prove every combination, each in before {
    each.is_right(combination, count, year, month, at + 1)
  } by {
    prove combination_of(each.ends)[at] == combination_by(each.ends, month, at)[at]
  }

  prove every combination, each in after {
    each.is_right(combination, count, year, month, at + 1)
  } by {
    if year[month].fees[at] is some(fee) {
      prove every key, earlier in before {
        if each.is_ending_of(earlier, at, month, fee) {
          each.is_right(combination_of(each.ends), count, year, month, at + 1)
        }
      } by {
        same_so_far(each.ends, earlier.ends, year, month, at)
      }
    }
  }
}

proof fn after_bill(
  before: Map<Combination, Schedule>,
  after: Map<Combination, Schedule>,
  count: Int,
  year: [MonthCosts],
  month: Elapsed,
) {
  require year.size == months_in_year, count >= 0
  require are_best(before, count, year, month, count), is_billed(after, before, year[month].bills)
  claim are_best(after, count, year, month + 1, 0)
}
