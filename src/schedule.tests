import random
import sim

// Each month has the same bills, and nothing has a fee.
fn steady(count: Size, bill: fn(Combination) -> Int) -> List<MonthCosts> {
  bills = Map.of(every_combination(count), combination => (combination, bill(combination)))
  List.filled(12, MonthCosts { fees: List.filled(count, some(Cents(0))), bills })
}

expect every_combination(0).size == 1 and Set.of(every_combination(10)).size == 1024

test "nothing ends for no gain" {
  expect cheapest(2, steady(2, _ => 5)) == Schedule { ends: [no_end, no_end], cents: 60 }
}

test "two can end together, though neither may alone" {
  var year = steady(2, combination => if combination[0] { 0 } else { 5 })
  for edit costs in year {
    costs.bills.retain((combination, _) => combination[0] == combination[1])
  }

  expect cheapest(2, year) == Schedule { ends: [0, 0], cents: 0 }
}

test "in a tie, the oldest contract lasts longest" {
  year = steady(2, combination => if combination[0] == combination[1] { 5 } else { 4 })
  expect cheapest(2, year) == Schedule { ends: [no_end, 0], cents: 48 }
}

fn cost_of(ends: [EndMonth], year: [MonthCosts]) -> Int? {
  var cents = 0
  for month, costs in year {
    cents += try costs.bills.get(ends.map(end => end <= month))
    for at, end in ends {
      if end == month { cents += try costs.fees[at] }
    }
  }

  cents
}

// The prices are small, so that ties are common.
test "it's the best of all schedules, for any prices" (seed: sim.Seed) {
  var rng = random.new(seed)
  count = Size(rng.between(0, 3))
  year = List.filled_by(12, _ => MonthCosts {
    fees: List.filled_by(count, _ => if rng.chance(0.2) { none } else { Cents(rng.below(3)) }),
    bills: Map.of(
      every_combination(count).filter(_ => rng.chance(0.85)),
      combination => (combination, rng.below(3)),
    ),
  })

  all = List.filled_by(13.pow(count), number => {
    List.filled_by(count, at => EndMonth(no_end - number / 13.pow(count - 1 - at) % 13))
  })

  allowed = all.filter_map(ends => Schedule { ends, cents: try cost_of(ends, year) })
  expect cheapest(count, year) == allowed.min_by(schedule => schedule.cents)
}
