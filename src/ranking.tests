import random
import sim
import time { YearMonth }
import ./household { Household }
import ./model
import ./samples { contract, discounted, essential, january, month, perk, priced, used }

fn ranking_of(items: List<Item>, start: YearMonth = january()) -> Ranking {
  home = Household { items }
  rank(Year(home, start) else panic("that year is in the calendar"))
}

fn savings(ranking: Ranking) -> List<(Int, Int)> {
  ranking.worthwhile.map(entry => (entry.id, entry.saving_cents))
}

test "the ranking goes by what's really saved, and not by price" {
  ranking = ranking_of([contract(1, 90), priced(used(perk(2, [1])), 80), contract(3, 20)])
  expect savings(ranking) == [(3, 240), (1, 120)]
}

test "a cancellation that saves nothing, or costs more, isn't worthwhile" {
  ranking = ranking_of([
    priced(used(contract(1, 50)), 50),
    contract(2, 10),
    discounted(priced(used(contract(3, 50)), 90), :cents(20), [2]),
  ])
  expect ranking == Ranking { worthwhile: [], blocked: [], running_out: [] }
}

test "in a tie, whichever gives up less comes first, and then the older" {
  ranking = ranking_of([used(contract(1, 10)), contract(2, 10), contract(3, 10)])
  expect savings(ranking) == [(2, 120), (3, 120), (1, 120)]
}

test "a contract that something essential hangs on is listed apart, with what needs a price" {
  ranking = ranking_of([contract(1, 90), essential(perk(2, [1])), contract(3, 20)])
  expect savings(ranking) == [(3, 240)]
  expect ranking.blocked
    == [Blocked { id: 1, name: "contract 1", unpriced: [Named { id: 2, name: "perk 2" }] }]
}

expect ranking_of([]) == Ranking { worthwhile: [], blocked: [], running_out: [] }

test "an essential that runs out anyway blocks only its own contract, once" {
  video = essential(perk(3, [1], month("2027-06")))
  ranking = ranking_of([contract(1, 90), contract(2, 0), video])
  expect ranking.worthwhile.is_empty()
  expect ranking.blocked.map(entry => (entry.id, entry.unpriced.size)) == [(1, 1)]
}

test "the whole ranking is that of a plain model, from any month" (seed: sim.Seed) {
  var rng = random.new(seed)
  for _ in 0..50 {
    start = model.any_start(edit rng)
    items = model.any_items(edit rng, start)
    expect json.encode(ranking_of(items, start)) == json.encode(model.rank(items, start))
  }
}
