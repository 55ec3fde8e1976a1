// Families that make random changes through the routes, checked against the plain model.
import random
import sim
import ../main { with_server }
import ./helpers/drawn_family

with main

// Two families take turns, so each also shows that the other's records don't reach its replies.
test "drawn families get the model's answers, as their records and marks change" (seed: sim.Seed) {
  set_time_limit(2m)
  with_server(() => {
    var rng = random.new(seed)
    var families = [drawn_family.found("ann", edit rng), drawn_family.found("zed", edit rng)]
    for _ in 0..4 {
      for edit family in families {
        for _ in 0..10 { family.change(edit rng) }
      }

      for family in families {
        family.check_savings(edit rng)
        family.check_plan(edit rng)
      }
    }

    for family in families { family.check_listings() }
    for edit family in families { family.clear_away(edit rng) }
    for family in families { family.check_listings() }
  })
}
