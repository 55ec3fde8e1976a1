// Finds the order in which contracts make one another free. It counts each deal once at most, so no
// order of the records makes it slow, as passing over the contracts until nothing changes would be.
part of rings

// A month's deals are numbered, one giveaway's after another's. The last two lists go by a
// giveaway's place among the items.
type Cascade {
  cents: List<Cents> = [],
  first_deal: List<Size> = [],
  deals_backed_by: List<BitSet> = [],
}

fn Cascade.new(giveaways: [Frozen<Giveaway>]) -> Cascade {
  var cascade = Cascade {}
  for giveaway in giveaways {
    cascade.first_deal.grow_to(giveaway.at + 1, 0)
    cascade.deals_backed_by.grow_to(giveaway.at + 1, BitSet())
  }

  for giveaway in giveaways {
    cascade.first_deal[giveaway.at] = cascade.cents.size
    for deal in giveaway.deals {
      for backer in giveaways {
        if deal.backers.has(backer.at) {
          cascade.deals_backed_by[backer.at].add(cascade.cents.size)
        }
      }

      cascade.cents.push(deal.cents)
    }
  }

  cascade
}

// Returns the indexes of those of `free` that aren't in `paid` but lead back to it, each after the
// ones that it needs.
fn Cascade.order(self, paid: BitSet, free: [Frozen<Giveaway>]) -> List<Int> {
  var found = List<Int>(), owed = List.filled(free.size, 0)

  // The deals that don't lead back yet, and the index in `free` that each belongs to.
  var waiting = BitSet(), owners = List.filled(@cents.size, 0)
  for index, giveaway in free {
    if paid.has(giveaway.at) { continue }
    owed[index] = giveaway.price
    for at, deal in giveaway.deals {
      if deal.leads_back(paid) {
        owed[index] -= deal.cents
      } else {
        waiting.add(@first_deal[giveaway.at] + at)
        owners[@first_deal[giveaway.at] + at] = index
      }
    }

    if owed[index] <= 0 { found.push(index) }
  }

  var done = 0, backed = BitSet()
  while done < found.size {
    backed.clear()
    backed.add_all(@deals_backed_by[free[found[done]].at])
    backed.retain_all(waiting)
    waiting.remove_all(backed)
    for deal in backed.iter() {
      owner = owners[deal]
      if 0 < owed[owner] <= @cents[deal] { found.push(owner) }
      owed[owner] -= @cents[deal]
    }

    done += 1
  }

  found
}
