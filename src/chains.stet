// Follows perks from their sources, to any depth.

import time { YearMonth }
import ./household { Item }

// Whether having `source` gives the family `item` for free in this month.
pub spec fn comes_with(item: Item, source: Int, month: YearMonth) -> Bool {
  item.terms is :perk(condition) and condition.is_on_offer(month) and condition.sources.has(source)
}

// For one month, the perks that each item qualifies the family for.
pub type Chains { perks_of: Map<Int, List<Int>> }

pub spec fn Chains.links(self, source: Int, perk: Int) -> Bool {
  @perks_of.get(source) is some(perks) and perks.has(perk)
}

pub fn Chains.new(items: [Item], month: YearMonth) -> Chains {
  claim every source: Int, perk: Int {
    result.links(source, perk)
      == any item in items { item.id == perk and comes_with(item, source, month) }
  }

  var chains = Chains { perks_of: Map() }
  for item in items {
    if item.terms is :perk(condition) and condition.is_on_offer(month) {
      chains.add(item.id, condition.sources)
    }
  }

  chains
}

fn Chains.add(edit self, id: Int, sources: [Int]) {
  claim every source: Int, perk: Int {
    @links(source, perk) == ((old self).links(source, perk) or (perk == id and sources.has(source)))
  }

  for at, each in sources {
    invariant every source: Int, perk: Int {
      @links(source, perk)
        == ((old self).links(source, perk) or (perk == id and sources[..at].has(source)))
    }

    @perks_of.get_or_insert(each, []).push(id)
  }
}

// No perk is missing from `held` that has a source in it.
pub spec fn Chains.is_complete(self, held: Set<Int>) -> Bool {
  every source: Int, perk: Int {
    if held.has(source) and @links(source, perk) { held.has(perk) }
  }
}

// The items in `ring` have no sources but one another.
pub spec fn Chains.is_ring(self, ring: Set<Int>) -> Bool {
  every source: Int, perk: Int {
    if ring.has(perk) and @links(source, perk) { ring.has(source) }
  }
}

// Adds `start` to `held`, along with all that comes with it.
pub fn Chains.follow(self, start: Int, edit held: Set<Int>) {
  claim held.has(start) and every id in old held { held.has(id) }
  claim if @is_complete(old held) { @is_complete(held) }
  claim every ring: Set<Int> {
    if @is_ring(ring) and not ring.has(start) {
      every id in ring { held.has(id) == (old held).has(id) }
    }
  }

  var waiting: List<Int> = [start]
  while waiting.pop() is some(id) {
    invariant held.has(start) or waiting.has(start)
    invariant every kept in old held { held.has(kept) }
    invariant if @is_complete(old held) {
      every source: Int, perk: Int {
        if held.has(source) and @links(source, perk) { held.has(perk) or waiting.has(perk) }
      }
    }

    invariant every ring: Set<Int> {
      if @is_ring(ring) and not ring.has(start) {
        every member in ring {
          not waiting.has(member) and held.has(member) == (old held).has(member)
        }
      }
    }

    if held.add(id) and @perks_of.get(id) is some(perks) { waiting.extend(perks) }
  }
}

// Counts `start` and all that comes with it.
pub fn Chains.count_from(self, start: Int) -> Size {
  var held = Set<Int>()
  @follow(start, edit held)
  held.size
}
