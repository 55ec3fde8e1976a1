// Follows perks from their sources, to any depth.

import time { YearMonth }
import ./household { Item }

// Whether having `source` gives the family `item` for free in this month.
pub spec fn comes_with(item: Item, source: Int, month: YearMonth) -> Bool {
  item.terms is :perk(condition) and condition.is_on_offer(month) and condition.sources.has(source)
}

// Each of `chain` is one of `items`, and comes with the one before it.
pub spec fn is_chain(chain: [Item], items: [Item], month: YearMonth) -> Bool {
  (every item in chain { items.has(item) })
    and every at in 1..chain.size { comes_with(chain[at], chain[at - 1].id, month) }
}

// The perks that each item qualifies the family for, in one month or whatever their dates.
pub type Chains { perks_of: Map<Int, List<Int>> }

pub spec fn Chains.links(self, source: Int, perk: Int) -> Bool {
  @perks_of.get(source) is some(perks) and perks.has(perk)
}

pub spec fn Chains.is_of(self, items: [Item], month: YearMonth) -> Bool {
  every source: Int, perk: Int {
    @links(source, perk)
      == any item in items { item.id == perk and comes_with(item, source, month) }
  }
}

pub fn Chains.new(items: [Item], month: YearMonth) -> Chains {
  claim result.is_of(items, month)

  var chains = Chains { perks_of: Map() }
  for item in items {
    if item.terms is :perk(condition) and condition.is_on_offer(month) {
      chains.add(item.id, condition.sources)
    }
  }

  chains
}

pub spec fn is_perk_of(item: Item, source: Int) -> Bool {
  item.terms is :perk(condition) and condition.sources.has(source)
}

pub fn Chains.ignoring_dates(items: [Item]) -> Chains {
  claim every source: Int, perk: Int {
    result.links(source, perk) == any item in items { item.id == perk and is_perk_of(item, source) }
  }

  var chains = Chains { perks_of: Map() }
  for item in items {
    if item.terms is :perk(condition) { chains.add(item.id, condition.sources) }
  }

  chains
}

fn Chains.add(edit self, id: Int, sources: [Int]) {
  claim every source: Int, perk: Int {
    @links(source, perk) == ((old self).links(source, perk) or (perk == id and sources.has(source)))
  }

  for at, each in sources {
    invariant every source: Int, perk: Int {
      @links(source, perk)
        == ((old self).links(source, perk) or (perk == id and sources[..at].has(source)))
    }

    @perks_of.get_or_insert(each, []).push(id)
  }
}

// No perk is missing from `held` that has a source in it.
pub spec fn Chains.is_complete(self, held: Set<Int>) -> Bool {
  every source: Int, perk: Int {
    if held.has(source) and @links(source, perk) { held.has(perk) }
  }
}

// The same, of a list, which unlike a Set is something that a proof can build.
pub spec fn Chains.is_complete_list(self, ids: [Int]) -> Bool {
  every source: Int, perk: Int {
    if ids.has(source) and @links(source, perk) { ids.has(perk) }
  }
}

// The items in `ring` have no sources but one another.
pub spec fn Chains.has_all_sources(self, ring: Set<Int>) -> Bool {
  every source: Int, perk: Int {
    if ring.has(perk) and @links(source, perk) { ring.has(source) }
  }
}

// Whoever has `start` has `perk`, which is either the same item or comes with it at some depth.
pub spec fn Chains.brings(self, start: Int, perk: Int) -> Bool {
  every held: Set<Int> {
    if @is_complete(held) and held.has(start) { held.has(perk) }
  }
}

pub spec fn Chains.has_source_in(self, held: Set<Int>, perk: Int) -> Bool {
  any source in held { @links(source, perk) }
}

// Adds `start` to `held`, along with all that comes with it.
pub fn Chains.follow(self, start: Int, edit held: Set<Int>) {
  claim held.has(start) and every id in old held { held.has(id) }
  claim if @is_complete(old held) { @is_complete(held) }
  claim every id in held { (old held).has(id) or @brings(start, id) }
  claim every id in held {
    (old held).has(id) or id == start or @has_source_in(held, id)
  }

  claim every ids: List<Int> {
    if @is_complete_list(ids) and ids.has(start) {
      every id in held { (old held).has(id) or ids.has(id) }
    }
  }

  claim every ring: Set<Int> {
    if @has_all_sources(ring) and not ring.has(start) {
      every id in ring { held.has(id) == (old held).has(id) }
    }
  }

  var waiting: List<Int> = [start]
  while waiting.pop() is some(id) {
    invariant held.has(start) or waiting.has(start)
    invariant every kept in old held { held.has(kept) }
    invariant every next in waiting { @brings(start, next) }
    invariant every found in held { (old held).has(found) or @brings(start, found) }
    invariant every next in waiting { next == start or @has_source_in(held, next) }
    invariant every found in held {
      (old held).has(found) or found == start or @has_source_in(held, found)
    }

    invariant if @is_complete(old held) {
      every source: Int, perk: Int {
        if held.has(source) and @links(source, perk) { held.has(perk) or waiting.has(perk) }
      }
    }

    invariant every ids: List<Int> {
      if @is_complete_list(ids) and ids.has(start) {
        (every next in waiting { ids.has(next) })
          and every found in held { (old held).has(found) or ids.has(found) }
      }
    }

    invariant every ring: Set<Int> {
      if @has_all_sources(ring) and not ring.has(start) {
        every member in ring {
          not waiting.has(member) and held.has(member) == (old held).has(member)
        }
      }
    }

    if held.add(id) and @perks_of.get(id) is some(perks) { waiting.extend(perks) }
  }
}

// Returns `starts`, and all that comes with any of them.
pub fn Chains.all_from(self, starts: [Item]) -> Set<Int> {
  claim @is_complete(result) and every start in starts { result.has(start.id) }
  claim every id in result {
    any start in starts { @brings(start.id, id) }
  }

  claim every id in result {
    @has_source_in(result, id) or any start in starts { start.id == id }
  }

  var held = Set<Int>()
  for start in starts {
    invariant every id in held {
      @has_source_in(held, id) or any each in starts { each.id == id }
    }

    @follow(start.id, edit held)
  }

  held
}

// Counts `start` and all that comes with it.
pub fn Chains.count_from(self, start: Int) -> Size {
  claim @brings_exactly(start, result)

  var held = Set<Int>()
  @follow(start, edit held)
  held.size
}

spec fn Chains.is_all_from(self, start: Int, held: Set<Int>) -> Bool {
  held.has(start) and @is_complete(held) and every id in held { @brings(start, id) }
}

pub spec fn Chains.brings_exactly(self, start: Int, count: Int) -> Bool {
  any held: Set<Int> { @is_all_from(start, held) and held.size == count }
}

// An item brings more than any of its perks does, unless that perk brings it back.
pub proof fn brings_more(chains: Chains, item: Int, count: Int, perk: Int, perk_count: Int) {
  require chains.brings_exactly(item, count), chains.brings_exactly(perk, perk_count)
  require chains.brings(item, perk)
  claim count > perk_count or (count == perk_count and chains.brings(perk, item))

  prove every all: Set<Int>, part: Set<Int> {
    if chains.is_all_from(item, all) and chains.is_all_from(perk, part) {
      all.size > part.size or (all.size == part.size and chains.brings(perk, item))
    }
  } by {
    prove all.has(perk)
    pigeonhole(part.keys(), id => id, all.keys())
    prove if all.size == part.size { part.has(item) }
  }
}
