// A slow, plain version of the comparison, the ranking, the plan and clearing away, which calls
// none of the real rules. It walks up from each item where they walk down, and it tries every set
// of replacements, and of free contracts to bill, where they choose one. It has its own records for
// the replies, so comparing JSON checks the API's names too.

import format { Flat }
import json { Json }
import random
import time { YearMonth }
import ./household {
  Cents, Condition, Contract, Discount, Hundredths, Item, Months, Need, Percent, Replacement,
}

// ## Replies

pub data Named is Json { id: Int, name: Text }
pub data Line is Json { id: Int, name: Text, charge: Text, discount_cents: Int, cents: Int }
pub data Bill is Json { total_cents: Int, lines: List<Line> }
pub data Loss is Json { id: Int, name: Text, need: Text, is_replaced: Bool }
pub data RunningOut is Json { id: Int, name: Text, month: Text }

pub data Month is Json {
  month: Text,
  saving_cents: Int,
  if_kept: Bill,
  if_canceled: Bill,
  lost: List<Loss>,
  lost_discounts: List<Named>,
}

pub data Comparison is Json {
  saving_cents: Int = 0,
  if_kept_cents: Int = 0,
  if_canceled_cents: Int = 0,
  given_up: List<Named> = [],
  running_out: List<RunningOut> = [],
  months: List<Month> = [],
}

pub type Outcome = compared(Comparison) | unpriced(List<Named>)
pub Outcome is Json

pub data Worthwhile is Json { id: Int, name: Text, saving_cents: Int, given_up: List<Named> }
pub data Blocked is Json { id: Int, name: Text, unpriced: List<Named> }

pub data Ranking is Json {
  worthwhile: List<Worthwhile>,
  blocked: List<Blocked>,
  running_out: List<RunningOut>,
}

// Notice on a contract, which is given once this many of the year's months have passed.
pub data Cancel { id: Int, wait: Int = 0 }

// The older of two items is the one that's earlier in `items`.
pub fn compare(items: [Item], canceled: [Cancel], start: YearMonth) -> Outcome {
  var year = Comparison { running_out: running_out(items, start) }, unpriced = List<Named>()
  for elapsed in all_months(items, canceled, start) {
    before = cheapest(items, [], start, elapsed)
    after = cheapest(items, canceled, start, elapsed)
    for item in items.filter(item => before.has(item) and not after.has(item)) {
      named = Named { id: item.id, name: item.name }
      if item.need == :essential { unpriced.push_unique(named) }
      if item.need == :used and elapsed < 12 { year.given_up.push_unique(named) }
    }

    if elapsed >= 12 { continue }
    month = compare_month(before, after)
    year.saving_cents += month.saving_cents
    year.if_kept_cents += month.if_kept.total_cents
    year.if_canceled_cents += month.if_canceled.total_cents
    year.months.push(month)
  }

  if unpriced.is_empty() { :compared(year) } else { :unpriced(unpriced) }
}

// The year's months, and then each in which a perk has just run out or a canceled contract has just
// ended. In any other month, however late, the family has what it had in the one before.
fn all_months(items: [Item], canceled: [Cancel], start: YearMonth) -> List<Int> {
  changes = items.filter_map(item => match item.terms {
    :perk(condition) =>
      months_since_year_0(try condition.last_month) + 1 - months_since_year_0(start)
    :contract(contract) =>
      (try canceled.first_where(each => each.id == item.id)).wait + contract.notice_months
  })

  List.filled_by(12, elapsed => Int(elapsed)) + changes.filter(elapsed => elapsed >= 12).sorted()
}

pub fn ends_in_year(items: [Item], cancel: Cancel) -> Bool {
  items.any(item => {
    item.id == cancel.id
      and item.terms is :contract(contract)
      and cancel.wait + contract.notice_months <= 11
  })
}

fn running_out(items: [Item], start: YearMonth) -> List<RunningOut> {
  var found = List<RunningOut>()
  for item in items.filter(item => item.need == :essential and item.replacement is none) {
    for elapsed in 0..12 {
      world = cheapest(items, [], start, elapsed)
      if not world.has(item) {
        found.push(RunningOut { id: item.id, name: item.name, month: world.month() })
        break
      }
    }
  }

  found
}

fn compare_month(before: World, after: World) -> Month {
  var lost = List<Loss>(), lost_discounts = List<Named>()
  for item in before.items {
    if before.has_original(item) and not after.has_original(item) {
      is_replaced = after.bought.has(item.id)
      lost.push(Loss { id: item.id, name: item.name, need: item.need.name, is_replaced })
    }

    if item.terms is :contract(contract) and after.is_paying(item.id, contract) {
      for discount in contract.discounts {
        if before.gets(item.id, discount) and not after.gets(item.id, discount) {
          lost_discounts.push(Named { id: discount.id, name: discount.name })
        }
      }
    }
  }

  (if_kept, if_canceled) = (before.bill(), after.bill())
  Month {
    month: before.month(),
    saving_cents: if_kept.total_cents - if_canceled.total_cents,
    if_kept,
    if_canceled,
    lost,
    lost_discounts,
  }
}

pub fn rank(items: [Item], start: YearMonth) -> Ranking {
  var worthwhile = List<Worthwhile>(), blocked = List<Blocked>()
  for item in items.filter(item => item.terms is :contract(_)) {
    match compare(items, [Cancel { id: item.id }], start) {
      :unpriced(unpriced) => blocked.push(Blocked { id: item.id, name: item.name, unpriced })
      :compared(year) => if year.saving_cents >= 1 {
        place = worthwhile.count(older => {
          older.saving_cents > year.saving_cents
            or (older.saving_cents == year.saving_cents
              and older.given_up.size <= year.given_up.size)
        })

        worthwhile.insert(place, Worthwhile {
          id: item.id,
          name: item.name,
          saving_cents: year.saving_cents,
          given_up: year.given_up,
        })
      }
    }
  }

  Ranking { worthwhile, blocked, running_out: running_out(items, start) }
}

// How many contracts are billed to end a ring in the first month, if nothing is canceled.
pub fn count_billed(items: [Item], start: YearMonth) -> Int {
  cheapest(items, [], start, 0).billed.size
}

// ## The plan

pub data Notice is Json { id: Int, name: Text, month: Text, ends: Text, exit_fee_cents: Int }
pub data Plan is Json { comparison: Flat<Comparison>, notices: List<Notice> }

// Tries every month of notice for every contract, with no regard to groups.
pub fn plan(items: [Item], keep: [Int], may_lose: [Int], start: YearMonth) -> Plan {
  // The later that the oldest contract is given notice, the earlier a plan is here, and so on.
  var plans: List<List<Cancel>> = [[]]
  for item in items.filter(item => item.terms is :contract(_) and not keep.has(item.id)) {
    cancels = List
      .filled_by(12, wait => Cancel { id: item.id, wait })
      .reversed()
      .filter(cancel => ends_in_year(items, cancel))
    plans = plans.flat_map(older => [copy older] + cancels.map(cancel => older + [cancel]))
  }

  var known = Map<(Int, List<Int>), Int?>(), best = List<Cancel>(), least: Int? = none
  for canceled in plans {
    cents = cost_of(items, canceled, may_lose, start, edit known) else continue
    if least is some(so_far) and so_far <= cents { continue }
    (best, least) = (canceled, cents)
  }

  :compared(year) = compare(items, best, start) else panic("that plan was allowed")
  var notices = List<Notice>()
  for wait in 0..12 {
    for cancel in best.filter(each => each.wait == wait) {
      notices.push(notice_of(items, cancel, year))
    }
  }

  Plan { comparison: Flat(year), notices }
}

// Returns none if the plan isn't allowed. To save time, `known` has the months that were already
// worked out, by which contracts are past their notice and which have just ended.
fn cost_of(
  items: [Item],
  canceled: [Cancel],
  may_lose: [Int],
  start: YearMonth,
  edit known: Map<(Int, List<Int>), Int?>,
) -> Int? {
  var cents = 0
  for elapsed in all_months(items, canceled, start) {
    stages = items.map(item => {
      :contract(contract) = item.terms else return -1
      cancel = canceled.first_where(each => each.id == item.id) else return -1
      Int((elapsed - cancel.wait - contract.notice_months).sign())
    })

    cents += try known.get_or_insert_by((elapsed, stages), () => {
      (before, after) =
        (cheapest(items, [], start, elapsed), cheapest(items, canceled, start, elapsed))
      lost = items.filter(item => before.has(item) and not after.has(item))
      if elapsed >= 12 {
        return if lost.any(item => item.need == :essential) { none } else { 0 }
      }

      if lost.any(item => item.need != :unused and not may_lose.has(item.id)) { return none }
      after.bill().total_cents
    })
  }

  cents
}

// Its end and its fee are read from the bills.
fn notice_of(items: [Item], cancel: Cancel, year: Comparison) -> Notice {
  item = items.first_where(each => each.id == cancel.id) else panic("that's an item")
  ends = year.months.first_where(month => {
    not month.if_canceled.lines.any(each => each.id == item.id and each.charge == "contract")
  }) else panic("it ends within the year")

  fees = ends.if_canceled.lines.filter(each => each.id == item.id and each.charge == "exit_fee")
  Notice {
    id: item.id,
    name: item.name,
    month: year.months[cancel.wait].month,
    ends: ends.month,
    exit_fee_cents: fees.sum(fee => fee.cents),
  }
}

// ## Groups

// The ids of all that's joined to this item, in the order of `items`.
pub fn group_of(items: [Item], id: Int) -> List<Int> {
  var group = items.filter(item => item.id == id)
  for _ in items {
    group = items.filter(item => {
      group.any(member => member.id == item.id or names(item, member.id) or names(member, item.id))
    })
  }

  group.map(item => item.id)
}

fn names(item: Item, source: Int) -> Bool {
  match item.terms {
    :perk(condition) => condition.sources.has(source)
    :contract(contract) => contract.discounts.any(each => each.condition.sources.has(source))
  }
}

// ## Clearing away a contract

pub data Cleared is Json { perks: List<Named>, discounts: List<Named> }

pub fn clear_away(items: [Item], id: Int) -> Cleared {
  perks = items.filter(item => {
    item.id != id and Set.of(contracts_behind(items, item.id, [])) == Set.of([id])
  })

  var discounts = List<Named>()
  for item in items {
    :contract(contract) = item.terms else continue
    for discount in contract.discounts {
      sources = discount.condition.sources
      if item.id == id
          or sources.all(source => source == id or perks.any(perk => perk.id == source)) {
        discounts.push(Named { id: discount.id, name: discount.name })
      }
    }
  }

  Cleared {
    perks: perks.map(perk => Named { id: perk.id, name: perk.name }).sorted_by(perk => perk.id),
    discounts: discounts.sorted_by(discount => discount.id),
  }
}

// The items as they are once the contract has been cleared away.
pub fn left_after(items: [Item], id: Int) -> List<Item> {
  cleared = clear_away(items, id)
  gone = cleared.perks.map(perk => perk.id) + [id]
  var left = items.filter(item => not gone.has(item.id))
  for edit item in left {
    match edit item.terms {
      :perk(condition) => condition.sources.retain(source => not gone.has(source))
      :contract(contract) => {
        contract.discounts.retain(discount => cleared.discounts.all(each => each.id != discount.id))
        for edit discount in contract.discounts {
          discount.condition.sources.retain(source => not gone.has(source))
        }
      }
    }
  }

  left
}

// The essentials with no price that clearing it away would take, now or in any later month.
pub fn lost_by_clearing(items: [Item], id: Int, now: YearMonth) -> List<Named> {
  left = left_after(items, id)
  var lost = List<Named>()
  for item in items.filter(item => item.need == :essential and item.replacement is none) {
    for elapsed in all_months(items, [], now) {
      is_kept = left.any(each => each.id == item.id) and cheapest(left, [], now, elapsed).has(item)
      if not is_kept and cheapest(items, [], now, elapsed).has(item) {
        lost.push_unique(Named { id: item.id, name: item.name })
      }
    }
  }

  lost
}

// The contract at the end of each path up through the sources. `asking` is the path so far.
fn contracts_behind(items: [Item], id: Int, asking: [Int]) -> List<Int> {
  if asking.has(id) { return [] }
  item = items.first_where(each => each.id == id) else panic("a source is an item")
  :perk(condition) = item.terms else return [id]
  condition.sources.flat_map(source => contracts_behind(items, source, asking + [id]))
}

// ## One month

type World {
  items: [Item],
  canceled: [Cancel],
  start: YearMonth,
  elapsed: Int,
  bought: List<Int>,
  billed: List<Int> = [],  // The contracts that would be free, but are billed to end a ring.
}

// Returns the ids of the items whose bits are set in `choice`.
fn chosen(items: [Item], choice: Int) -> List<Int> {
  var ids = List<Int>()
  for at, item in items {
    if ((choice >> at) & 1) == 1 { ids.push(item.id) }
  }

  ids
}

// Finds the cheapest way to have all that the family wants and has a price for. In a tie it buys
// the fewest things, and then the oldest.
fn cheapest(items: [Item], canceled: [Cancel], start: YearMonth, elapsed: Int) -> World {
  wanted = items.filter(item => item.need != :unused and item.replacement is not none)
  var enough = List<(Int, List<Int>)>()
  for choice in 0..(1 << wanted.size) {
    bought = chosen(wanted, choice)
    world = World { items, canceled, start, elapsed, bought }
    if wanted.all(item => world.has(item)) { enough.push((world.cost_of_replacements(), bought)) }
  }

  best = enough.min_by(((cents, bought)) => (cents, bought.size))
    else panic("buying everything always works")
  var world = World { items, canceled, start, elapsed, bought: best.1 }
  world.billed = world.choose_billed()
  world
}

fn World.cost_of_replacements(self) -> Int {
  @items
    .filter(item => @bought.has(item.id))
    .sum(item => Int(item.replacement?.monthly_cents else 0))
}

// Chooses some of the free contracts to bill, so that all the others lead back. The dearer and
// newer ones have the higher bits, so counting up spares those wherever it can.
fn World.choose_billed(self) -> List<Int> {
  free = @items.filter(item => @would_be_free(item)).sorted_by(full_price)
  for choice in 0..(1 << free.size) {
    tried = World { ..self, billed: chosen(free, choice) }
    if free.all(item => tried.leads_back(item.id, [])) { return tried.billed }
  }

  panic("billing them all always works")
}

fn full_price(item: Item) -> Int {
  if item.terms is :contract(contract) { contract.monthly_cents } else { 0 }
}

fn months_since_year_0(month: YearMonth) -> Int { month.year * 12 + month.month - 1 }

fn World.now(self) -> Int { months_since_year_0(@start) + @elapsed }

fn World.month(self) -> Text {
  "{(@now() / 12).zero_pad(4)}-{(@now() % 12 + 1).zero_pad(2)}"
}

fn World.has_original(self, item: Item) -> Bool { @has(item) and not @bought.has(item.id) }

fn World.has(self, item: Item) -> Bool { @bought.has(item.id) or @qualifies(item.id, []) }

fn World.is_over(self, last: YearMonth?) -> Bool {
  last is some(month) and months_since_year_0(month) < @now()
}

fn World.is_paying(self, id: Int, contract: Contract) -> Bool {
  since = @months_since_notice(id) else return true
  since < contract.notice_months
}

// It's negative while the notice is still to come.
fn World.months_since_notice(self, id: Int) -> Int? {
  cancel = try @canceled.first_where(each => each.id == id)
  @elapsed - cancel.wait
}

fn World.item(self, id: Int) -> Item {
  @items.first_where(item => item.id == id) else panic("a source is an item")
}

// `asking` has the perks that are waiting on this answer, which can't be their own reason.
fn World.qualifies(self, id: Int, asking: [Int]) -> Bool {
  if asking.has(id) { return false }
  item = @item(id)
  if @bought.has(id) and item.replacement?.keeps_perks == true { return true }
  match item.terms {
    :contract(contract) => @is_paying(id, contract)
    :perk(condition) => @meets(condition, asking + [id])
  }
}

fn World.meets(self, condition: Condition, asking: [Int]) -> Bool {
  not @is_over(condition.last_month) and condition.sources.any(id => @qualifies(id, asking))
}

fn World.would_be_free(self, item: Item) -> Bool {
  item.terms is :contract(contract)
    and @is_paying(item.id, contract)
    and contract.monthly_cents > 0
    and price_with(contract, discount => @meets(discount.condition, [])) == 0
}

// Whether the family pays for it, or has it through a payment or an introductory offer. As above,
// what's in `asking` can't be its own reason.
fn World.leads_back(self, id: Int, asking: [Int]) -> Bool {
  if asking.has(id) { return false }
  item = @item(id)
  if @bought.has(id) and item.replacement?.keeps_perks == true { return true }
  match item.terms {
    :perk(condition) => @has_backing(condition, asking + [id])
    :contract(contract) => if @would_be_free(item) and not @billed.has(id) {
      price_with(contract, discount => @is_backed(id, discount, asking)) == 0
    } else {
      @is_paying(id, contract)
    }
  }
}

fn World.has_backing(self, condition: Condition, asking: [Int]) -> Bool {
  not @is_over(condition.last_month) and condition.sources.any(id => @leads_back(id, asking))
}

fn World.is_backed(self, contract_id: Int, discount: Discount, asking: [Int]) -> Bool {
  condition = discount.condition
  is_introductory = condition.sources.has(contract_id) and not @is_over(condition.last_month)
  is_introductory or @has_backing(condition, asking + [contract_id])
}

fn World.gets(self, contract_id: Int, discount: Discount) -> Bool {
  if @billed.has(contract_id) { return @is_backed(contract_id, discount, []) }
  @meets(discount.condition, [])
}

fn World.bill(self) -> Bill {
  var lines = List<Line>()
  for item in @items {
    if item.terms is :contract(contract) {
      if @is_paying(item.id, contract) {
        cents = price_with(contract, discount => @gets(item.id, discount))
        lines.push(line(item, "contract", cents, contract.monthly_cents - cents))
      }

      is_leaving = @months_since_notice(item.id) == Int(contract.notice_months)
      if is_leaving
          and contract.exit_fee_cents != 0
          and not @is_over(contract.exit_fee_last_month) {
        lines.push(line(item, "exit_fee", contract.exit_fee_cents))
      }
    }

    if @bought.has(item.id) and item.replacement is some(bought) {
      lines.push(line(item, "replacement", bought.monthly_cents))
    }
  }

  Bill { total_cents: lines.sum(each => each.cents), lines }
}

fn line(item: Item, charge: Str, cents: Int, discount_cents: Int = 0) -> Line {
  Line { id: item.id, name: item.name, charge, discount_cents, cents }
}

fn price_with(contract: Contract, applies: fn(Discount) -> Bool) -> Int {
  var price: Int = contract.monthly_cents
  for discount in contract.discounts {
    if not applies(discount) { continue }
    price -= match discount.reduction {
      :cents(cents) => Int(cents)
      :percent(percent) =>
        Int(contract.monthly_cents).mul_div(percent.units, 10_000, :half_up) else panic("it fits")
    }
  }

  max(price, 0)
}

// ## Households to try
// They're small and densely linked, so that rings, ties and shared sources are common.

// The ids count from 0, and the items are in any order.
pub fn any_items(edit rng: random.Rng, start: YearMonth) -> List<Item> {
  ids = List.filled_by(Size(rng.between(1, 7)), id => Int(id))
  var items = List<Item>()
  for id in ids {
    var item = Item { id, name: "item {id}", terms: :perk(any_condition(edit rng, ids, start)) }
    if id == 0 or rng.chance(0.25) {
      var contract = any_contract(edit rng, start)
      for at in 0..rng.below(3) {
        contract.discounts.push(any_discount(edit rng, 100 + id * 10 + at, ids, start))
      }

      item.terms = :contract(contract)
    }

    item.need = any_need(edit rng)
    item.replacement = any_replacement(edit rng)
    items.push(item)
  }

  rng.shuffle(edit items)
  items
}

// Most of these are contracts, and many are free, so that rings overlap and feed one another.
pub fn any_rings(edit rng: random.Rng, start: YearMonth) -> List<Item> {
  ids = List.filled_by(Size(rng.between(4, 7)), id => Int(id))
  var items = List<Item>()
  for id in ids {
    // These are near it, which makes for several small rings.
    near = ids.filter(other => 1 <= (other - id).abs() <= 2)
    var item = Item { id, name: "item {id}", terms: :perk(any_condition(edit rng, near, start)) }
    if rng.chance(0.75) {
      var contract = any_contract(edit rng, start)
      if rng.chance(0.8) { contract.monthly_cents = Cents(rng.between(1, 4) * 500) }
      for at in 0..rng.between(2, 3) {
        var discount = any_discount(edit rng, 100 + id * 10 + at, ids, start)
        if rng.chance(0.9) {
          discount.reduction = all_or_half(edit rng)
          discount.condition = Condition { sources: [near[rng.below(near.size)]] }
        }

        contract.discounts.push(discount)
      }

      item.terms = :contract(contract)
    }

    item.need = any_need(edit rng)
    item.replacement = any_replacement(edit rng)
    items.push(item)
  }

  rng.shuffle(edit items)
  items
}

// These have several contracts, and trials that end around the end of the year or long after it.
// Some of their perks are essential and have no price, so that those are often lost late.
pub fn any_trials(edit rng: random.Rng, start: YearMonth) -> List<Item> {
  ids = List.filled_by(Size(rng.between(4, 7)), id => Int(id))
  contracts = rng.between(2, 3)
  var items = List<Item>()
  for id in ids {
    // Most sources are older, which makes for long chains.
    var condition =
      any_condition(edit rng, if rng.chance(0.8) { ids[..max(id, 1)] } else { ids }, start)
    condition.last_month = if rng.chance(0.4) {
      none
    } else {
      start.plus_months(rng.between(9, 30))
    }

    var item = Item { id, name: "item {id}", terms: :perk(condition) }
    if id < contracts {
      var contract = any_contract(edit rng, start)
      if rng.chance(0.2) { contract.notice_months = Months(rng.between(9, 30)) }
      item.terms = :contract(contract)
    }

    if id > contracts and rng.chance(0.5) {
      item.need = :essential
    } else if rng.chance(0.3) {
      item.need = any_need(edit rng)
      item.replacement = any_replacement(edit rng)
    }

    items.push(item)
  }

  rng.shuffle(edit items)
  items
}

fn all_or_half(edit rng: random.Rng) -> household.Reduction {
  if rng.chance(0.4) { :percent(100) } else { :percent(50) }
}

// It's any month of the year, and now and then at an end of the calendar.
pub fn any_start(edit rng: random.Rng) -> YearMonth {
  first = YearMonth { year: 2026, month: 1 }
  if rng.chance(0.05) { return YearMonth { year: 9999, month: 1 } }
  if rng.chance(0.05) { return YearMonth { year: 1, month: 12 } }
  first.plus_months(rng.below(48)) else panic("that's in the calendar")
}

// Half of these are given at once, and the rest in any month.
pub fn any_cancel(edit rng: random.Rng, id: Int) -> Cancel {
  Cancel { id, wait: if rng.chance(0.5) { 0 } else { rng.below(12) } }
}

// Keeps some of the contracts, and all but three at least, since `plan` tries 13 ways for each.
pub fn any_keep(edit rng: random.Rng, items: [Item]) -> List<Int> {
  var ids = items.filter(item => item.terms is :contract(_)).map(item => item.id)
  rng.shuffle(edit ids)
  ids.split_off(min(ids.size, if rng.chance(0.8) { 3 } else { rng.below(3) }))
}

pub fn any_may_lose(edit rng: random.Rng, items: [Item]) -> List<Int> {
  items.filter(item => item.need != :essential and rng.chance(0.3)).map(item => item.id)
}

pub fn any_need(edit rng: random.Rng) -> Need {
  Need.all[rng.weighted([2.0, 4.0, 2.0]) else panic("there are weights")]
}

pub fn any_replacement(edit rng: random.Rng) -> Replacement? {
  if rng.chance(0.3) { return none }
  Replacement { monthly_cents: any_price(edit rng), keeps_perks: rng.chance(0.7) }
}

// It has no discounts yet.
pub fn any_contract(edit rng: random.Rng, start: YearMonth) -> Contract {
  Contract {
    monthly_cents: Cents(any_price(edit rng) * 3),
    notice_months: Months(if rng.chance(0.3) { rng.below(14) } else { 0 }),
    exit_fee_cents: any_price(edit rng),
    exit_fee_last_month: any_last_month(edit rng, start),
  }
}

pub fn any_discount(edit rng: random.Rng, id: Int, ids: [Int], start: YearMonth) -> Discount {
  reduction: household.Reduction = if rng.chance(0.4) {
    all_or_half(edit rng)
  } else if rng.chance(0.5) {
    :cents(any_price(edit rng))
  } else {
    :percent(Percent(Hundredths.units(rng.between(0, 10_000))))
  }

  Discount { id, name: "discount {id}", reduction, condition: any_condition(edit rng, ids, start) }
}

pub fn any_condition(edit rng: random.Rng, ids: [Int], start: YearMonth) -> Condition {
  var sources = List<Int>()
  for _ in 0..rng.between(1, 3) { sources.push(ids[rng.below(ids.size)]) }
  Condition { sources, last_month: any_last_month(edit rng, start) }
}

fn any_price(edit rng: random.Rng) -> Cents { Cents(rng.below(6) * 333) }

fn any_last_month(edit rng: random.Rng, start: YearMonth) -> YearMonth? {
  if rng.chance(0.6) { return none }
  start.plus_months(rng.between(-2, 13))
}
