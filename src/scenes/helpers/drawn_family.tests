// A family that makes random changes through the routes, and keeps plain lists of what the server
// should then have. The model works out its savings from those lists alone.
import json
import random { Rng }
import time { YearMonth }
import ../../household { Condition, Discount, Item, Need }
import ../../model
import ./people { Person, sign_up }
import ./replies { list_of, object }
import ../../samples

data Deal { contract_id: Int, discount: Discount }
data Mark { item_id: Int, member_id: Int, need: Need }

// Each list has the oldest first. An item's need and discounts are only up to date in `household`.
pub type Family {
  start: YearMonth,
  parent: Person,
  others: List<Person>,
  items: List<Item> = [],
  deals: List<Deal> = [],
  marks: List<Mark> = [],
}

// The model tries every set of replacements, so a family has to stay small.
const max_items = 7

pub fn found(name: Str, edit rng: Rng) -> Family {
  parent = sign_up(name)
  others: List<Person> = [parent.add_member("kit"), parent.add_member("bo", "parent")]
  var family = Family { start: model.any_start(edit rng), parent, others }
  family.save_contract(none, edit rng)
  family
}

// ## Changes

table Change      | weight: F64 {
  add_contract    | 2.0
  add_perk        | 4.0
  add_discount    | 3.0
  edit_item       | 3.0
  edit_discount   | 2.0
  delete_item     | 3.0
  delete_discount | 1.0
  clear_away      | 1.0
  mark            | 9.0
  replace_member  | 1.0
}

pub fn Family.change(edit self, edit rng: Rng) {
  item = rng.choice(@items) else return @save_contract(none, edit rng)
  deal = rng.choice(@deals)
  weights = Change.all.map(change => change.weight)
  match Change.all[rng.weighted(weights) else panic("there are weights")] {
    :add_contract => if @items.size < max_items { @save_contract(none, edit rng) }
    :add_perk => if @items.size < max_items { @save_perk(none, edit rng) }
    :add_discount => @save_discount(none, edit rng)
    :edit_item => match item.terms {
      :contract(_) => @save_contract(item.id, edit rng)
      :perk(_) => @save_perk(item.id, edit rng)
    }
    :edit_discount => @save_discount(deal?.discount.id, edit rng)
    :delete_item => @delete_item(item, even_if_essential: rng.chance(0.5))
    :delete_discount => if deal is some(doomed) { @delete_discount(doomed.discount.id) }
    :clear_away => @clear_away(edit rng)
    :mark => @mark(item.id, edit rng)
    :replace_member => @replace_member(rng.below(@others.size))
  }
}

// Adds a record, or replaces the one with this id. Returns its id.
fn Family.send(self, path: Str, id: Int?, members: Str) -> Int {
  existing = id else return @parent.add(path, members)
  expect @parent.put("{path}/{existing}", object(members)).status() == 204
  existing
}

fn Family.save_contract(edit self, id: Int?, edit rng: Rng) {
  @save_item(id, :contract(model.any_contract(edit rng, @start)), edit rng)
}

fn Family.save_perk(edit self, id: Int?, edit rng: Rng) {
  @save_item(id, :perk(model.any_condition(edit rng, @ids(), @start)), edit rng)
}

fn Family.save_item(edit self, id: Int?, take terms: household.Terms, edit rng: Rng) {
  replacement = model.any_replacement(edit rng)
  var item = Item { id: 0, name: "item {rng.below(1000)}", terms, replacement }
  item.id = @send(path_of(item), id, item_members(item))
  @items.retain(other => other.id != item.id)
  @items.push(item)
  @items.sort_by(each => each.id)
}

fn Family.save_discount(edit self, id: Int?, edit rng: Rng) {
  contract_id = rng.choice(@contract_ids()) else return
  discount = model.any_discount(edit rng, rng.below(1000), @ids(), @start)
  var deal = Deal { contract_id, discount }
  deal.discount.id = @send("/discounts", id, deal_members(deal))
  @deals.retain(other => other.discount.id != deal.discount.id)
  @deals.push(deal)
  @deals.sort_by(each => each.discount.id)
}

fn Family.delete_item(edit self, item: Item, even_if_essential: Bool) {
  reply = @parent.delete("{path_of(item)}/{item.id}?even_if_essential={even_if_essential}")
  if @is_source(item.id) {
    expect reply.text_at("code") == "still_a_source"
  } else if @need_of(item.id) == :essential and not even_if_essential {
    expect reply.text_at("code") == "marked_essential"
  } else {
    expect reply.status() == 204
    @items.retain(other => other.id != item.id)
    @deals.retain(deal => deal.contract_id != item.id)
    @marks.retain(mark => mark.item_id != item.id)
  }
}

fn Family.delete_discount(edit self, id: Int) {
  expect @parent.delete("/discounts/{id}").status() == 204
  @deals.retain(deal => deal.discount.id != id)
}

pub fn Family.clear_away(edit self, edit rng: Rng) {
  id = rng.choice(@contract_ids()) else return
  items = @household()
  reply = @parent.clear_away(id)

  // That's the month in which a scene begins.
  unpriced = model.lost_by_clearing(items, id, samples.month("2027-03"))
  if not unpriced.is_empty() {
    expect (reply.status(), reply.json_at("unpriced")) == (409, json.encode(unpriced))
    return
  }

  expect (reply.status(), reply.body) == (200, json.encode(model.clear_away(items, id)))
  @items = model.left_after(items, id).sorted_by(item => item.id)
  @deals.clear()
  for item in @items {
    :contract(contract) = item.terms else continue
    for discount in contract.discounts { @deals.push(Deal { contract_id: item.id, discount }) }
  }

  @deals.sort_by(each => each.discount.id)
  left = @ids()
  @marks.retain(mark => left.has(mark.item_id))
}

fn Family.mark(edit self, item_id: Int, edit rng: Rng) {
  (member, need) = (@anyone(edit rng), model.any_need(edit rng))
  member.mark(item_id, need.name)
  @marks.retain(mark => mark.item_id != item_id or mark.member_id != member.id)
  if need != :unused { @marks.push(Mark { item_id, member_id: member.id, need }) }
}

// Everyone then gets a new token, since removing a parent stops the others'.
fn Family.replace_member(edit self, at: Int) {
  leaver = @others.remove(at)
  expect @parent.remove(leaver).status() == 204
  @marks.retain(mark => mark.member_id != leaver.id)
  @others = @others.map(member => @parent.renew(member)) + [@parent.add_member("lou")]
}

// ## What the lists say

fn Family.anyone(self, edit rng: Rng) -> Person {
  rng.choice(@others + [@parent]) else panic("there's a parent")
}

fn Family.ids(self) -> List<Int> { @items.map(item => item.id) }

fn Family.contract_ids(self) -> List<Int> {
  @items.filter(item => item.terms is :contract(_)).map(item => item.id)
}

// Whether some other perk, or another contract's discount, names it.
fn Family.is_source(self, id: Int) -> Bool {
  @items.any(item => item.id != id and item.terms is :perk(condition) and condition.sources.has(id))
    or @deals.any(deal => deal.contract_id != id and deal.discount.condition.sources.has(id))
}

fn Family.need_of(self, id: Int) -> Need {
  needs = @marks.filter(mark => mark.item_id == id).map(mark => mark.need)
  if needs.has(:essential) { :essential } else if needs.has(:used) { :used } else { :unused }
}

// A reply has the contracts before the perks.
fn Family.household(self) -> List<Item> {
  var items = @items.sorted_by(item => item.terms is :perk(_))
  for edit item in items {
    item.need = @need_of(item.id)
    id = item.id
    if edit item.terms is :contract(contract) {
      contract.discounts = @deals.filter(deal => deal.contract_id == id).map(deal => deal.discount)
    }
  }

  items
}

// ## Checks

pub fn Family.check_savings(self, edit rng: Rng) {
  (asker, items) = (@anyone(edit rng), @household())
  expect asker.get("/ranking?start={@start}").body == json.encode(model.rank(items, @start))

  contracts = @contract_ids()
  first = rng.choice(contracts) else return
  canceled =
    contracts.filter(id => id == first or rng.chance(0.3)).map(id => model.any_cancel(edit rng, id))
  query = canceled.map(cancel => "&cancel={@written(cancel)}").join("")
  reply = asker.get("/comparison?start={@start}{query}")
  if canceled.any(cancel => cancel.wait > 0 and not model.ends_in_year(items, cancel)) {
    expect reply.status() == 400
    return
  }

  match model.compare(items, canceled, @start) {
    :compared(comparison) => expect (reply.status(), reply.body) == (200, json.encode(comparison))
    :unpriced(unpriced) =>
      expect (reply.status(), reply.json_at("unpriced")) == (409, json.encode(unpriced))
  }
}

fn Family.written(self, cancel: model.Cancel) -> Text {
  if cancel.wait == 0 { return "{cancel.id}" }
  "{cancel.id}@{@start.plus_months(cancel.wait) else panic("the year is in the calendar")}"
}

pub fn Family.check_plan(self, edit rng: Rng) {
  items = @household()
  (keep, may_lose) = (model.any_keep(edit rng, items), model.any_may_lose(edit rng, items))
  options = keep.map(id => "&keep={id}") + may_lose.map(id => "&may_lose={id}")
  expect @anyone(edit rng).get("/plan?start={@start}{options.join("")}").body
    == json.encode(model.plan(items, keep, may_lose, @start))
}

pub fn Family.check_listings(self) {
  for path in ["/contracts", "/perks"] {
    items = @items.filter(item => path_of(item) == path)
    @expect_listing(path, items.map(item => "'id':{item.id},{item_members(item, is_listed: true)}"))
  }

  deals = @deals.map(deal => "'id':{deal.discount.id},{deal_members(deal, is_listed: true)}")
  @expect_listing("/discounts", deals)
  marks = @marks.sorted_by(mark => (mark.item_id, mark.member_id)).map(mark => {
    "'item_id':{mark.item_id},'member_id':{mark.member_id},'need':'{mark.need.name}'"
  })

  @expect_listing("/marks", marks)
}

fn Family.expect_listing(self, path: Str, records: [Text]) {
  expect @parent.get(path).json_at(path[1..]) == list_of(records)
}

// ## Records as JSON

fn path_of(item: Item) -> Text {
  if item.terms is :contract(_) { "/contracts" } else { "/perks" }
}

fn item_members(item: Item, is_listed: Bool = false) -> Text {
  var members = "'name':'{item.name}'," + match item.terms {
    :perk(condition) => condition_members(condition, is_listed)
    :contract(contract) => "'monthly_cents':{contract.monthly_cents},"
      + "'notice_months':{contract.notice_months},'exit_fee_cents':{contract.exit_fee_cents}"
      + month_member("exit_fee_last_month", contract.exit_fee_last_month)
  }

  if item.replacement is some(replacement) {
    terms = "'monthly_cents':{replacement.monthly_cents},'keeps_perks':{replacement.keeps_perks}"
    members.add(",'replacement':{object(terms)}")
  }

  members
}

fn deal_members(deal: Deal, is_listed: Bool = false) -> Text {
  amount = match deal.discount.reduction {
    :cents(cents) => "'cents_off':{cents}"
    :percent(percent) => "'percent_off':{percent}"
  }

  "'name':'{deal.discount.name}','contract_id':{deal.contract_id},{amount},"
    + condition_members(deal.discount.condition, is_listed)
}

// A request has the sources as they were drawn, and a listing has each once, in order.
fn condition_members(condition: Condition, is_listed: Bool) -> Text {
  sources = if is_listed { Set.of(condition.sources).keys().sorted() } else { condition.sources }
  "'sources':{json.encode(sources)}" + month_member("last_month", condition.last_month)
}

fn month_member(name: Str, month: YearMonth?) -> Text {
  if month is some(last) { ",'{name}':'{last}'" } else { "" }
}
