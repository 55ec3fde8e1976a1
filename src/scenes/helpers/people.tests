// The members of a family, as clients of the server in a scene.
import json
import tasks
import server/scenarios { Reply, TestClient, anonymous, as_user }
import ../../household { Reduction }
import ./replies { notices_in, object }

// A member, whose requests go to paths under their own family's.
pub data Person { id: Int, home: Text, client: TestClient }

fn person(name: Str, home: Str, reply: Reply) -> Person {
  Person { id: reply.int_at("member_id"), home, client: signed_in(name, reply) }
}

fn signed_in(name: Str, reply: Reply) -> TestClient {
  as_user(name).with_header("authorization", "Bearer {reply.text_at("token")}")
}

pub fn Person.get(self, path: Str) -> Reply { @client.get("{@home}{path}") }
pub fn Person.post(self, path: Str, body: Str) -> Reply { @client.post("{@home}{path}", body) }
pub fn Person.put(self, path: Str, body: Str) -> Reply { @client.put("{@home}{path}", body) }
pub fn Person.delete(self, path: Str) -> Reply { @client.delete("{@home}{path}") }

// ## Members and tokens

pub fn sign_up(name: Str) -> Person {
  body = json.object().put("name", "{name}'s family").put("parent_name", name).finish()
  reply = anonymous().post("/families", body)
  person(name, "/families/{reply.text_at("family_id")}", reply)
}

pub fn Person.add_member(self, name: Str, role: Str = "member") -> Person {
  body = json.object().put("name", name).put("role", role).finish()
  person(name, @home, @post("/members", body))
}

// The same member, with the token that's in this reply.
pub fn Person.with_token(self, reply: Reply) -> Person {
  Person { ..self, client: signed_in(@client.name, reply) }
}

pub fn Person.replace_token(self, member: Person) -> Reply {
  @post("/members/{member.id}/token", "")
}

pub fn Person.remove(self, member: Person) -> Reply { @delete("/members/{member.id}") }

// Replaces a member's token, and returns them with the new one.
pub fn Person.renew(self, member: Person) -> Person { member.with_token(@replace_token(member)) }

// The status that each gets for a request that anyone in the family may send.
pub fn access_of(people: [Person]) -> List<Int> {
  people.map(person => Int(person.get("").status()))
}

// ## Records

pub fn Person.add(self, path: Str, members: Str) -> Int {
  @post(path, object(members)).int_at("id")
}

// In these three, `terms` has any more members of the record, as `object` takes them.
pub fn Person.add_contract(self, name: Str, monthly_cents: Int, terms: Str = "") -> Int {
  @add("/contracts", joined("'name':'{name}','monthly_cents':{monthly_cents}", terms))
}

pub fn Person.add_perk(self, name: Str, sources: List<Int>, terms: Str = "") -> Int {
  @add("/perks", joined("'name':'{name}','sources':{json.encode(sources)}", terms))
}

pub fn Person.add_discount(
  self,
  name: Str,
  contract_id: Int,
  reduction: Reduction,
  sources: List<Int>,
  terms: Str = "",
) -> Int {
  amount = match reduction {
    :cents(cents) => "'cents_off':{cents}"
    :percent(percent) => "'percent_off':{percent.text().without_trailing_zeros()}"
  }

  members = "'name':'{name}','contract_id':{contract_id},{amount},'sources':{json.encode(sources)}"
  @add("/discounts", joined(members, terms))
}

fn joined(members: Str, more: Str) -> Text {
  if more.is_empty() { members } else { "{members},{more}" }
}

pub fn Person.mark(self, item_id: Int, need: Str) {
  expect @put("/marks/{item_id}", object("'need':'{need}'")).status() == 204
}

pub fn Person.clear_away(self, id: Int) -> Reply { @post("/contracts/{id}/cancel", "") }

// How many contracts, perks, discounts and marks the family has.
pub fn Person.counts(self) -> List<Int> {
  kinds: List<Text> = ["contracts", "perks", "discounts", "marks"]
  kinds.map(kind => @get("/{kind}").int_at("{kind}.size"))
}

pub fn Person.records(self) -> List<Text> {
  ["/contracts", "/perks", "/discounts", "/marks"].map(path => @get(path).body)
}

// ## Savings
// These ask about the year from 2027-02.

pub fn Person.compare(self, query: Str) -> Reply { @get("/comparison?start=2027-02&{query}") }

pub fn Person.ranking(self) -> Reply { @get("/ranking?start=2027-02") }

// Also sees that comparing the plan's notices gives the same reply, but for those.
pub fn Person.plan(self, query: Str = "") -> Reply {
  reply = @get("/plan?start=2027-02&{query}")
  expect reply.status() == 200
  cancels = notices_in(reply).map(notice => "cancel={notice.id}@{notice.month}")
  if not cancels.is_empty() {
    compared = @compare(cancels.join("&")).body
    expect reply.body == "{compared.trim_suffix("}")},\"notices\":{reply.json_at("notices")}}"
  }

  reply
}

// ## Races

// Without this, one request of a race is over before the other has connected to the database.
pub fn Person.open_connections(self) { _ = tasks.map_index(8, _ => @get("")) }

// Sends both at once, and returns their statuses.
pub fn Person.race(
  self,
  first: concurrent fn() -> Reply,
  second: concurrent fn() -> Reply,
) -> (Int, Int) {
  @open_connections()
  replies = simulate(only: [], () => tasks.all(first, second))
  (replies.0.status(), replies.1.status())
}
