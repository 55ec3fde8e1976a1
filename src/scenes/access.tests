// Who may see and change what, and that no request breaks the server.
import sql { Sql }
import server/access_test { Customer }
import server/db
import server/request_search
import server/scenarios { anonymous }
import server/test_db
import server/two_worlds
import ../main { with_server }
import ./helpers/examples { add_bundle }
import ./helpers/people { sign_up }
import ./helpers/replies { object }

with main

test "a family is seen by its members, and nobody else" {
  with_server(() => {
    (ann, stranger) = (sign_up("ann"), sign_up("zed"))
    family = ann.add_member("kit").get("")
    expect family.text_at("name") == "ann's family" and family.int_at("members.size") == 2
    expect family.text_at("members.0.role") == "parent"
    expect stranger.client.get(ann.home).status() == 404
    expect anonymous().get(ann.home).status() == 401
    expect anonymous().post("/families", `{"name":"","parent_name":"bo"}`).status() == 400
  })
}

// No route sends these, so only this test would notice a migration that let them through.
test "the database refuses a record that reaches into another family" {
  with_server(() => {
    (ann, zed) = (sign_up("ann"), sign_up("zed"))
    (ours, theirs) = (add_bundle(ann), add_bundle(zed))
    ann.mark(ours.video, "used")
    (deal, video) = (ours.deal, ours.video)
    with db.Pool = db.new_pool(), db.Db = test_db.of_scene() {
      for (id, member, is_ours) in [(theirs.phone, zed.id, false), (ours.phone, ann.id, true)] {
        statements: List<Sql> = [
          "update perk_source set source_id = {id} where perk_id = {video}",
          "update discount_source set source_id = {id} where discount_id = {deal}",
          "update discount set contract_id = {id} where id = {deal}",
          "update mark set member_id = {member} where item_id = {video}",
          "update mark set item_id = {id} where item_id = {video}",
        ]

        for statement in statements {
          written = db.execute(db.unchecked(statement)) catch _ { 0 }
          expect written == if is_ours { 1 } else { 0 }
        }
      }
    }
  })
}

fn set_up_family(name: Str) -> Customer {
  parent = sign_up(name)
  (child, leaver) =
    (parent.add_member("{name} junior"), parent.add_member("{name} senior", "parent"))
  terms = "'name':'{name} phone','monthly_cents':4000,'exit_fee_last_month':'2027-09'"
  phone = parent.add("/contracts", terms)
  _ = parent.put("/contracts/{phone}", object(terms))
  perk = "'name':'{name} video','sources':[{phone}],'last_month':'2027-09'"
  video = parent.add("/perks", perk)
  _ = parent.put("/perks/{video}", object(perk))
  for amount in ["'cents_off':500", "'percent_off':10"] {
    deal = "'name':'{name} deal','contract_id':{phone},{amount},'sources':[{video}],'last_month':'2027-09'"
    _ = parent.put("/discounts/{parent.add("/discounts", deal)}", object(deal))
  }

  // The search for a 500 starts from these, and may not find them by itself.
  expect parent.delete("/perks/{parent.add("/perks", perk)}").status() == 204
  expect parent.clear_away(parent.add("/contracts", terms)).status() == 200

  for member in [copy parent, copy child] { member.mark(video, "used") }
  for path in [
    "/comparison?cancel={phone}&start=2027-04",
    "/comparison?cancel={phone}@2027-06&start=2027-04",
    "/ranking?start=2027-04",
    "/plan?keep={phone}&may_lose={video}&start=2027-04",
  ] {
    expect parent.get(path).status() == 200
  }

  family_id = parent.home.trim_prefix("/families/")
  others: List<Int> = [parent.id, leaver.id]
  Customer {
    people: [copy parent.client, copy child.client],
    never_changes: [
      (
        [copy child.client],
        "select item_id, member_id, need from mark where member_id <> {child.id}",
      ),
      ([copy child.client], "select id, token_hash::text from member where id = any({others})"),
      (
        [copy child.client],
        "select id, name, role from member where family_id::text = {family_id}",
      ),

      // A parent may delete a record with its marks, but can't make or change a child's mark.
      (
        [copy parent.client],
        "select item_id, need from mark where member_id = {child.id} and (item_id, need) <> ({video}, 'used')",
      ),
    ],
    refused: [
      (
        copy child.client,
        "POST PUT PATCH DELETE /families/:family/* except /families/:family/marks/*",
      ),
    ],
    leavers: [
      (
        copy leaver.client,
        parent.client.new_request("DELETE", "{parent.home}/members/{leaver.id}", ""),
      ),
    ],
  }
}

// This finds each route by itself, including any that's added later.
test "each route keeps families apart, and only parents change the records" {
  set_time_limit(5m)
  access_test.run(with_server, set_up_family, read_rows: test_db.rows)
}

test "no request gets a 500" (seed: request_search.Seed) {
  set_time_limit(5m)
  request_search.run(with_server, seed, set_up_family, requests: 40)
}

// Both worlds have as many records, since the gaps between ids do show that (NOTES.md).
test "no reply to another family depends on what's in ours" {
  set_time_limit(5m)
  two_worlds.run(with_server, worlds => {
    (ann, zed) = (sign_up("ann"), sign_up("zed"))
    (ours, theirs) = (add_bundle(ann), add_bundle(zed))

    // The test can't make up a `cancel`. With none to copy, it tries every word in every input at
    // once.
    expect ann.get("/comparison?cancel={ours.phone}").status() == 200
    _ = worlds.secretly_either(
      owner: ann.client,
      outsiders: [zed.client, anonymous()],
      () => {
        ann.mark(ours.delivery, "essential")
        _ = ann.put("/contracts/{ours.phone}", object("'name':'Clinic','monthly_cents':7700"))
        ann.post("/perks", object("'name':'Counseling','sources':[{ours.phone}]"))
      },
      () => ann.post("/contracts", object("'name':'Gym','monthly_cents':3000")),
    )

    for id in [ours.phone, ours.delivery] {
      _ = zed.get("/comparison?cancel={theirs.phone}&cancel={id}")
      _ = zed.get("/comparison?cancel={id}@2028-03")
      for option in ["keep", "may_lose"] { _ = zed.get("/plan?{option}={id}") }
      _ = zed.post("/perks", object("'name':'Probe','sources':[{id}]"))
      _ = zed.put("/marks/{id}", object("'need':'used'"))
      for path in ["/contracts", "/perks"] { _ = zed.delete("{path}/{id}") }
      _ = zed.clear_away(id)
    }

    _ = zed.remove(ann)
  })
}
