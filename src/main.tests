// These tests run the real server beside an empty database, on a simulated network and clock.
import json
import random
import sim
import sql { Sql }
import server/db { Schema }
import server/scenarios { anonymous, becomes_true, set_peer }
import server/test_db
import ./model
import ./scenes/helpers/drawn_family
import ./scenes/helpers/examples { add_bundle, add_tv, replaced_for }
import ./scenes/helpers/people { sign_up }
import ./scenes/helpers/replies {
  expect_cleared, list_of, named, notices_in, object, saves, summary_of,
}

with main

pub fn with_server(scene: fn()) { test_db.run(main, database.Migrations.steps, scene) }

// The database starts with this many of the migrations and these rows, as an older build left it.
pub fn with_old_database(steps: Size, inserts: [Sql], scene: fn()) {
  test_db.run(main, database.Migrations.steps[..steps], inserts: inserts, scene)
}

// ## The plan

test "the plan waits for a fee to end, unless paying it saves more" {
  with_server(() => {
    for (notice_months, fee, fee_last_month, saving, expected) in [
      (0, 30_000, "2027-02", 22_000, "'month':'2027-03','ends':'2027-03','exit_fee_cents':0"),
      (2, 5000, "2027-06", 15_000, "'month':'2027-02','ends':'2027-04','exit_fee_cents':5000"),
      (2, 6000, "2027-06", 14_000, "'month':'2027-05','ends':'2027-07','exit_fee_cents':0"),
    ] {
      ann = sign_up("ann")
      tv = add_tv(ann, notice_months, fee, fee_last_month)
      plan = ann.add_member("kit").plan()
      expect plan.int_at("saving_cents") == saving
      expect plan.json_at("notices") == list_of(["'id':{tv},'name':'TV',{expected}"])
    }
  })
}

test "the plan cancels two contracts that only save money together" {
  with_server(() => {
    ann = sign_up("ann")
    (a, b) = (ann.add_contract("A", 2000), ann.add_contract("B", 2000))
    for (id, other) in [(a, b), (b, a)] { _ = ann.add_discount("Deal", id, :cents(1000), [other]) }
    expect summary_of(ann.plan()) == (24_000, "A 2027-02, B 2027-02")

    plan = ann.plan("keep={a}")
    expect summary_of(plan) == (0, "")
    expect plan.int_at("if_kept_cents") == 24_000 and plan.int_at("if_canceled_cents") == 24_000
  })
}

test "the plan only gives up what it may, and never an essential" {
  with_server(() => {
    ann = sign_up("ann")
    (phone, music_plan) = (ann.add_contract("Phone", 4000), ann.add_contract("Music Plan", 1100))
    terms = "'name':'Music','sources':[{phone},{music_plan}]"
    music = ann.add("/perks", terms)
    ann.mark(phone, "used")
    ann.mark(music, "essential")
    expect summary_of(ann.plan()) == (13_200, "Music Plan 2027-02")

    plan = ann.plan("may_lose={phone}")
    expect summary_of(plan) == (48_000, "Phone 2027-02")
    expect plan.json_at("given_up") == named([(phone, "Phone")])

    priced = object("{terms},{replaced_for(900)}")
    expect ann.put("/perks/{music}", priced).status() == 204
    expect summary_of(ann.plan("may_lose={phone}")) == (50_400, "Phone 2027-02, Music Plan 2027-02")
    for option in ["may_lose", "keep"] { expect ann.get("/plan?{option}={music}").status() == 400 }
  })
}

test "the plan keeps what's free while it's free, and a contract while it pays for itself" {
  with_server(() => {
    ann = sign_up("ann")
    internet = ann.add_contract("Internet", 6000)
    (phone, video) = (ann.add_contract("Phone", 1000), ann.add_contract("Video", 1500))
    ann.mark(internet, "used")
    _ = ann.add_discount("Deal", internet, :cents(2500), [phone], "'last_month':'2027-07'")
    _ = ann.add_discount("Trial", video, :percent(100), [video], "'last_month':'2027-04'")
    expect summary_of(ann.plan()) == (19_500, "Video 2027-05, Phone 2027-08")
    expect ann.compare("cancel={phone}@2027-08&cancel={video}@2027-05").body
      == json.encode(json.decode<model.Comparison>(ann.plan().body))
  })
}

test "a group of eleven is refused until one is kept or unlinked" {
  with_server(() => {
    ann = sign_up("ann")
    linked = List.filled_by(11, _ => ann.add_contract("Linked", 1000))
    perk = ann.add_perk("Perk", linked)
    ann.mark(perk, "used")
    others = List.filled_by(20, _ => ann.add_contract("Other", 100))

    refusal = ann.get("/plan?start=2027-02")
    expect refusal.status() == 409 and refusal.text_at("code") == "too_many_linked"
    expect refusal.json_at("contracts") == named(linked.map(id => (id, "Linked")))

    kept = ann.plan("keep={linked[10]}")
    expect kept.int_at("saving_cents") == 144_000
    expect notices_in(kept).map(notice => notice.id) == linked[..10] + others

    fewer = object("'name':'Perk','sources':{json.encode(copy linked[..10])}")
    expect ann.put("/perks/{perk}", fewer).status() == 204
    cut = ann.plan()
    expect cut.int_at("saving_cents") == 144_000
    expect notices_in(cut).map(notice => notice.id) == linked[1..] + others
  })
}

test "a plan's options name the family's own records, of the right kind" {
  with_server(() => {
    ann = sign_up("ann")
    expect summary_of(ann.plan()) == (0, "")
    expect ann.get("/plan").text_at("months.0.month") == "2027-04"

    (ours, theirs) = (add_bundle(ann), add_bundle(sign_up("zed")))
    for query in [
      "keep={ours.phone}&keep={theirs.phone}",
      "may_lose={ours.phone}&may_lose={theirs.video}",
      "keep={ours.deal}",
      "may_lose={ours.deal}",
      "keep={ours.phone}@2027-05",
      "may_lose=",
      "start=9999-02",
      "start=soon",
    ] {
      expect ann.get("/plan?{query}").status() == 400
    }

    twice = "keep={ours.phone}&keep={ours.phone}&may_lose={ours.phone}&may_lose={ours.video}"
    expect ann.plan(twice).body == ann.plan("keep={ours.phone}").body
  })
}

// ## Clearing away a contract

test "a canceled contract takes its discounts, and its perks at any depth" {
  with_server(() => {
    ann = sign_up("ann")
    ids = add_bundle(ann)
    expect_cleared(
      ann.clear_away(ids.internet),
      [(ids.video, "Video"), (ids.delivery, "Delivery")],
      [(ids.deal, "Deal")],
    )
    expect ann.counts() == [1, 0, 0, 0]
    expect ann.ranking().json_at("worthwhile")
      == list_of([saves(ids.phone, "Phone", 48_000 - 5000)])
  })
}

test "a canceled contract takes a discount that it gave, and leaves the other's perks" {
  with_server(() => {
    ann = sign_up("ann")
    ids = add_bundle(ann)
    perks = ann.get("/perks").body
    expect_cleared(ann.clear_away(ids.phone), [], [(ids.deal, "Deal")])
    expect ann.get("/perks").body == perks
    expect ann.ranking().json_at("worthwhile") == list_of([saves(ids.internet, "Internet", 72_000)])
  })
}

test "a contract goes at once whatever its notice and fee, and a shared perk stays marked" {
  with_server(() => {
    ann = sign_up("ann")
    phone = ann.add_contract("Phone", 4000)
    music_plan = ann.add_contract("Music Plan", 1100, "'notice_months':2,'exit_fee_cents':5000")
    music = ann.add_perk("Music", [phone, music_plan])
    ann.mark(music, "used")
    expect_cleared(ann.clear_away(music_plan), [], [])
    expect ann.get("/perks").json_at("perks")
      == list_of(["'id':{music},'name':'Music','sources':[{phone}]"])
    expect ann.get("/marks").json_at("marks")
      == list_of(["'item_id':{music},'member_id':{ann.id},'need':'used'"])

    plan = ann.plan()
    expect plan.json_at("notices") == "[]"
    expect plan.int_at("if_kept_cents") == 48_000 and plan.int_at("if_canceled_cents") == 48_000
  })
}

test "a ring of perks goes with its contract, and so do their marks" {
  with_server(() => {
    ann = sign_up("ann")
    internet = ann.add_contract("Internet", 6000)
    video = ann.add_perk("Video", [internet])
    delivery = ann.add_perk("Delivery", [video])
    ring = object("'name':'Video','sources':[{internet},{delivery}]")
    expect ann.put("/perks/{video}", ring).status() == 204
    ann.mark(delivery, "used")
    expect_cleared(ann.clear_away(internet), [(video, "Video"), (delivery, "Delivery")], [])
    expect ann.counts() == [0, 0, 0, 0]
  })
}

test "a discount stays with the sources that it has left" {
  with_server(() => {
    ann = sign_up("ann")
    (gym, phone) = (ann.add_contract("Gym", 5000), ann.add_contract("Phone", 4000))
    internet = ann.add_contract("Internet", 6000)
    video = ann.add_perk("Video", [internet])
    partner = ann.add_discount("Partner", gym, :cents(500), [video, phone])
    promo = ann.add_discount("Promo", gym, :cents(1000), [video])
    expect_cleared(ann.clear_away(internet), [(video, "Video")], [(promo, "Promo")])
    expect ann.get("/discounts").json_at("discounts") == list_of([
      "'id':{partner},'name':'Partner','contract_id':{gym},'cents_off':500,'sources':[{phone}]",
    ])
    expect ann.compare("cancel={gym}").int_at("saving_cents") == 54_000
  })
}

test "only a parent clears away a contract, which has to be one that the family has" {
  with_server(() => {
    ann = sign_up("ann")
    (kit, theirs) = (ann.add_member("kit"), sign_up("zed").add_contract("Phone", 4000))
    internet = ann.add_contract("Internet", 6000)
    video = ann.add_perk("Video", [internet])
    rows = test_db.read_rows()
    expect kit.clear_away(internet).status() == 403
    for id in [video, theirs] { expect ann.clear_away(id).status() == 404 }
    deletion = ann.delete("/contracts/{internet}")
    expect deletion.status() == 409 and deletion.text_at("code") == "still_a_source"
    expect test_db.read_rows() == rows

    expect_cleared(ann.clear_away(internet), [(video, "Video")], [])
    expect ann.clear_away(internet).status() == 404
  })
}

test "whatever fails, a contract is cleared away whole or not at all, and a retry is told what went" {
  with_server(() => {
    var ann = sign_up("ann")
    ids = add_bundle(ann)
    _ = ann.add_perk("Music", [ids.phone, ids.video])
    ann.mark(ids.delivery, "used")
    before = ann.records()
    ann.client = ann.client.with_header("idempotency-key", "k")
    first = simulate(() => ann.clear_away(ids.internet))
    found = ann.records()

    expect_cleared(
      ann.clear_away(ids.internet),
      [(ids.video, "Video"), (ids.delivery, "Delivery")],
      [(ids.deal, "Deal")],
    )
    expect ann.counts() == [1, 1, 0, 0]
    expect found == ann.records() or (found == before and first.end is not :status(200))
  })
}

test "of two contracts that are cleared away at once, the later takes the perk that they shared" {
  with_server(() => {
    ann = sign_up("ann")
    (phone, internet) = (ann.add_contract("Phone", 4000), ann.add_contract("Internet", 6000))
    _ = ann.add_perk("Music", [phone, internet])
    expect ann.race(() => ann.clear_away(phone), () => ann.clear_away(internet)) == (200, 200)
    expect ann.counts() == [0, 0, 0, 0]
  })
}

test "a perk that gets another source as its contract is cleared away either stays, or was gone" {
  with_server(() => {
    ann = sign_up("ann")
    ids = add_bundle(ann)
    shared_perk = object("'name':'Video','sources':[{ids.phone},{ids.internet}]")
    statuses =
      ann.race(() => ann.put("/perks/{ids.video}", shared_perk), () => ann.clear_away(ids.internet))
    perks = ann.counts()[1]
    expect (statuses == (204, 200) and perks == 2) or (statuses == (404, 200) and perks == 0)
  })
}

// ## Health

fn health() -> Int { anonymous().get("/healthz").status() }

test "the health check fails while the database is down, and passes once it's back" {
  with_server(() => {
    expect health() == 200
    set_peer("sql", :down)
    expect becomes_true(10s, () => health() == 503)
    set_peer("sql", :ok)
    expect becomes_true(10s, () => health() == 200)
  })
}

// ## Drawn families

// Two families take turns, so each also shows that the other's records don't reach its replies.
test "drawn families get the model's answers, as their records and marks change" (seed: sim.Seed) {
  set_time_limit(2m)
  with_server(() => {
    var rng = random.new(seed)
    var families = [drawn_family.found("ann", edit rng), drawn_family.found("zed", edit rng)]
    for _ in 0..4 {
      for edit family in families {
        for _ in 0..10 { family.change(edit rng) }
      }

      for family in families {
        family.check_savings(edit rng)
        family.check_plan(edit rng)
      }
    }

    for family in families { family.check_listings() }
    for edit family in families { family.clear_away(edit rng) }
    for family in families { family.check_listings() }
  })
}
