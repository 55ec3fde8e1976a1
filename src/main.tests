// These tests run the real server beside an empty database, on a simulated network and clock.
import json
import random
import sim
import sql { Sql }
import server/db { Schema }
import server/scenarios { Reply, anonymous, becomes_true, move_clock, set_peer }
import server/test_db
import ./model
import ./scenes/helpers/drawn_family
import ./scenes/helpers/examples { add_bundle, add_streaming, add_tv, replaced_for }
import ./scenes/helpers/people { sign_up }
import ./scenes/helpers/replies {
  expect_cleared, list_of, named, notices_in, object, saves, summary_of,
}

with main

pub fn with_server(scene: fn()) { test_db.run(main, database.Migrations.steps, scene) }

// The database starts with this many of the migrations and these rows, as an older build left it.
pub fn with_old_database(steps: Size, inserts: [Sql], scene: fn()) {
  test_db.run(main, database.Migrations.steps[..steps], inserts: inserts, scene)
}

// ## Savings

test "a comparison starts next month, and its saving is the difference between its bills" {
  with_server(() => {
    ann = sign_up("ann")
    bundle = add_bundle(ann)
    reply = ann.add_member("kit").get("/comparison?cancel={bundle.phone}")
    expect reply.text_at("months.0.month") == "2027-04"
      and reply.text_at("months.11.month") == "2028-03"
    expect reply.text_at("months.0.lost_discounts.0.name") == "Deal"
    expect reply.int_at("saving_cents") == 12 * 3000 - 5000

    var difference = 0
    for month in json.parse(reply.body).at("months").items() {
      for line in month.at("if_kept").at("lines").items() { difference += line.at("cents").int() }
      for line in month.at("if_canceled").at("lines").items() {
        difference -= line.at("cents").int()
      }
    }

    expect difference == 12 * 3000 - 5000
    both =
      ann.get("/comparison?cancel={bundle.phone}&cancel={bundle.internet}&cancel={bundle.phone}")
    expect both.int_at("if_canceled_cents") == 5000
  })
}

test "the year starts next month in UTC, even on New Year's Eve" {
  with_server(() => {
    ann = sign_up("ann")
    path = "/comparison?cancel={add_bundle(ann).phone}"
    move_clock(305 * 24h + 14h + 50m)  // to 23:50 on 2027-12-31
    expect ann.get(path).text_at("months.0.month") == "2028-01"
    expect ann.get("/ranking").body == ann.get("/ranking?start=2028-01").body
    move_clock(20m)
    expect ann.get(path).text_at("months.0.month") == "2028-02"
  })
}

// Each month's two bills, and the names of the discounts that it loses.
fn months_of(reply: Reply) -> List<(Int, Int, Text)> {
  json.decode<model.Comparison>(reply.body).months.map(month => {
    names = month.lost_discounts.map(discount => discount.name).join(", ")
    (month.if_kept.total_cents, month.if_canceled.total_cents, names)
  })
}

test "a free contract doesn't keep itself free through its own perk" {
  with_server(() => {
    ann = sign_up("ann")
    reply = ann.compare("cancel={add_streaming(ann, 100).internet}")
    expect reply.int_at("saving_cents") == 54_000
    expect months_of(reply) == List.filled(12, (6000, 1500, "Free video"))
    expect not reply.contains("Delivery")
  })
}

test "a contract that isn't free keeps a discount from its own perk" {
  with_server(() => {
    ann = sign_up("ann")
    reply = ann.compare("cancel={add_streaming(ann, 50).internet}")
    expect reply.int_at("saving_cents") == 72_000
    expect months_of(reply) == List.filled(12, (6750, 750, ""))
  })
}

test "an introductory offer keeps a contract free while it lasts" {
  with_server(() => {
    ann = sign_up("ann")
    ids = add_streaming(ann, 100)
    _ = ann.add_discount("Trial", ids.video, :percent(100), [ids.video], "'last_month':'2027-04'")
    reply = ann.compare("cancel={ids.internet}")
    expect reply.int_at("saving_cents") == 58_500
    expect months_of(reply)[..3] == List.filled(3, (6000, 0, ""))
    expect months_of(reply)[3..] == List.filled(9, (6000, 1500, "Free video"))
  })
}

test "a contract that's only half free by an introductory offer pays the other half" {
  with_server(() => {
    ann = sign_up("ann")
    ids = add_streaming(ann, 50)
    _ = ann.add_discount("Intro", ids.video, :percent(50), [ids.video])
    reply = ann.compare("cancel={ids.internet}")
    expect reply.int_at("saving_cents") == 63_000
    expect months_of(reply) == List.filled(12, (6000, 750, "Free video"))
  })
}

test "the cheapest contract in a ring is billed, and keeps the others free" {
  with_server(() => {
    ann = sign_up("ann")
    internet = ann.add_contract("Internet", 6000)
    video = ann.add_contract("Video", 1500)
    delivery = ann.add_contract("Delivery", 1000)
    music = ann.add_contract("Music", 500)
    _ = ann.add_discount("Free video", video, :percent(100), [internet, delivery])
    _ = ann.add_discount("Free delivery", delivery, :percent(100), [video])
    _ = ann.add_discount("Free music", music, :percent(100), [video])

    reply = ann.compare("cancel={internet}")
    expect reply.int_at("saving_cents") == 60_000
    expect months_of(reply) == List.filled(12, (6000, 1000, "Free delivery"))
    for month in json.decode<model.Comparison>(reply.body).months {
      expect month.if_canceled.lines.map(line => (line.id, line.cents))
        == [(video, 0), (delivery, 1000), (music, 0)]
    }
  })
}

test "each stored term reaches the bills" {
  with_server(() => {
    ann = sign_up("ann")
    gym = ann.add_contract(
      "Gym",
      1000,
      `'notice_months':1,'exit_fee_cents':7,`
        + `'exit_fee_last_month':'2030-02','replacement':{'monthly_cents':300,'keeps_perks':true}`,
    )
    sauna = ann.add_perk("Sauna", [gym], "'last_month':'2030-03',{replaced_for(50)}")
    _ = ann.add_discount("Intro", gym, :percent(12.5), [gym], "'last_month':'2030-02'")
    for id in [gym, sauna] { ann.mark(id, "used") }

    reply = ann.get("/comparison?cancel={gym}&start=2030-01")
    expect List.filled_by(4, at => reply.int_at("months.{at}.if_kept.total_cents"))
      == [875, 875, 1000, 1050]
    expect List.filled_by(4, at => reply.int_at("months.{at}.if_canceled.total_cents"))
      == [875, 307, 300, 350]

    // A month later, the notice runs past the fee.
    expect ann.get("/comparison?cancel={gym}&start=2030-02")
        .int_at("months.1.if_canceled.total_cents")
      == 300
    expect ann.get("/ranking?start=2030-01").int_at("worthwhile.0.saving_cents")
      == reply.int_at("saving_cents")
  })
}

test "only the family's own contracts can be canceled, in a year that exists" {
  with_server(() => {
    ann = sign_up("ann")
    (bundle, theirs) = (add_bundle(ann), add_bundle(sign_up("zed")))
    for query in [
      "",
      "cancel={bundle.video}",
      "cancel={bundle.phone}&cancel={theirs.phone}",
      "cancel={bundle.phone}&start=9999-02",
      "cancel={bundle.phone}&start=soon",
    ] {
      expect ann.get("/comparison?{query}").status() == 400
    }

    expect ann.get("/ranking?start=9999-02").status() == 400
  })
}

// ## Giving notice later

test "waiting a month avoids a fee, which the ranking doesn't try" {
  with_server(() => {
    ann = sign_up("ann")
    tv = add_tv(ann, 0, 30_000, "2027-02")
    expect ann.compare("cancel={tv}").int_at("saving_cents") == -6000
    expect ann.compare("cancel={tv}@2027-03").int_at("saving_cents") == 22_000
    expect ann.compare("cancel={tv}%402027-03").int_at("saving_cents") == 22_000
    expect ann.compare("cancel={tv}&cancel={tv}@2027-02").body == ann.compare("cancel={tv}").body
    expect ann.ranking().json_at("worthwhile") == "[]"
  })
}

test "notice is given in one month, from which the contract ends within the year" {
  with_server(() => {
    ann = sign_up("ann")
    tv = add_tv(ann, 2, 6000, "2027-06")
    expect ann.compare("cancel={tv}@2027-11").int_at("saving_cents") == 2000
    expect ann.compare("cancel={tv}@2027-11&cancel={tv}@2027-11").int_at("saving_cents") == 2000
    for month in ["2027-12", "2027-01", "2027-13", "9999-12", "2027-3", "2027-03@2027-03", ""] {
      expect ann.compare("cancel={tv}@{month}").status() == 400
    }

    for query in [
      "cancel={tv}&cancel={tv}@2027-03",
      "cancel={tv}@2027-03&cancel={tv}",
      "cancel={tv}@2027-03&cancel={tv}@2027-04",
      "cancel={tv + 1}@2027-03",
      "cancel=@2027-03",
      "cancel=",
    ] {
      expect ann.compare(query).status() == 400
    }

    lease = ann.add_contract("Lease", 100, "'notice_months':12")
    expect ann.compare("cancel={lease}").int_at("saving_cents") == 0
    expect ann.compare("cancel={lease}@2027-02").status() == 400
  })
}

// ## The plan

test "the plan waits for a fee to end, unless paying it saves more" {
  with_server(() => {
    for (notice_months, fee, fee_last_month, saving, expected) in [
      (0, 30_000, "2027-02", 22_000, "'month':'2027-03','ends':'2027-03','exit_fee_cents':0"),
      (2, 5000, "2027-06", 15_000, "'month':'2027-02','ends':'2027-04','exit_fee_cents':5000"),
      (2, 6000, "2027-06", 14_000, "'month':'2027-05','ends':'2027-07','exit_fee_cents':0"),
    ] {
      ann = sign_up("ann")
      tv = add_tv(ann, notice_months, fee, fee_last_month)
      plan = ann.add_member("kit").plan()
      expect plan.int_at("saving_cents") == saving
      expect plan.json_at("notices") == list_of(["'id':{tv},'name':'TV',{expected}"])
    }
  })
}

test "the plan cancels two contracts that only save money together" {
  with_server(() => {
    ann = sign_up("ann")
    (a, b) = (ann.add_contract("A", 2000), ann.add_contract("B", 2000))
    for (id, other) in [(a, b), (b, a)] { _ = ann.add_discount("Deal", id, :cents(1000), [other]) }
    expect summary_of(ann.plan()) == (24_000, "A 2027-02, B 2027-02")

    plan = ann.plan("keep={a}")
    expect summary_of(plan) == (0, "")
    expect plan.int_at("if_kept_cents") == 24_000 and plan.int_at("if_canceled_cents") == 24_000
  })
}

test "the plan only gives up what it may, and never an essential" {
  with_server(() => {
    ann = sign_up("ann")
    (phone, music_plan) = (ann.add_contract("Phone", 4000), ann.add_contract("Music Plan", 1100))
    terms = "'name':'Music','sources':[{phone},{music_plan}]"
    music = ann.add("/perks", terms)
    ann.mark(phone, "used")
    ann.mark(music, "essential")
    expect summary_of(ann.plan()) == (13_200, "Music Plan 2027-02")

    plan = ann.plan("may_lose={phone}")
    expect summary_of(plan) == (48_000, "Phone 2027-02")
    expect plan.json_at("given_up") == named([(phone, "Phone")])

    priced = object("{terms},{replaced_for(900)}")
    expect ann.put("/perks/{music}", priced).status() == 204
    expect summary_of(ann.plan("may_lose={phone}")) == (50_400, "Phone 2027-02, Music Plan 2027-02")
    for option in ["may_lose", "keep"] { expect ann.get("/plan?{option}={music}").status() == 400 }
  })
}

test "the plan keeps what's free while it's free, and a contract while it pays for itself" {
  with_server(() => {
    ann = sign_up("ann")
    internet = ann.add_contract("Internet", 6000)
    (phone, video) = (ann.add_contract("Phone", 1000), ann.add_contract("Video", 1500))
    ann.mark(internet, "used")
    _ = ann.add_discount("Deal", internet, :cents(2500), [phone], "'last_month':'2027-07'")
    _ = ann.add_discount("Trial", video, :percent(100), [video], "'last_month':'2027-04'")
    expect summary_of(ann.plan()) == (19_500, "Video 2027-05, Phone 2027-08")
    expect ann.compare("cancel={phone}@2027-08&cancel={video}@2027-05").body
      == json.encode(json.decode<model.Comparison>(ann.plan().body))
  })
}

test "the plan knows that a contract doesn't keep itself free" {
  with_server(() => {
    ann = sign_up("ann")
    delivery = add_streaming(ann, 100).delivery
    ann.mark(delivery, "used")
    expect summary_of(ann.plan()) == (54_000, "Internet 2027-02")

    plan = ann.plan("may_lose={delivery}")
    expect summary_of(plan) == (72_000, "Internet 2027-02, Video 2027-02")
    expect plan.json_at("given_up") == named([(delivery, "Delivery")])
  })
}

test "a group of eleven is refused until one is kept or unlinked" {
  with_server(() => {
    ann = sign_up("ann")
    linked = List.filled_by(11, _ => ann.add_contract("Linked", 1000))
    perk = ann.add_perk("Perk", linked)
    ann.mark(perk, "used")
    others = List.filled_by(20, _ => ann.add_contract("Other", 100))

    refusal = ann.get("/plan?start=2027-02")
    expect refusal.status() == 409 and refusal.text_at("code") == "too_many_linked"
    expect refusal.json_at("contracts") == named(linked.map(id => (id, "Linked")))

    kept = ann.plan("keep={linked[10]}")
    expect kept.int_at("saving_cents") == 144_000
    expect notices_in(kept).map(notice => notice.id) == linked[..10] + others

    fewer = object("'name':'Perk','sources':{json.encode(copy linked[..10])}")
    expect ann.put("/perks/{perk}", fewer).status() == 204
    cut = ann.plan()
    expect cut.int_at("saving_cents") == 144_000
    expect notices_in(cut).map(notice => notice.id) == linked[1..] + others
  })
}

test "a plan's options name the family's own records, of the right kind" {
  with_server(() => {
    ann = sign_up("ann")
    expect summary_of(ann.plan()) == (0, "")
    expect ann.get("/plan").text_at("months.0.month") == "2027-04"

    (ours, theirs) = (add_bundle(ann), add_bundle(sign_up("zed")))
    for query in [
      "keep={ours.phone}&keep={theirs.phone}",
      "may_lose={ours.phone}&may_lose={theirs.video}",
      "keep={ours.deal}",
      "may_lose={ours.deal}",
      "keep={ours.phone}@2027-05",
      "may_lose=",
      "start=9999-02",
      "start=soon",
    ] {
      expect ann.get("/plan?{query}").status() == 400
    }

    twice = "keep={ours.phone}&keep={ours.phone}&may_lose={ours.phone}&may_lose={ours.video}"
    expect ann.plan(twice).body == ann.plan("keep={ours.phone}").body
  })
}

// ## Clearing away a contract

test "a canceled contract takes its discounts, and its perks at any depth" {
  with_server(() => {
    ann = sign_up("ann")
    ids = add_bundle(ann)
    expect_cleared(
      ann.clear_away(ids.internet),
      [(ids.video, "Video"), (ids.delivery, "Delivery")],
      [(ids.deal, "Deal")],
    )
    expect ann.counts() == [1, 0, 0, 0]
    expect ann.ranking().json_at("worthwhile")
      == list_of([saves(ids.phone, "Phone", 48_000 - 5000)])
  })
}

test "a canceled contract takes a discount that it gave, and leaves the other's perks" {
  with_server(() => {
    ann = sign_up("ann")
    ids = add_bundle(ann)
    perks = ann.get("/perks").body
    expect_cleared(ann.clear_away(ids.phone), [], [(ids.deal, "Deal")])
    expect ann.get("/perks").body == perks
    expect ann.ranking().json_at("worthwhile") == list_of([saves(ids.internet, "Internet", 72_000)])
  })
}

test "a contract goes at once whatever its notice and fee, and a shared perk stays marked" {
  with_server(() => {
    ann = sign_up("ann")
    phone = ann.add_contract("Phone", 4000)
    music_plan = ann.add_contract("Music Plan", 1100, "'notice_months':2,'exit_fee_cents':5000")
    music = ann.add_perk("Music", [phone, music_plan])
    ann.mark(music, "used")
    expect_cleared(ann.clear_away(music_plan), [], [])
    expect ann.get("/perks").json_at("perks")
      == list_of(["'id':{music},'name':'Music','sources':[{phone}]"])
    expect ann.get("/marks").json_at("marks")
      == list_of(["'item_id':{music},'member_id':{ann.id},'need':'used'"])

    plan = ann.plan()
    expect plan.json_at("notices") == "[]"
    expect plan.int_at("if_kept_cents") == 48_000 and plan.int_at("if_canceled_cents") == 48_000
  })
}

test "a ring of perks goes with its contract, and so do their marks" {
  with_server(() => {
    ann = sign_up("ann")
    internet = ann.add_contract("Internet", 6000)
    video = ann.add_perk("Video", [internet])
    delivery = ann.add_perk("Delivery", [video])
    ring = object("'name':'Video','sources':[{internet},{delivery}]")
    expect ann.put("/perks/{video}", ring).status() == 204
    ann.mark(delivery, "used")
    expect_cleared(ann.clear_away(internet), [(video, "Video"), (delivery, "Delivery")], [])
    expect ann.counts() == [0, 0, 0, 0]
  })
}

test "a discount stays with the sources that it has left" {
  with_server(() => {
    ann = sign_up("ann")
    (gym, phone) = (ann.add_contract("Gym", 5000), ann.add_contract("Phone", 4000))
    internet = ann.add_contract("Internet", 6000)
    video = ann.add_perk("Video", [internet])
    partner = ann.add_discount("Partner", gym, :cents(500), [video, phone])
    promo = ann.add_discount("Promo", gym, :cents(1000), [video])
    expect_cleared(ann.clear_away(internet), [(video, "Video")], [(promo, "Promo")])
    expect ann.get("/discounts").json_at("discounts") == list_of([
      "'id':{partner},'name':'Partner','contract_id':{gym},'cents_off':500,'sources':[{phone}]",
    ])
    expect ann.compare("cancel={gym}").int_at("saving_cents") == 54_000
  })
}

test "only a parent clears away a contract, which has to be one that the family has" {
  with_server(() => {
    ann = sign_up("ann")
    (kit, theirs) = (ann.add_member("kit"), sign_up("zed").add_contract("Phone", 4000))
    internet = ann.add_contract("Internet", 6000)
    video = ann.add_perk("Video", [internet])
    rows = test_db.read_rows()
    expect kit.clear_away(internet).status() == 403
    for id in [video, theirs] { expect ann.clear_away(id).status() == 404 }
    deletion = ann.delete("/contracts/{internet}")
    expect deletion.status() == 409 and deletion.text_at("code") == "still_a_source"
    expect test_db.read_rows() == rows

    expect_cleared(ann.clear_away(internet), [(video, "Video")], [])
    expect ann.clear_away(internet).status() == 404
  })
}

test "whatever fails, a contract is cleared away whole or not at all, and a retry is told what went" {
  with_server(() => {
    var ann = sign_up("ann")
    ids = add_bundle(ann)
    _ = ann.add_perk("Music", [ids.phone, ids.video])
    ann.mark(ids.delivery, "used")
    before = ann.records()
    ann.client = ann.client.with_header("idempotency-key", "k")
    first = simulate(() => ann.clear_away(ids.internet))
    found = ann.records()

    expect_cleared(
      ann.clear_away(ids.internet),
      [(ids.video, "Video"), (ids.delivery, "Delivery")],
      [(ids.deal, "Deal")],
    )
    expect ann.counts() == [1, 1, 0, 0]
    expect found == ann.records() or (found == before and first.end is not :status(200))
  })
}

test "of two contracts that are cleared away at once, the later takes the perk that they shared" {
  with_server(() => {
    ann = sign_up("ann")
    (phone, internet) = (ann.add_contract("Phone", 4000), ann.add_contract("Internet", 6000))
    _ = ann.add_perk("Music", [phone, internet])
    expect ann.race(() => ann.clear_away(phone), () => ann.clear_away(internet)) == (200, 200)
    expect ann.counts() == [0, 0, 0, 0]
  })
}

test "a perk that gets another source as its contract is cleared away either stays, or was gone" {
  with_server(() => {
    ann = sign_up("ann")
    ids = add_bundle(ann)
    shared_perk = object("'name':'Video','sources':[{ids.phone},{ids.internet}]")
    statuses =
      ann.race(() => ann.put("/perks/{ids.video}", shared_perk), () => ann.clear_away(ids.internet))
    perks = ann.counts()[1]
    expect (statuses == (204, 200) and perks == 2) or (statuses == (404, 200) and perks == 0)
  })
}

// ## Health

fn health() -> Int { anonymous().get("/healthz").status() }

test "the health check fails while the database is down, and passes once it's back" {
  with_server(() => {
    expect health() == 200
    set_peer("sql", :down)
    expect becomes_true(10s, () => health() == 503)
    set_peer("sql", :ok)
    expect becomes_true(10s, () => health() == 200)
  })
}

// ## Drawn families

// Two families take turns, so each also shows that the other's records don't reach its replies.
test "drawn families get the model's answers, as their records and marks change" (seed: sim.Seed) {
  set_time_limit(2m)
  with_server(() => {
    var rng = random.new(seed)
    var families = [drawn_family.found("ann", edit rng), drawn_family.found("zed", edit rng)]
    for _ in 0..4 {
      for edit family in families {
        for _ in 0..10 { family.change(edit rng) }
      }

      for family in families {
        family.check_savings(edit rng)
        family.check_plan(edit rng)
      }
    }

    for family in families { family.check_listings() }
    for edit family in families { family.clear_away(edit rng) }
    for family in families { family.check_listings() }
  })
}
