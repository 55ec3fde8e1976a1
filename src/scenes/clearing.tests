// Clearing away a contract that the family has canceled. essentials.tests has what stops that.
import server/test_db
import ../main { with_server }
import ./helpers/examples { add_bundle }
import ./helpers/people { sign_up }
import ./helpers/replies { expect_cleared, list_of, object, saves }

with main

test "a canceled contract takes its discounts, and its perks at any depth" {
  with_server(() => {
    ann = sign_up("ann")
    ids = add_bundle(ann)
    expect_cleared(
      ann.clear_away(ids.internet),
      [(ids.video, "Video"), (ids.delivery, "Delivery")],
      [(ids.deal, "Deal")],
    )
    expect ann.counts() == [1, 0, 0, 0]
    expect ann.ranking().json_at("worthwhile")
      == list_of([saves(ids.phone, "Phone", 48_000 - 5000)])
  })
}

test "a canceled contract takes a discount that it gave, and leaves the other's perks" {
  with_server(() => {
    ann = sign_up("ann")
    ids = add_bundle(ann)
    perks = ann.get("/perks").body
    expect_cleared(ann.clear_away(ids.phone), [], [(ids.deal, "Deal")])
    expect ann.get("/perks").body == perks
    expect ann.ranking().json_at("worthwhile") == list_of([saves(ids.internet, "Internet", 72_000)])
  })
}

test "a contract goes at once whatever its notice and fee, and a shared perk stays marked" {
  with_server(() => {
    ann = sign_up("ann")
    phone = ann.add_contract("Phone", 4000)
    music_plan = ann.add_contract("Music Plan", 1100, "'notice_months':2,'exit_fee_cents':5000")
    music = ann.add_perk("Music", [phone, music_plan])
    ann.mark(music, "used")
    expect_cleared(ann.clear_away(music_plan), [], [])
    expect ann.get("/perks").json_at("perks")
      == list_of(["'id':{music},'name':'Music','sources':[{phone}]"])
    expect ann.get("/marks").json_at("marks")
      == list_of(["'item_id':{music},'member_id':{ann.id},'need':'used'"])

    plan = ann.plan()
    expect plan.json_at("notices") == "[]"
    expect plan.int_at("if_kept_cents") == 48_000 and plan.int_at("if_canceled_cents") == 48_000
  })
}

test "a ring of perks goes with its contract, and so do their marks" {
  with_server(() => {
    ann = sign_up("ann")
    internet = ann.add_contract("Internet", 6000)
    video = ann.add_perk("Video", [internet])
    delivery = ann.add_perk("Delivery", [video])
    ring = object("'name':'Video','sources':[{internet},{delivery}]")
    expect ann.put("/perks/{video}", ring).status() == 204
    ann.mark(delivery, "used")
    expect_cleared(ann.clear_away(internet), [(video, "Video"), (delivery, "Delivery")], [])
    expect ann.counts() == [0, 0, 0, 0]
  })
}

test "a discount stays with the sources that it has left" {
  with_server(() => {
    ann = sign_up("ann")
    (gym, phone) = (ann.add_contract("Gym", 5000), ann.add_contract("Phone", 4000))
    internet = ann.add_contract("Internet", 6000)
    video = ann.add_perk("Video", [internet])
    partner = ann.add_discount("Partner", gym, :cents(500), [video, phone])
    promo = ann.add_discount("Promo", gym, :cents(1000), [video])
    expect_cleared(ann.clear_away(internet), [(video, "Video")], [(promo, "Promo")])
    expect ann.get("/discounts").json_at("discounts") == list_of([
      "'id':{partner},'name':'Partner','contract_id':{gym},'cents_off':500,'sources':[{phone}]",
    ])
    expect ann.compare("cancel={gym}").int_at("saving_cents") == 54_000
  })
}

test "only a parent clears away a contract, which has to be one that the family has" {
  with_server(() => {
    ann = sign_up("ann")
    (kit, theirs) = (ann.add_member("kit"), sign_up("zed").add_contract("Phone", 4000))
    internet = ann.add_contract("Internet", 6000)
    video = ann.add_perk("Video", [internet])
    rows = test_db.read_rows()
    expect kit.clear_away(internet).status() == 403
    for id in [video, theirs] { expect ann.clear_away(id).status() == 404 }
    deletion = ann.delete("/contracts/{internet}")
    expect deletion.status() == 409 and deletion.text_at("code") == "still_a_source"
    expect test_db.read_rows() == rows

    expect_cleared(ann.clear_away(internet), [(video, "Video")], [])
    expect ann.clear_away(internet).status() == 404
  })
}

// ## Faults and races

test "whatever fails, a contract is cleared away whole or not at all, and a retry is told what went" {
  with_server(() => {
    var ann = sign_up("ann")
    ids = add_bundle(ann)
    _ = ann.add_perk("Music", [ids.phone, ids.video])
    ann.mark(ids.delivery, "used")
    before = ann.records()
    ann.client = ann.client.with_header("idempotency-key", "k")
    first = simulate(() => ann.clear_away(ids.internet))
    found = ann.records()

    expect_cleared(
      ann.clear_away(ids.internet),
      [(ids.video, "Video"), (ids.delivery, "Delivery")],
      [(ids.deal, "Deal")],
    )
    expect ann.counts() == [1, 1, 0, 0]
    expect found == ann.records() or (found == before and first.end is not :status(200))
  })
}

test "of two contracts that are cleared away at once, the later takes the perk that they shared" {
  with_server(() => {
    ann = sign_up("ann")
    (phone, internet) = (ann.add_contract("Phone", 4000), ann.add_contract("Internet", 6000))
    _ = ann.add_perk("Music", [phone, internet])
    expect ann.race(() => ann.clear_away(phone), () => ann.clear_away(internet)) == (200, 200)
    expect ann.counts() == [0, 0, 0, 0]
  })
}

test "a perk that gets another source as its contract is cleared away either stays, or was gone" {
  with_server(() => {
    ann = sign_up("ann")
    ids = add_bundle(ann)
    shared_perk = object("'name':'Video','sources':[{ids.phone},{ids.internet}]")
    statuses =
      ann.race(() => ann.put("/perks/{ids.video}", shared_perk), () => ann.clear_away(ids.internet))
    perks = ann.counts()[1]
    expect (statuses == (204, 200) and perks == 2) or (statuses == (404, 200) and perks == 0)
  })
}
