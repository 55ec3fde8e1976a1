// No comparison, ranking, plan or clearing away takes an essential that has no priced replacement.
import server/scenarios { move_clock }
import server/test_db
import ../main { with_server }
import ./helpers/examples { add_backup, add_bundle, add_cloud, replaced_for }
import ./helpers/people { sign_up }
import ./helpers/replies {
  expect_cleared, expect_unpriced, list_of, named, object, saves, summary_of,
}

with main

test "the strongest mark counts, and an essential holds up a saving until it's priced" {
  with_server(() => {
    ann = sign_up("ann")
    (kit, bundle) = (ann.add_member("kit"), add_bundle(ann))
    path = "/comparison?cancel={bundle.internet}"
    expect ann.get(path).int_at("saving_cents") == 12 * 5000

    kit.mark(bundle.video, "used")
    ann.mark(bundle.delivery, "used")
    expect ann.get(path).int_at("saving_cents") == 12 * 3500
    expect ann.get(path).text_at("given_up.0.name") == "Delivery"
    expect ann.get("/ranking").int_at("worthwhile.0.id") == bundle.internet

    kit.mark(bundle.delivery, "essential")
    expect ann.get(path).status() == 409
      and ann.get(path).int_at("unpriced.0.id") == bundle.delivery
    expect ann.get("/ranking").int_at("blocked.0.id") == bundle.internet

    priced = "'name':'Delivery','sources':[{bundle.video}],{replaced_for(1000)}"
    expect ann.put("/perks/{bundle.delivery}", object(priced)).status() == 204
    ranked = ann.get("/ranking")
    expect ranked.int_at("worthwhile.0.saving_cents") == 31_000
      and ranked.int_at("blocked.size") == 0
    expect ranked.int_at("worthwhile.1.saving_cents") == 12 * 2500
  })
}

test "anyone's essential stops a contract from being cleared away, until it's priced" {
  with_server(() => {
    ann = sign_up("ann")
    (kit, ids) = (ann.add_member("kit"), add_bundle(ann))
    kit.mark(ids.delivery, "essential")
    rows = test_db.read_rows()
    expect_unpriced(ann.clear_away(ids.internet), named([(ids.delivery, "Delivery")]))
    expect test_db.read_rows() == rows

    priced = "'name':'Delivery','sources':[{ids.video}],{replaced_for(1)}"
    expect ann.put("/perks/{ids.delivery}", object(priced)).status() == 204
    expect ann.clear_away(ids.internet).status() == 200
    expect ann.counts() == [1, 0, 0, 0]
  })
}

test "a comparison lists the soonest loss first, and clearing away the oldest" {
  with_server(() => {
    ann = sign_up("ann")
    trial = ann.add_perk("Trial", [ann.add_contract("Internet", 6000)], "'last_month':'2027-08'")
    phone = ann.add_contract("Phone", 1000)
    (backup, alarm) = (ann.add_perk("Backup", [trial, phone]), ann.add_perk("Alarm", [phone]))
    for id in [phone, backup, alarm] { ann.mark(id, "essential") }
    expect_unpriced(
      ann.compare("cancel={phone}"),
      named([(phone, "Phone"), (alarm, "Alarm"), (backup, "Backup")]),
    )
    expect_unpriced(
      ann.clear_away(phone),
      named([(phone, "Phone"), (backup, "Backup"), (alarm, "Alarm")]),
    )
  })
}

test "an essential mark that races a contract being cleared away either stops it, or is refused" {
  with_server(() => {
    ann = sign_up("ann")
    (kit, ids) = (ann.add_member("kit"), add_bundle(ann))
    statuses = ann.race(
      () => kit.put("/marks/{ids.delivery}", `{"need":"essential"}`),
      () => ann.clear_away(ids.internet),
    )
    perks = ann.counts()[1]
    expect (statuses == (204, 409) and perks == 2) or (statuses == (404, 200) and perks == 0)
  })
}

// ## Essentials that run out by themselves

test "an essential that runs out anyway only blocks the contract that it comes with" {
  with_server(() => {
    ann = sign_up("ann")
    ids = add_cloud(ann, "'last_month':'2027-10'")
    (gym, phone, ranking) =
      (ann.compare("cancel={ids.gym}"), ann.compare("cancel={ids.phone}"), ann.ranking())
    expect gym.status() == 200
    expect gym.int_at("saving_cents") == 60_000 and gym.json_at("given_up") == "[]"
    expect gym.json_at("running_out") == ids.missing_from("2027-11")
    expect ranking.json_at("running_out") == ids.missing_from("2027-11")

    cloud = named([(ids.cloud, "Cloud")])
    expect_unpriced(phone, cloud)
    expect ranking.json_at("worthwhile") == list_of([saves(ids.gym, "Gym", 60_000)])
    expect ranking.json_at("blocked")
      == list_of(["'id':{ids.phone},'name':'Phone','unpriced':{cloud}"])
  })
}

test "an essential that has already run out blocks nothing" {
  with_server(() => {
    ann = sign_up("ann")
    ids = add_cloud(ann, "'last_month':'2026-12'")
    ranking = ann.ranking()
    expect ranking.json_at("worthwhile")
      == list_of([saves(ids.gym, "Gym", 60_000), saves(ids.phone, "Phone", 48_000)])
    expect ranking.json_at("blocked") == "[]"
    expect ranking.json_at("running_out") == ids.missing_from("2027-02")
  })
}

test "a cancellation isn't refused if its notice lasts as long as the essential does" {
  with_server(() => {
    (ann, zed) = (sign_up("ann"), sign_up("zed"))
    ids = add_cloud(ann, "'last_month':'2027-10'", notice_months: 9)
    phone = ann.compare("cancel={ids.phone}")
    expect phone.status() == 200 and phone.int_at("saving_cents") == 12_000
    expect phone.json_at("running_out") == ids.missing_from("2027-11")

    sooner = add_cloud(zed, "'last_month':'2027-10'", notice_months: 8)
    expect zed.compare("cancel={sooner.phone}").status() == 409
  })
}

test "an essential that runs out is replaced in both years, if it has a price" {
  with_server(() => {
    ann = sign_up("ann")
    ids = add_cloud(ann, "'last_month':'2027-10',{replaced_for(300)}")
    ranking = ann.ranking()
    expect ranking.json_at("worthwhile")
      == list_of([saves(ids.gym, "Gym", 60_000), saves(ids.phone, "Phone", 45_300)])
    expect ranking.json_at("running_out") == "[]"
  })
}

test "a later notice is refused until the essential has run out" {
  with_server(() => {
    ann = sign_up("ann")
    ids = add_cloud(ann, "'last_month':'2027-10'")
    expect_unpriced(ann.compare("cancel={ids.phone}@2027-10"), named([(ids.cloud, "Cloud")]))
    expect ann.compare("cancel={ids.gym}&cancel={ids.phone}@2027-11").int_at("saving_cents")
      == 72_000
  })
}

test "the plan keeps a contract until its essential runs out" {
  with_server(() => {
    ann = sign_up("ann")
    ids = add_cloud(ann, "'last_month':'2027-10'")
    plan = ann.plan()
    expect summary_of(plan) == (72_000, "Gym 2027-02, Phone 2027-11")
    expect plan.json_at("running_out") == ids.missing_from("2027-11")
  })
}

test "a contract can be cleared away once its essential has run out" {
  with_server(() => {
    ann = sign_up("ann")
    ids = add_cloud(ann, "'last_month':'2027-03'")
    expect ann.clear_away(ids.phone).status() == 409
    move_clock(31 * 24h)  // to 2027-04-01
    expect_cleared(ann.clear_away(ids.phone), [(ids.cloud, "Cloud")], [])
  })
}

// ## Losses after the year

test "a contract isn't canceled if an essential would go when a trial ends, however late" {
  trial_last_month = each("2028-01", "2040-06", "9999-12")
  with_server(() => {
    ann = sign_up("ann")
    ids = add_backup(ann, trial_last_month)
    backup = named([(ids.backup, "Backup")])
    expect_unpriced(ann.compare("cancel={ids.phone}"), backup)

    ranking = ann.ranking()
    given_up = named([(ids.internet, "Internet")])
    expect ranking.json_at("worthwhile")
      == list_of([saves(ids.internet, "Internet", 72_000).replace("[]", given_up)])
    expect ranking.json_at("blocked")
      == list_of(["'id':{ids.phone},'name':'Phone','unpriced':{backup}"])
    expect ranking.json_at("running_out") == "[]"

    expect summary_of(ann.plan()) == (0, "")
    expect summary_of(ann.plan("may_lose={ids.internet}")) == (72_000, "Internet 2027-02")

    rows = test_db.read_rows()
    expect_unpriced(ann.clear_away(ids.phone), backup)
    expect test_db.read_rows() == rows
  })
}

test "it is canceled if the essential has a price, or ends with the trial anyway" {
  terms = each(replaced_for(5000), "'last_month':'2028-01'")
  with_server(() => {
    ann = sign_up("ann")
    phone = add_backup(ann, "2028-01", terms).phone
    expect ann.compare("cancel={phone}").int_at("saving_cents") == 12_000
    expect ann.compare("cancel={phone}").json_at("running_out") == "[]"
    expect_cleared(ann.clear_away(phone), [], [])
  })
}

test "a notice that runs past the year hides a fee and what's used, but not an essential" {
  with_server(() => {
    ann = sign_up("ann")
    phone = ann.add_contract("Phone", 1000, "'notice_months':12,'exit_fee_cents':50000")
    backup = ann.add_perk("Backup", [phone])
    ann.mark(backup, "essential")
    unpriced = named([(backup, "Backup")])
    expect_unpriced(ann.compare("cancel={phone}"), unpriced)
    expect ann.ranking().json_at("blocked")
      == list_of(["'id':{phone},'name':'Phone','unpriced':{unpriced}"])

    ann.mark(backup, "used")
    expect ann.compare("cancel={phone}").int_at("saving_cents") == 0
    expect ann.compare("cancel={phone}").json_at("given_up") == "[]"
  })
}
