// Which contracts the plan cancels, and when.
import json
import ../main { with_server }
import ../model
import ./helpers/examples { add_bundle, add_tv, replaced_for }
import ./helpers/people { sign_up }
import ./helpers/replies { list_of, named, notices_in, object, summary_of }

with main

test "the plan waits for a fee to end, unless paying it saves more" {
  with_server(() => {
    for (notice_months, fee, fee_last_month, saving, expected) in [
      (0, 30_000, "2027-02", 22_000, "'month':'2027-03','ends':'2027-03','exit_fee_cents':0"),
      (2, 5000, "2027-06", 15_000, "'month':'2027-02','ends':'2027-04','exit_fee_cents':5000"),
      (2, 6000, "2027-06", 14_000, "'month':'2027-05','ends':'2027-07','exit_fee_cents':0"),
    ] {
      ann = sign_up("ann")
      tv = add_tv(ann, notice_months, fee, fee_last_month)
      plan = ann.add_member("kit").plan()
      expect plan.int_at("saving_cents") == saving
      expect plan.json_at("notices") == list_of(["'id':{tv},'name':'TV',{expected}"])
    }
  })
}

test "the plan cancels two contracts that only save money together" {
  with_server(() => {
    ann = sign_up("ann")
    (a, b) = (ann.add_contract("A", 2000), ann.add_contract("B", 2000))
    for (id, other) in [(a, b), (b, a)] { _ = ann.add_discount("Deal", id, :cents(1000), [other]) }
    expect summary_of(ann.plan()) == (24_000, "A 2027-02, B 2027-02")

    plan = ann.plan("keep={a}")
    expect summary_of(plan) == (0, "")
    expect plan.int_at("if_kept_cents") == 24_000 and plan.int_at("if_canceled_cents") == 24_000
  })
}

test "the plan only gives up what it may, and never an essential" {
  with_server(() => {
    ann = sign_up("ann")
    (phone, music_plan) = (ann.add_contract("Phone", 4000), ann.add_contract("Music Plan", 1100))
    terms = "'name':'Music','sources':[{phone},{music_plan}]"
    music = ann.add("/perks", terms)
    ann.mark(phone, "used")
    ann.mark(music, "essential")
    expect summary_of(ann.plan()) == (13_200, "Music Plan 2027-02")

    plan = ann.plan("may_lose={phone}")
    expect summary_of(plan) == (48_000, "Phone 2027-02")
    expect plan.json_at("given_up") == named([(phone, "Phone")])

    priced = object("{terms},{replaced_for(900)}")
    expect ann.put("/perks/{music}", priced).status() == 204
    expect summary_of(ann.plan("may_lose={phone}")) == (50_400, "Phone 2027-02, Music Plan 2027-02")
    for option in ["may_lose", "keep"] { expect ann.get("/plan?{option}={music}").status() == 400 }
  })
}

test "the plan keeps what's free while it's free, and a contract while it pays for itself" {
  with_server(() => {
    ann = sign_up("ann")
    internet = ann.add_contract("Internet", 6000)
    (phone, video) = (ann.add_contract("Phone", 1000), ann.add_contract("Video", 1500))
    ann.mark(internet, "used")
    _ = ann.add_discount("Deal", internet, :cents(2500), [phone], "'last_month':'2027-07'")
    _ = ann.add_discount("Trial", video, :percent(100), [video], "'last_month':'2027-04'")
    expect summary_of(ann.plan()) == (19_500, "Video 2027-05, Phone 2027-08")
    expect ann.compare("cancel={phone}@2027-08&cancel={video}@2027-05").body
      == json.encode(json.decode<model.Comparison>(ann.plan().body))
  })
}

test "the plan cancels in its last month for a small gain, whatever that costs the year after" {
  with_server(() => {
    ann = sign_up("ann")
    internet = ann.add_contract("Internet", 6000)
    phone =
      ann.add_contract("Phone", 1000, "'exit_fee_cents':20000,'exit_fee_last_month':'2027-12'")
    trial = ann.add_perk("Trial", [internet], "'last_month':'2028-01'")
    ann.mark(internet, "used")
    ann.mark(ann.add_perk("Backup", [trial, phone], replaced_for(5000)), "essential")

    plan = ann.plan()
    expect summary_of(plan) == (1000, "Phone 2028-01")
    expect plan.int_at("notices.0.exit_fee_cents") == 0
    expect ann.get("/comparison?start=2028-02&cancel={phone}").int_at("saving_cents") == -48_000
  })
}

test "a group of eleven is refused until one is kept or unlinked" {
  with_server(() => {
    ann = sign_up("ann")
    linked = List.filled_by(11, _ => ann.add_contract("Linked", 1000))
    perk = ann.add_perk("Perk", linked)
    ann.mark(perk, "used")
    others = List.filled_by(20, _ => ann.add_contract("Other", 100))

    refusal = ann.get("/plan?start=2027-02")
    expect refusal.status() == 409 and refusal.text_at("code") == "too_many_linked"
    expect refusal.json_at("contracts") == named(linked.map(id => (id, "Linked")))

    kept = ann.plan("keep={linked[10]}")
    expect kept.int_at("saving_cents") == 144_000
    expect notices_in(kept).map(notice => notice.id) == linked[..10] + others

    fewer = object("'name':'Perk','sources':{json.encode(copy linked[..10])}")
    expect ann.put("/perks/{perk}", fewer).status() == 204
    cut = ann.plan()
    expect cut.int_at("saving_cents") == 144_000
    expect notices_in(cut).map(notice => notice.id) == linked[1..] + others
  })
}

test "a contract that the plan couldn't cancel counts toward its group's ten, unless it's kept" {
  with_server(() => {
    ann = sign_up("ann")
    ten = List.filled_by(10, _ => ann.add_contract("Linked", 1000))
    lease = ann.add_contract("Lease", 1000, "'notice_months':12")
    _ = ann.add_perk("Perk", ten + [lease])

    refusal = ann.get("/plan?start=2027-02")
    expect refusal.status() == 409 and refusal.text_at("code") == "too_many_linked"
    expect refusal.json_at("contracts") == named(ten.map(id => (id, "Linked")) + [(lease, "Lease")])

    kept = ann.plan("keep={lease}")
    expect kept.int_at("saving_cents") == 120_000
    expect notices_in(kept).map(notice => notice.id) == ten
  })
}

test "a plan's options name the family's own records, of the right kind" {
  with_server(() => {
    ann = sign_up("ann")
    expect summary_of(ann.plan()) == (0, "")
    expect ann.get("/plan").text_at("months.0.month") == "2027-04"

    (ours, theirs) = (add_bundle(ann), add_bundle(sign_up("zed")))
    for query in [
      "keep={ours.phone}&keep={theirs.phone}",
      "may_lose={ours.phone}&may_lose={theirs.video}",
      "keep={ours.deal}",
      "may_lose={ours.deal}",
      "keep={ours.phone}@2027-05",
      "may_lose=",
      "start=9999-02",
      "start=soon",
    ] {
      expect ann.get("/plan?{query}").status() == 400
    }

    twice = "keep={ours.phone}&keep={ours.phone}&may_lose={ours.phone}&may_lose={ours.video}"
    expect ann.plan(twice).body == ann.plan("keep={ours.phone}").body
  })
}
