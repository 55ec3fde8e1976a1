// What a comparison asks for and gets.
import json
import server/scenarios { move_clock }
import ../main { with_server }
import ./helpers/examples { add_bundle, add_tv, replaced_for }
import ./helpers/people { sign_up }

with main

test "a comparison starts next month, and its saving is the difference between its bills" {
  with_server(() => {
    ann = sign_up("ann")
    bundle = add_bundle(ann)
    reply = ann.add_member("kit").get("/comparison?cancel={bundle.phone}")
    expect reply.text_at("months.0.month") == "2027-04"
      and reply.text_at("months.11.month") == "2028-03"
    expect reply.text_at("months.0.lost_discounts.0.name") == "Deal"
    expect reply.int_at("saving_cents") == 12 * 3000 - 5000

    var difference = 0
    for month in json.parse(reply.body).at("months").items() {
      for line in month.at("if_kept").at("lines").items() { difference += line.at("cents").int() }
      for line in month.at("if_canceled").at("lines").items() {
        difference -= line.at("cents").int()
      }
    }

    expect difference == 12 * 3000 - 5000
    both =
      ann.get("/comparison?cancel={bundle.phone}&cancel={bundle.internet}&cancel={bundle.phone}")
    expect both.int_at("if_canceled_cents") == 5000
  })
}

test "the year starts next month in UTC, even on New Year's Eve" {
  with_server(() => {
    ann = sign_up("ann")
    path = "/comparison?cancel={add_bundle(ann).phone}"
    move_clock(305 * 24h + 14h + 50m)  // to 23:50 on 2027-12-31
    expect ann.get(path).text_at("months.0.month") == "2028-01"
    expect ann.get("/ranking").body == ann.get("/ranking?start=2028-01").body
    move_clock(20m)
    expect ann.get(path).text_at("months.0.month") == "2028-02"
  })
}

test "each stored term reaches the bills" {
  with_server(() => {
    ann = sign_up("ann")
    gym = ann.add_contract(
      "Gym",
      1000,
      `'notice_months':1,'exit_fee_cents':7,`
        + `'exit_fee_last_month':'2030-02','replacement':{'monthly_cents':300,'keeps_perks':true}`,
    )
    sauna = ann.add_perk("Sauna", [gym], "'last_month':'2030-03',{replaced_for(50)}")
    _ = ann.add_discount("Intro", gym, :percent(12.5), [gym], "'last_month':'2030-02'")
    for id in [gym, sauna] { ann.mark(id, "used") }

    reply = ann.get("/comparison?cancel={gym}&start=2030-01")
    expect List.filled_by(4, at => reply.int_at("months.{at}.if_kept.total_cents"))
      == [875, 875, 1000, 1050]
    expect List.filled_by(4, at => reply.int_at("months.{at}.if_canceled.total_cents"))
      == [875, 307, 300, 350]

    // A month later, the notice runs past the fee.
    expect ann.get("/comparison?cancel={gym}&start=2030-02")
        .int_at("months.1.if_canceled.total_cents")
      == 300
    expect ann.get("/ranking?start=2030-01").int_at("worthwhile.0.saving_cents")
      == reply.int_at("saving_cents")
  })
}

test "what nobody uses isn't bought, even if that would bring back a dearer perk" {
  with_server(() => {
    ann = sign_up("ann")
    internet = ann.add_contract("Internet", 6000)
    video =
      ann.add_perk("Video", [internet], `'replacement':{'monthly_cents':500,'keeps_perks':true}`)
    ann.mark(ann.add_perk("Delivery", [video], replaced_for(7000)), "used")
    expect ann.compare("cancel={internet}").int_at("saving_cents") == -12_000
    ann.mark(video, "used")
    expect ann.compare("cancel={internet}").int_at("saving_cents") == 66_000
  })
}

test "only the family's own contracts can be canceled, in a year that exists" {
  with_server(() => {
    ann = sign_up("ann")
    (bundle, theirs) = (add_bundle(ann), add_bundle(sign_up("zed")))
    for query in [
      "",
      "cancel={bundle.video}",
      "cancel={bundle.phone}&cancel={theirs.phone}",
      "cancel={bundle.phone}&start=9999-02",
      "cancel={bundle.phone}&start=soon",
    ] {
      expect ann.get("/comparison?{query}").status() == 400
    }

    expect ann.get("/ranking?start=9999-02").status() == 400
  })
}

// ## Giving notice later

test "waiting a month avoids a fee, which the ranking doesn't try" {
  with_server(() => {
    ann = sign_up("ann")
    tv = add_tv(ann, 0, 30_000, "2027-02")
    expect ann.compare("cancel={tv}").int_at("saving_cents") == -6000
    expect ann.compare("cancel={tv}@2027-03").int_at("saving_cents") == 22_000
    expect ann.compare("cancel={tv}%402027-03").int_at("saving_cents") == 22_000
    expect ann.compare("cancel={tv}&cancel={tv}@2027-02").body == ann.compare("cancel={tv}").body
    expect ann.ranking().json_at("worthwhile") == "[]"
  })
}

test "notice is given in one month, from which the contract ends within the year" {
  with_server(() => {
    ann = sign_up("ann")
    tv = add_tv(ann, 2, 6000, "2027-06")
    expect ann.compare("cancel={tv}@2027-11").int_at("saving_cents") == 2000
    expect ann.compare("cancel={tv}@2027-11&cancel={tv}@2027-11").int_at("saving_cents") == 2000
    for month in ["2027-12", "2027-01", "2027-13", "9999-12", "2027-3", "2027-03@2027-03", ""] {
      expect ann.compare("cancel={tv}@{month}").status() == 400
    }

    for query in [
      "cancel={tv}&cancel={tv}@2027-03",
      "cancel={tv}@2027-03&cancel={tv}",
      "cancel={tv}@2027-03&cancel={tv}@2027-04",
      "cancel={tv + 1}@2027-03",
      "cancel=@2027-03",
      "cancel=",
    ] {
      expect ann.compare(query).status() == 400
    }

    lease = ann.add_contract("Lease", 100, "'notice_months':12")
    expect ann.compare("cancel={lease}").int_at("saving_cents") == 0
    expect ann.compare("cancel={lease}@2027-02").status() == 400
  })
}
