// Adding, replacing, listing and deleting contracts, perks, discounts and marks.
import tasks
import ../main { with_server }
import ./helpers/people { sign_up }
import ./helpers/replies { object }

with main

// ## Contracts

test "a contract reads back as it was last saved, until it's deleted" {
  with_server(() => {
    ann = sign_up("ann")
    terms = `'name':'Gym','monthly_cents':3000,'notice_months':2,'exit_fee_cents':500,`
      + `'exit_fee_last_month':'2027-09','replacement':{'monthly_cents':900,'keeps_perks':true}`
    id = ann.add("/contracts", terms)
    expect ann.get("/contracts").json_at("contracts.0") == object("'id':{id},{terms}")

    expect ann.put("/contracts/{id}", `{"name":"Pool","monthly_cents":10}`).status() == 204
    expect ann.add_member("kit").get("/contracts").json_at("contracts.0")
      == object("'id':{id},'name':'Pool','monthly_cents':10,'notice_months':0,'exit_fee_cents':0")

    expect ann.delete("/contracts/{id}").status() == 204
    expect ann.delete("/contracts/{id}").status() == 404
    expect ann.get("/contracts").int_at("contracts.size") == 0
  })
}

test "a contract with a bad or a misspelled field is refused" {
  with_server(() => {
    ann = sign_up("ann")
    for body in [
      `{"name":"Gym"}`,
      `{"name":"Gym","monthly_cents":-1}`,
      `{"name":"Gym","monthly_cents":9.99}`,
      `{"name":"Gym","monthly_cents":100000001}`,
      `{"name":"Gym","monthly_cents":1,"exit_fee":500}`,
      `{"name":"Gym","monthly_cents":1,"exit_fee_last_month":"2027-13"}`,
      `{"name":"Gym","monthly_cents":1,"replacement":{}}`,
      `{"name":"G\u0000m","monthly_cents":1}`,
    ] {
      expect ann.post("/contracts", body).status() == 400
    }
  })
}

// ## Perks

test "a perk reads back as it was last saved, with each source once" {
  with_server(() => {
    ann = sign_up("ann")
    phone = ann.add_contract("Phone", 4000)
    terms = "'name':'Video','sources':[{phone}],'last_month':'2027-09',"
      + `'replacement':{'monthly_cents':900,'keeps_perks':true}`
    id = ann.add("/perks", terms)
    expect ann.get("/perks").json_at("perks.0") == object("'id':{id},{terms}")

    expect ann.put("/perks/{id}", object("'name':'TV','sources':[{id},{phone},{id}]")).status()
      == 204
    expect ann.get("/perks").json_at("perks.0")
      == object("'id':{id},'name':'TV','sources':[{phone},{id}]")
    expect ann.delete("/perks/{id}").status() == 204
    expect ann.get("/perks").int_at("perks.size") == 0
  })
}

test "a perk needs a source, which has to be the family's own" {
  with_server(() => {
    ann = sign_up("ann")
    theirs = sign_up("zed").add_contract("Phone", 4000)
    expect ann.post("/perks", object("'name':'Video','sources':[]")).status() == 400
    for id in [theirs, theirs + 1] {
      expect ann.post("/perks", object("'name':'Video','sources':[{id}]")).text_at("code")
        == "unknown_source"
    }
  })
}

test "a perk's id isn't a contract's, nor the other way around" {
  with_server(() => {
    ann = sign_up("ann")
    contract = "'name':'Phone','monthly_cents':4000"
    phone = ann.add("/contracts", contract)
    perk = "'name':'Video','sources':[{phone}]"
    video = ann.add("/perks", perk)
    expect ann.put("/contracts/{video}", object(contract)).status() == 404
    expect ann.put("/perks/{phone}", object(perk)).status() == 404
    expect ann.delete("/contracts/{video}").status() == 404
    expect ann.delete("/perks/{phone}").status() == 404
  })
}

test "a source can't be deleted from under a perk, even as the perk is added" {
  with_server(() => {
    ann = sign_up("ann")
    phone = ann.add_contract("Phone", 4000)
    perk = object("'name':'Video','sources':[{phone}]")
    video = ann.post("/perks", perk).int_at("id")
    expect ann.delete("/contracts/{phone}").text_at("code") == "still_a_source"
    expect ann.delete("/perks/{video}").status() == 204

    statuses = ann.race(() => ann.post("/perks", perk), () => ann.delete("/contracts/{phone}"))
    expect statuses == (201, 409) or statuses == (400, 204)
  })
}

// ## Discounts

test "a discount reads back as it was last saved, until it's deleted" {
  with_server(() => {
    ann = sign_up("ann")
    phone = ann.add_contract("Phone", 4000)
    internet = ann.add_contract("Internet", 6000)
    first = "'name':'Bundle','contract_id':{internet},'cents_off':1000,'sources':[{phone}]"
    id = ann.add("/discounts", first)
    expect ann.get("/discounts").json_at("discounts.0") == object("'id':{id},{first}")

    second = "'name':'Intro','contract_id':{phone},'percent_off':12.25,'sources':[{internet}],"
      + "'last_month':'2027-05'"
    expect ann.put("/discounts/{id}", object(second)).status() == 204
    expect ann.get("/discounts").json_at("discounts.0") == object("'id':{id},{second}")
    expect ann.delete("/discounts/{id}").status() == 204
    expect ann.put("/discounts/{id}", object(second)).status() == 404
  })
}

test "a discount has one amount, and is on a contract" {
  with_server(() => {
    ann = sign_up("ann")
    phone = ann.add_contract("Phone", 4000)
    video = ann.add_perk("Video", [phone])
    for terms in [
      "'contract_id':{phone}",
      "'contract_id':{phone},'cents_off':1,'percent_off':1",
      "'contract_id':{phone},'percent_off':100.01",
      "'contract_id':{phone},'percent_off':0.001",
      "'contract_id':{video},'cents_off':1",
    ] {
      expect ann.post("/discounts", object("'name':'Deal','sources':[{phone}],{terms}")).status()
        == 400
    }
  })
}

test "a contract takes its own discounts with it, but not those that it's a source of" {
  with_server(() => {
    ann = sign_up("ann")
    phone = ann.add_contract("Phone", 4000)
    internet = ann.add_contract("Internet", 6000)
    _ = ann.add_discount("Deal", internet, :cents(1), [phone, internet])
    expect ann.delete("/contracts/{phone}").text_at("code") == "still_a_source"
    expect ann.delete("/contracts/{internet}").status() == 204
    expect ann.get("/discounts").int_at("discounts.size") == 0
  })
}

// ## Marks

test "members mark at the same time, and each changes only their own mark" {
  with_server(() => {
    ann = sign_up("ann")
    phone = ann.add_contract("Phone", 4000)
    kit = ann.add_member("kit")
    _ = tasks.map_index(3, i => if i == 0 {
      ann.mark(phone, "used")
    } else {
      kit.mark(phone, "essential")
    })

    expect kit.get("/marks").int_at("marks.size") == 2

    ann.mark(phone, "unused")
    expect ann.get("/marks").json_at("marks")
      == "[{object("'item_id':{phone},'member_id':{kit.id},'need':'essential'")}]"
    expect kit.put("/marks/{phone + 100}", `{"need":"used"}`).status() == 404

    expect ann.remove(kit).status() == 204
    expect ann.get("/marks").int_at("marks.size") == 0
  })
}

test "what's marked essential is only deleted on purpose" {
  with_server(() => {
    ann = sign_up("ann")
    kit = ann.add_member("kit")
    phone = ann.add_contract("Phone", 4000)
    video = ann.add_perk("Video", [phone])
    for (id, path) in [(video, "/perks/{video}"), (phone, "/contracts/{phone}")] {
      kit.mark(id, "essential")
      expect ann.delete(path).text_at("code") == "marked_essential"
      expect ann.delete("{path}?even_if_essential=true").status() == 204
    }

    expect kit.get("/marks").int_at("marks.size") == 0
  })
}

test "an essential mark that races a deletion either stops it, or is refused" {
  with_server(() => {
    ann = sign_up("ann")
    kit = ann.add_member("kit")
    phone = ann.add_contract("Phone", 4000)
    statuses = ann.race(
      () => kit.put("/marks/{phone}", `{"need":"essential"}`),
      () => ann.delete("/contracts/{phone}"),
    )
    left = ann.get("/contracts").int_at("contracts.size")
    expect (statuses == (204, 409) and left == 1) or (statuses == (404, 204) and left == 0)
  })
}
