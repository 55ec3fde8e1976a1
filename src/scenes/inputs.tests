// Options and bodies that a route doesn't take.
import server/scenarios { Call, Reply, anonymous, served_routes }
import server/test_db
import ../main { with_server }
import ./helpers/people { sign_up }
import ./helpers/replies { expect_cleared, summary_of }
import ./helpers/writes { every_write, success_of }

with main

fn expect_unknown_option(reply: Reply, name: Str) {
  expect reply.status() == 400 and reply.text_at("field") == name
}

test "an option that's misspelled, or is another route's, is refused by its name" {
  with_server(() => {
    ann = sign_up("ann")
    phone = ann.add_contract("Phone", 1000)
    for (path, name) in [
      ("/plan?kep={phone}", "kep"),
      ("/plan?Keep={phone}", "Keep"),
      ("/plan?keep[]={phone}", "keep[]"),
      ("/plan?keep%5B%5D={phone}", "keep[]"),
      ("/plan?keep={phone}&start=2027-02&kep", "kep"),
      ("/plan?zz=1&aa=1", "zz"),
      ("/comparison?cancle={phone}", "cancle"),
      ("/ranking?keep={phone}", "keep"),
      ("/contracts?x=1", "x"),
    ] {
      expect_unknown_option(ann.get(path), name)
    }

    for query in ["keep={phone}", "%6Beep={phone}&"] {
      expect summary_of(ann.plan(query)) == (0, "")
    }
  })
}

test "a contract isn't cleared away or deleted at once by a request that names a month" {
  with_server(() => {
    ann = sign_up("ann")
    phone = ann.add_contract("Phone", 1000)
    rows = test_db.read_rows()
    for (method, end) in [("POST", "/cancel"), ("DELETE", "")] {
      path = "{ann.home}/contracts/{phone}{end}"
      expect_unknown_option(
        ann.client.new_request(method, "{path}?month=2027-06", "").send(),
        "month",
      )
      expect ann.client.new_request(method, path, `{"month": "2027-06"}`).send().status() == 400
    }

    expect test_db.read_rows() == rows
    expect_cleared(ann.clear_away(phone), [], [])
  })
}

test "a caller who isn't let in is told that, and not what the route doesn't take" {
  with_server(() => {
    ann = sign_up("ann")
    path = "{ann.home}/contracts/{ann.add_contract("Phone", 1000)}?x=1"
    clients = [anonymous(), ann.add_member("kit").client, sign_up("zed").client, copy ann.client]
    expect clients.map(client => client.new_request("DELETE", path, `{}`).send().status())
      == [401, 403, 404, 400]
  })
}

test "the body of a read is ignored" {
  with_server(() => {
    ann = sign_up("ann")
    _ = ann.add_contract("Phone", 1000)
    reply = ann.client.new_request("GET", "{ann.home}/contracts", `{}`).send()
    expect (reply.status(), reply.body) == (200, ann.get("/contracts").body)
  })
}

// The options that README.md gives each route.
fn options_of(method: Str, path: Str) -> List<Text> {
  if path.contains("/comparison") { return ["cancel", "start"] }
  if path.contains("/ranking") { return ["start"] }
  if path.contains("/plan") { return ["keep", "may_lose", "start"] }
  deletes_item = method == "DELETE" and (path.contains("/contracts/") or path.contains("/perks/"))
  if deletes_item { ["even_if_essential"] } else { [] }
}

// This finds each route by itself, including any that's added later.
test "every route refuses each option that isn't its own, and nothing changes" {
  set_time_limit(2m)
  with_server(() => {
    ann = sign_up("ann")
    var calls = every_write(ann)
    calls.push(anonymous().new_request("POST", "/families", `{"name":"Bo's","parent_name":"bo"}`))
    for (method, pattern) in served_routes() {
      path = pattern.strip_prefix("/families/:family") else continue
      if method == "GET" {
        calls.push(ann.client.new_request("GET", "{ann.home}{path}", ""))
      }
    }

    expect calls.size == served_routes().count(((_, pattern)) => pattern.starts_with("/families"))
    rows = test_db.read_rows()
    for call in calls {
      for name in ["cancel", "start", "keep", "may_lose", "even_if_essential", "Start", "id"] {
        if options_of(call.method, call.path).has(name) { continue }
        expect_unknown_option(Call { ..call, path: "{call.path}?{name}=1" }.send(), name)
      }
    }

    expect test_db.read_rows() == rows
  })
}

test "every write that works without a body refuses one, and nothing changes" {
  with_server(() => {
    calls = every_write(sign_up("ann")).filter(call => call.body.is_empty())
    rows = test_db.read_rows()
    for call in calls {
      for body in [`{}`, "null", " ", "not JSON"] {
        expect Call { ..call, body }.send().status() == 400
      }
    }

    expect test_db.read_rows() == rows
    for call in calls { expect call.send().status() == success_of(call) }
  })
}
