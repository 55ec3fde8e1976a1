// These tests run the real server beside an empty database, on a simulated network and clock.
import json
import keys { FakeKeys }
import tasks
import server/access_test { Customer }
import server/db { Schema }
import server/scenarios { Reply, TestClient, anonymous, as_user }
import server/test_db

with scenarios

// The test database accepts any client, so its password is empty.
with Keys, KeyChecks = FakeKeys.with_keys([("DATABASE_URL", "".bytes)])

fn with_server(scene: fn()) { test_db.run(main, database.Migrations.steps, scene) }

// A member, whose requests go to paths under their own family's.
data Person { id: Int, home: Text, client: TestClient }

fn person(name: Str, home: Str, reply: Reply) -> Person {
  client = as_user(name).with_header("authorization", "Bearer {reply.text_at("token")}")
  Person { id: reply.int_at("member_id"), home, client }
}

fn Person.get(self, path: Str) -> Reply { @client.get("{@home}{path}") }
fn Person.post(self, path: Str, body: Str) -> Reply { @client.post("{@home}{path}", body) }
fn Person.delete(self, path: Str) -> Reply { @client.delete("{@home}{path}") }

fn sign_up(name: Str) -> Person {
  body = json.object().put("name", "{name}'s family").put("parent_name", name).finish()
  reply = anonymous().post("/families", body)
  person(name, "/families/{reply.text_at("family_id")}", reply)
}

fn Person.add_member(self, name: Str, role: Str = "member") -> Person {
  body = json.object().put("name", name).put("role", role).finish()
  person(name, @home, @post("/members", body))
}

// ## Families

test "a family is seen by its members, and nobody else" {
  with_server(() => {
    (ann, stranger) = (sign_up("ann"), sign_up("zed"))
    family = ann.add_member("kit").get("")
    expect family.text_at("name") == "ann's family" and family.int_at("members.size") == 2
    expect family.text_at("members.0.role") == "parent"
    expect stranger.client.get(ann.home).status() == 404
    expect anonymous().get(ann.home).status() == 401
    expect anonymous().post("/families", `{"name":"","parent_name":"bo"}`).status() == 400
  })
}

test "a token is replaced by its member or a parent, which ends the last one" {
  with_server(() => {
    ann = sign_up("ann")
    (kit, lou) = (ann.add_member("kit"), ann.add_member("lou"))
    expect kit.post("/members/{ann.id}/token", "").status() == 403
    token = kit.post("/members/{kit.id}/token", "").text_at("token")
    expect as_user("kit").with_header("authorization", "Bearer {token}").get(ann.home).status()
      == 200
    expect ann.post("/members/{lou.id}/token", "").status() == 201
    expect kit.get("").status() == 401 and lou.get("").status() == 401
  })
}

test "a family keeps a parent, even if two remove each other or themselves at once" {
  with_server(() => {
    ann = sign_up("ann")
    expect ann.delete("/members/{ann.id}").status() == 409
    (parents, kit) = ([copy ann, ann.add_member("bo", "parent")], ann.add_member("kit"))
    shift = each(0, 1)
    statuses =
      tasks.map_index(2, i => parents[i].delete("/members/{parents[(i + shift) % 2].id}").status())
    expect statuses.count(status => status == 204) == 1
    expect kit.get("").int_at("members.size") == 2
  })
}

// ## Access

fn set_up_family(name: Str) -> Customer {
  parent = sign_up(name)
  (child, leaver) =
    (parent.add_member("{name} junior"), parent.add_member("{name} senior", "parent"))
  Customer {
    people: [copy parent.client, copy child.client],
    refused: [(copy child.client, "POST PUT PATCH DELETE /families/:family/*")],
    leavers: [
      (
        copy leaver.client,
        parent.client.new_request("DELETE", "{parent.home}/members/{leaver.id}", ""),
      ),
    ],
  }
}

// This finds each route by itself, including any that's added later.
test "each route keeps families apart, and only parents change the records" {
  set_time_limit(5m)
  access_test.run(with_server, set_up_family)
}
