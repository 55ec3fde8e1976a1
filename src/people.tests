// The members of a family, as clients of the server in a scene.
import json
import server/scenarios { Reply, TestClient, anonymous, as_user }

// A member, whose requests go to paths under their own family's.
pub data Person { id: Int, home: Text, client: TestClient }

fn person(name: Str, home: Str, reply: Reply) -> Person {
  Person { id: reply.int_at("member_id"), home, client: signed_in(name, reply) }
}

fn signed_in(name: Str, reply: Reply) -> TestClient {
  as_user(name).with_header("authorization", "Bearer {reply.text_at("token")}")
}

pub fn Person.get(self, path: Str) -> Reply { @client.get("{@home}{path}") }
pub fn Person.post(self, path: Str, body: Str) -> Reply { @client.post("{@home}{path}", body) }
pub fn Person.put(self, path: Str, body: Str) -> Reply { @client.put("{@home}{path}", body) }
pub fn Person.delete(self, path: Str) -> Reply { @client.delete("{@home}{path}") }

pub fn sign_up(name: Str) -> Person {
  body = json.object().put("name", "{name}'s family").put("parent_name", name).finish()
  reply = anonymous().post("/families", body)
  person(name, "/families/{reply.text_at("family_id")}", reply)
}

pub fn Person.add_member(self, name: Str, role: Str = "member") -> Person {
  body = json.object().put("name", name).put("role", role).finish()
  person(name, @home, @post("/members", body))
}

// The same member, with the token that's in this reply.
pub fn Person.with_token(self, reply: Reply) -> Person {
  Person { ..self, client: signed_in(@client.name, reply) }
}

pub fn Person.replace_token(self, member: Person) -> Reply {
  @post("/members/{member.id}/token", "")
}

pub fn Person.remove(self, member: Person) -> Reply { @delete("/members/{member.id}") }

// Replaces a member's token, and returns them with the new one.
pub fn Person.renew(self, member: Person) -> Person { member.with_token(@replace_token(member)) }

// Makes a JSON object from members whose quotes are written as apostrophes.
pub fn object(members: Str) -> Text { "\{{members.replace("'", `"`)}}" }

pub fn Person.add(self, path: Str, members: Str) -> Int {
  @post(path, object(members)).int_at("id")
}

pub fn Person.mark(self, item_id: Int, need: Str) {
  expect @put("/marks/{item_id}", object("'need':'{need}'")).status() == 204
}
