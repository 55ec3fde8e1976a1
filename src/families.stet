// The routes for families and their members. tokens.stet has the rules for their tokens.
import json { Json }
import sql { Row }
import uuid { Uuid }
import server/auth
import server/db { Tx }
import server/http { Anyone }
import server/rate
import server/row
import server/verbs { Verbs }
import ./access { Bearer, Members, Parent, Relative, Role }
import ./inputs { NoBody, NoOptions }
import ./quotas { Name }

pub fn add_routes(edit router: http.Router<Bearer>) {
  router.change("POST /families", sign_up)
  router.query("GET /families/:family", show_family)
  router.change("POST /families/:family/members", add_member)
  router.change("DELETE /families/:family/members/:id", remove_member)
  router.change("POST /families/:family/members/:id/token", replace_token)
}

type SignUps {}
SignUps is http.Limit { rate = rate.Rate { name: "sign_ups", n: 60, per: 1h } }

data NewFamily is Json { name: Name, parent_name: Name }
data Founded is Json { family_id: Uuid, member_id: Int }

fn sign_up(_: Anyone<SignUps>, edit tx: Tx, _: NoOptions, new: NewFamily) -> http.Response {
  (family_id, members) = access.found_family(edit tx, new.name)
  token = auth.new_token()
  founder = NewMember { name: new.parent_name, role: :parent }
  member_id = insert_member(edit tx, members, founder, token.hash, private_hash: token.hash)
  http.json(201, json.encode(Founded { family_id, member_id })).with_token("token", token)
}

data NewMember is Json { name: Name, role: Role }
data Added is Json { member_id: Int }

fn add_member(parent: Parent, edit tx: Tx, _: NoOptions, new: NewMember) -> http.Response {
  members = access.editable_members(parent)
  quotas.check_room(edit tx, members, quotas.max_members)
  token = auth.new_token()
  member_id = insert_member(edit tx, members, new, token.hash)
  http.json(201, json.encode(Added { member_id })).with_token("token", token)
}

// `private_hash` is the same as `hash` if nobody else is shown the token.
fn insert_member(
  edit tx: Tx,
  members: sql.Writable<Members>,
  new: NewMember,
  hash: [u8; 32],
  private_hash: [u8; 32]? = none,
) -> Int {
  row.required(tx.execute_one<Int>("""
    insert into {members} (name, role, token_hash, private_token_hash)
    values ({new.name}, {new.role}, {hash}, {private_hash})
    returning id
    """))
}

data Member is Json, Row { id: Int, name: Text, role: Role }
data Family is Json { name: Text, members: List<Member> }

fn show_family(caller: Relative, edit tx: Tx, _: NoOptions) -> Family {
  Family {
    name: row.required(tx.one<Text>("select name from {access.family_of(caller)}")),
    members: tx.all<Member>("select id, name, role from {access.members(caller)} order by id"),
  }
}

// The database refuses to leave a family without a parent whose token works.
fn remove_member(parent: Parent, edit tx: Tx, id: Int, _: NoOptions, _: NoBody) {
  access.stop_tokens_for_removal(edit tx, parent, id)
  tx.must_change("delete from {access.editable_members(parent)} where id = {id}")
}

// The member's last token stops working.
fn replace_token(caller: Relative, edit tx: Tx, id: Int, _: NoOptions, _: NoBody) -> http.Response {
  token = auth.new_token()
  access.set_token_hash(edit tx, caller, id, token.hash)
  http.json_with_token(201, "token", token)
}
