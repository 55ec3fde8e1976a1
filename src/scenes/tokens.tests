// Which tokens work, as members replace them and parents are removed.
import random
import sim
import sql { Sql }
import tasks
import server/db
import server/scenarios { as_user, wait }
import server/test_db
import ../main { with_old_database, with_server }
import ./helpers/drawn_members
import ./helpers/people { Person, access_of, sign_up }
import ./helpers/replies { list_of }
import ./helpers/writes { every_write, held_back, success_of }

with main

// ## Replacing a token

test "a token is replaced by its member or a parent, which ends the last one" {
  with_server(() => {
    ann = sign_up("ann")
    (kit, lou) = (ann.add_member("kit"), ann.add_member("lou"))
    expect kit.replace_token(ann).status() == 403
    expect access_of([kit.renew(kit)]) == [200]
    expect ann.replace_token(lou).status() == 201
    expect access_of([kit, lou]) == [401, 401]
  })
}

test "of requests that replace their own token at once, only one gets a new one" {
  with_server(() => {
    ann = sign_up("ann")
    _ = ann.add_member("bo", "parent")
    ann.open_connections()
    replies = simulate(only: [], () => tasks.map_index(3, _ => ann.replace_token(ann)))
    expect replies.map(reply => reply.status()).sorted() == [201, 401, 401]
  })
}

test "a repeat of a replacement doesn't end the token that it gave" {
  with_server(() => {
    var ann = sign_up("ann")
    kit = ann.add_member("kit")
    ann.client = ann.client.with_header("idempotency-key", "k")
    renewed = ann.renew(kit)
    repeat = ann.replace_token(kit)
    expect access_of([renewed]) == [200]
    expect repeat.text_at("code") == "already_done"
  })
}

// ## Removing a parent

test "removing a parent stops every token but the sender's, and keeps the members and their marks" {
  with_server(() => {
    ann = sign_up("ann")
    (bob, kid) = (ann.add_member("bob", "parent"), ann.add_member("kid"))
    kid.mark(ann.add_contract("Phone", 1000), "essential")
    marks = ann.get("/marks").body
    added = bob.add_member("spare", "parent")
    (spare, stranger) = (added.renew(added), sign_up("zed"))

    expect ann.remove(bob).status() == 204
    expect spare.remove(ann).status() == 401
    expect access_of([copy ann, bob, spare, copy kid, stranger]) == [200, 401, 401, 401, 200]
    expect ann.get("").json_at("members") == list_of([
      "'id':{ann.id},'name':'ann','role':'parent'",
      "'id':{kid.id},'name':'kid','role':'member'",
      "'id':{added.id},'name':'spare','role':'parent'",
    ])

    expect ann.renew(kid).get("/marks").body == marks
  })
}

test "it does that even if the removed parent's own token was already stopped" {
  with_server(() => {
    ann = sign_up("ann")
    (bob, cy) = (ann.add_member("bob", "parent"), ann.add_member("cy", "parent"))
    kid = ann.add_member("kid")
    expect ann.remove(bob).status() == 204
    renewed = ann.renew(kid)
    expect access_of([cy, renewed]) == [401, 200]

    expect ann.remove(cy).status() == 204
    expect access_of([renewed, ann]) == [401, 200]
  })
}

test "a parent who removes themself stops no other token" {
  with_server(() => {
    ann = sign_up("ann")
    (bob, kid) = (ann.add_member("bob", "parent"), ann.add_member("kid"))
    expect bob.remove(bob).status() == 204
    expect access_of([bob, ann, kid]) == [401, 200, 200]
  })
}

test "a parent is only removed with a token that nobody else was shown" {
  with_server(() => {
    bob = sign_up("bob")
    (ann, kid) = (bob.add_member("ann", "parent"), bob.add_member("kid"))
    rows = test_db.read_rows()
    refusal = ann.remove(bob)
    expect refusal.status() == 409 and refusal.text_at("code") == "replace_your_token"
    expect test_db.read_rows() == rows and access_of([ann, bob, kid]) == [200, 200, 200]
    expect ann.delete("/members/{kid.id + 1}").status() == 404

    expect ann.remove(kid).status() == 204 and access_of([bob]) == [200]
    expect ann.renew(ann).remove(bob).status() == 204
  })
}

test "a token from an older build still works, and counts as shown to someone else" {
  family = "00000000-0000-4000-8000-000000000000"
  inserts: List<Sql> = [
    """
      with founded as (
        insert into family values ('00000000-0000-4000-8000-000000000000', 'Old') returning id)
      insert into member (family_id, name, role, token_hash)
      select founded.id, name, 'parent', sha256(repeat(name, 16)::bytea)
      from founded, unnest(array['ann', 'bob']) as name
      """,
  ]

  // Those are the steps that it had.
  with_old_database(10, inserts, () => {
    client = as_user("ann").with_header("authorization", "Bearer {"ann".repeat(16)}")
    ann = Person { id: 1, home: "/families/{family}", client }
    expect ann.get("").text_at("members.1.name") == "bob"
    expect ann.delete("/members/2").text_at("code") == "replace_your_token"
    expect ann.renew(ann).delete("/members/2").status() == 204
  })
}

test "just the right tokens work, whoever keeps and uses those that they're shown" (
  seed: sim.Seed,
) {
  set_time_limit(2m)
  with_server(() => {
    var rng = random.new(seed), members = drawn_members.found()
    for _ in 0..25 { members.change(edit rng) }
  })
}

// ## Requests that are under way

test "a stolen token adds no parent once it's replaced, even by a request that had begun" {
  with_server(() => {
    ann = sign_up("ann")
    _ = ann.add_member("bo", "parent")
    thief = ann.client.with_slow_body(2s)
    (stolen, replaced) = tasks.all(
      () => thief.post("{ann.home}/members", `{"name":"thief","role":"parent"}`),
      () => {
        wait(1s)
        ann.replace_token(ann)
      },
    )

    expect (replaced.status(), stolen.status()) == (201, 401)
  })
}

type Meanwhile = nothing | replaces_own_token | has_token_replaced | is_removed

test "no write that's under way is saved once its sender has lost access" {
  set_time_limit(2m)
  meanwhile = each(Meanwhile.all)
  with_server(() => {
    ann = sign_up("ann")
    bo = ann.add_member("bo", "parent")
    writes = every_write(bo)
    calls = held_back(writes)
    (statuses, rows) = tasks.all(
      () => tasks.map_index(calls.size, i => calls[i].send().status()),
      () => {
        wait(1s)
        match meanwhile {
          :nothing => {}
          :replaces_own_token => expect bo.replace_token(bo).status() == 201
          :has_token_replaced => expect ann.replace_token(bo).status() == 201
          :is_removed => expect ann.remove(bo).status() == 204
        }

        test_db.read_rows()
      },
    )

    if meanwhile is :nothing {
      expect statuses
        == writes.map(call => if call.body.is_empty() { 400 } else { success_of(call) })
      expect test_db.read_rows() != rows
    } else {
      refusal: Int = if meanwhile is :is_removed { 404 } else { 401 }
      expect statuses == List.filled(calls.size, refusal) and test_db.read_rows() == rows
    }
  })
}

test "a token that a removed parent kept can't finish sending a request" {
  with_server(() => {
    ann = sign_up("ann")
    bob = ann.add_member("bob", "parent")
    calls = held_back(every_write(bob.add_member("spare", "parent")))
    (statuses, rows) = tasks.all(
      () => tasks.map_index(calls.size, i => calls[i].send().status()),
      () => {
        wait(1s)
        expect ann.remove(bob).status() == 204
        test_db.read_rows()
      },
    )

    expect statuses == List.filled(calls.size, 401) and test_db.read_rows() == rows
  })
}

test "nor can it make another token as that parent is being removed" {
  path = each("/members", "/members/KID/token", "/members/SPARE/token")
  with_server(() => {
    ann = sign_up("ann")
    (bob, kid) = (ann.add_member("bob", "parent"), ann.add_member("kid"))
    spare = bob.add_member("spare", "parent")
    target = path.replace("KID", "{kid.id}").replace("SPARE", "{spare.id}")
    body = if path == "/members" { `{"name":"lou","role":"parent"}` } else { "" }
    ann.open_connections()
    (made, removal) =
      simulate(only: [], () => tasks.all(() => spare.post(target, body), () => ann.remove(bob)))
    expect removal.status() == 204
    expect made.status() == 401 or access_of([spare.with_token(made)]) == [401]
  })
}

// ## Lockouts

fn expect_only_parent(parent: Person) {
  rows = test_db.read_rows()
  (replacement, removal) = (parent.replace_token(parent), parent.remove(parent))
  expect replacement.status() == 409 and replacement.text_at("code") == "only_parent"
  expect (removal.status(), removal.body) == (409, `{"error":"A family needs a parent."}`)
  expect test_db.read_rows() == rows and access_of([parent]) == [200]
}

test "an only parent can't replace their own token until they've added another" {
  with_server(() => {
    ann = sign_up("ann")
    kid = ann.add_member("kid")
    _ = sign_up("zed")
    expect_only_parent(ann)
    expect kid.replace_token(kid).status() == 201

    spare = ann.add_member("spare", "parent")
    expect ann.replace_token(ann).status() == 201
    expect access_of([ann, spare.renew(ann)]) == [401, 200]
  })
}

test "a parent whose token was stopped doesn't count as another" {
  with_server(() => {
    ann = sign_up("ann")
    bob = ann.add_member("bob", "parent")
    (kid, spare) = (ann.add_member("kid"), bob.add_member("spare", "parent"))
    expect ann.remove(bob).status() == 204
    expect_only_parent(ann)
    expect access_of([ann.renew(kid)]) == [200]
    expect_only_parent(ann)

    _ = ann.renew(spare)
    expect ann.renew(ann).remove(ann).status() == 204
  })
}

// No route sends this, so only this test would notice a migration that let it through.
test "the database refuses to stop the last parent's token" {
  with_server(() => {
    ann = sign_up("ann")
    (bo, kit) = (ann.add_member("bo", "parent"), ann.add_member("kit"))
    with db.Pool = db.new_pool(), db.Db = test_db.of_scene() {
      for (id, expected) in [(bo.id, 1), (ann.id, 0)] {
        statement: Sql = "update member set token_hash = null where id = {id}"
        expect (db.execute(db.unchecked(statement)) catch _ { 0 }) == expected
      }
    }

    expect access_of([ann, bo, kit]) == [200, 401, 200]
  })
}

test "a family keeps a parent, even if two remove each other or themselves at once" {
  with_server(() => {
    ann = sign_up("ann")
    expect ann.remove(ann).status() == 409
    bo = ann.add_member("bo", "parent")
    parents = [copy ann, bo.renew(bo)]
    shift = each(0, 1)
    statuses = tasks.map_index(2, i => parents[i].remove(parents[(i + shift) % 2]).status())
    expect statuses.count(status => status == 204) == 1
    left = parents.map(parent => parent.get("")).filter(reply => reply.status() == 200)
    expect left.map(family => family.int_at("members.size")) == [1]
  })
}

test "two parents can't leave at once, if a third one's token is stopped" {
  with_server(() => {
    ann = sign_up("ann")
    _ = ann.add_member("spare", "parent")
    expect ann.remove(ann.add_member("bob", "parent")).status() == 204
    bo = ann.add_member("bo", "parent")
    statuses = ann.race(() => ann.remove(ann), () => bo.remove(bo))
    expect (statuses == (204, 409) and access_of([bo]) == [200])
      or (statuses == (409, 204) and access_of([ann]) == [200])
  })
}
