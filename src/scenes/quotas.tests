// How much one family or one address may add. test/largest.py fills each of a family's quotas.
import tasks
import server/scenarios { anonymous }
import ../main { with_server }
import ./helpers/people { access_of, sign_up }

with main

test "members who are added at once don't pass the quota" {
  with_server(() => {
    ann = sign_up("ann")
    parents = List.filled_by(48, _ => ann.add_member("bo", "parent"))
    body = `{"name":"lou","role":"member"}`
    ann.open_connections()
    statuses =
      simulate(only: [], () => tasks.map_index(3, i => parents[i].post("/members", body).status()))
    expect statuses.sorted() == [201, 409, 409]
    expect ann.get("").int_at("members.size") == 50
  })
}

test "one address signs up 60 families at once, and no more" {
  with_server(() => {
    ann = sign_up("ann")
    body = `{"name":"Bo's","parent_name":"bo"}`
    for _ in 1..60 { expect anonymous().post("/families", body).status() == 201 }
    expect anonymous().post("/families", body).status() == 429
    expect access_of([ann]) == [200]
  })
}
