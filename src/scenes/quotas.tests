// How much one family may add. test/largest.py fills each quota.
import tasks
import ../main { with_server }
import ./helpers/people { sign_up }

with main

test "members who are added at once don't pass the quota" {
  with_server(() => {
    ann = sign_up("ann")
    parents = List.filled_by(48, _ => ann.add_member("bo", "parent"))
    body = `{"name":"lou","role":"member"}`
    ann.open_connections()
    statuses =
      simulate(only: [], () => tasks.map_index(3, i => parents[i].post("/members", body).status()))
    expect statuses.sorted() == [201, 409, 409]
    expect ann.get("").int_at("members.size") == 50
  })
}
