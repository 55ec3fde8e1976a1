// A request that works for each of a family's routes that write, for rules that they all keep.
import server/scenarios { Call, fill_in_path, served_routes }
import ./people { Person }
import ./replies { object }

// Adds the records that the requests need. They work in any order, and have a body only where the
// route takes one.
pub fn every_write(parent: Person) -> List<Call> {
  contract = "'name':'Phone','monthly_cents':4000"
  phone = parent.add("/contracts", contract)
  perk = "'name':'Video','sources':[{phone}]"
  discount = "'name':'Deal','contract_id':{phone},'cents_off':1,'sources':[{phone}]"
  var writes: List<(Text, Text, Int?, Text)> = [
    ("POST", "/members", none, "'name':'Lou','role':'parent'"),
    ("DELETE", "/members/:id", parent.add_member("leaver").id, ""),
    ("POST", "/members/:id/token", parent.add_member("kit").id, ""),
    ("PUT", "/marks/:item_id", phone, "'need':'used'"),
  ]

  canceled = parent.add("/contracts", contract)
  _ = parent.add_perk("Music", [canceled])
  writes.push(("POST", "/contracts/:id/cancel", canceled, ""))

  for (path, members) in [("/contracts", contract), ("/perks", perk), ("/discounts", discount)] {
    writes.push(("POST", path, none, members))
    writes.push(
      ("PUT", "{path}/:id", parent.add(path, members), members.replace("name':'", "name':'New "))
    )
    writes.push(("DELETE", "{path}/:id", parent.add(path, members), ""))
  }

  // A route that's added later has to be listed above.
  expect Set.of(writes.map(write => "{write.0} /families/:family{write.1}"))
    == Set.of(served_routes().filter_map(((method, pattern)) => {
      if method != "GET" and pattern != "/families" { "{method} {pattern}" } else { none }
    }))

  writes.map(((method, pattern, id, members)) => {
    path = if id is some(known) { fill_in_path(pattern, ["{known}"])[0] } else { pattern }
    body = if members.is_empty() { "" } else { object(members) }
    parent.client.new_request(method, "{parent.home}{path}", body)
  })
}

// Each of these takes 2 s to send its body. That can be held back even from a route that takes
// none, since the sender is checked first.
pub fn held_back(writes: [Call]) -> List<Call> {
  writes.map(call => {
    Call { ..call, body: if call.body.is_empty() { `{}` } else { call.body }, send_duration: 2s }
  })
}

// The status that one of those gets when it works.
pub fn success_of(write: Call) -> Int {
  if write.method != "POST" { 204 } else if write.path.ends_with("/cancel") { 200 } else { 201 }
}
