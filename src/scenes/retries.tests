// Writes that are sent again under an idempotency key.
import server/scenarios { Call }
import server/test_db
import ../main { with_server }
import ./helpers/people { sign_up }
import ./helpers/writes { every_write, success_of }

with main

test "a retry doesn't add a contract twice, even if a reply is lost" {
  with_server(() => {
    var ann = sign_up("ann")
    ann.client = ann.client.with_header("idempotency-key", "k")
    body = `{"name":"Gym","monthly_cents":3000}`
    _ = simulate(only: [:lost_reply], () => ann.post("/contracts", body))
    expect ann.post("/contracts", body).status() == 201
    expect ann.get("/contracts").int_at("contracts.size") == 1
  })
}

test "no write is done again when it's repeated under its idempotency key" {
  with_server(() => {
    for at, write in every_write(sign_up("ann")) {
      call = Call { ..write, headers: write.headers + [("idempotency-key", "key {at}")] }
      first = call.send()
      rows = test_db.read_rows()
      repeat = call.send()
      expect first.status() == success_of(call) and test_db.read_rows() == rows

      // A token is never stored, so a reply that has one can't be sent again.
      if first.contains(`"token"`) {
        expect repeat.text_at("code") == "already_done"
      } else {
        expect (repeat.status(), repeat.body) == (first.status(), first.body)
      }
    }
  })
}
