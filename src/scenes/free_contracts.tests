// Contracts whose discounts bring them to nothing.
import json
import server/scenarios { Reply }
import ../main { with_server }
import ../model
import ./helpers/examples { add_streaming }
import ./helpers/people { sign_up }
import ./helpers/replies { named, summary_of }

with main

// Each month's two bills, and the names of the discounts that it loses.
fn months_of(reply: Reply) -> List<(Int, Int, Text)> {
  json.decode<model.Comparison>(reply.body).months.map(month => {
    names = month.lost_discounts.map(discount => discount.name).join(", ")
    (month.if_kept.total_cents, month.if_canceled.total_cents, names)
  })
}

test "a free contract doesn't keep itself free through its own perk" {
  with_server(() => {
    ann = sign_up("ann")
    reply = ann.compare("cancel={add_streaming(ann, 100).internet}")
    expect reply.int_at("saving_cents") == 54_000
    expect months_of(reply) == List.filled(12, (6000, 1500, "Free video"))
    expect not reply.contains("Delivery")
  })
}

test "a contract that isn't free keeps a discount from its own perk" {
  with_server(() => {
    ann = sign_up("ann")
    reply = ann.compare("cancel={add_streaming(ann, 50).internet}")
    expect reply.int_at("saving_cents") == 72_000
    expect months_of(reply) == List.filled(12, (6750, 750, ""))
  })
}

test "an introductory offer keeps a contract free while it lasts" {
  with_server(() => {
    ann = sign_up("ann")
    ids = add_streaming(ann, 100)
    _ = ann.add_discount("Trial", ids.video, :percent(100), [ids.video], "'last_month':'2027-04'")
    reply = ann.compare("cancel={ids.internet}")
    expect reply.int_at("saving_cents") == 58_500
    expect months_of(reply)[..3] == List.filled(3, (6000, 0, ""))
    expect months_of(reply)[3..] == List.filled(9, (6000, 1500, "Free video"))
  })
}

test "a contract that's only half free by an introductory offer pays the other half" {
  with_server(() => {
    ann = sign_up("ann")
    ids = add_streaming(ann, 50)
    _ = ann.add_discount("Intro", ids.video, :percent(50), [ids.video])
    reply = ann.compare("cancel={ids.internet}")
    expect reply.int_at("saving_cents") == 63_000
    expect months_of(reply) == List.filled(12, (6000, 750, "Free video"))
  })
}

test "the cheapest contract in a ring is billed, and keeps the others free" {
  with_server(() => {
    ann = sign_up("ann")
    internet = ann.add_contract("Internet", 6000)
    video = ann.add_contract("Video", 1500)
    delivery = ann.add_contract("Delivery", 1000)
    music = ann.add_contract("Music", 500)
    _ = ann.add_discount("Free video", video, :percent(100), [internet, delivery])
    _ = ann.add_discount("Free delivery", delivery, :percent(100), [video])
    _ = ann.add_discount("Free music", music, :percent(100), [video])

    reply = ann.compare("cancel={internet}")
    expect reply.int_at("saving_cents") == 60_000
    expect months_of(reply) == List.filled(12, (6000, 1000, "Free delivery"))
    for month in json.decode<model.Comparison>(reply.body).months {
      expect month.if_canceled.lines.map(line => (line.id, line.cents))
        == [(video, 0), (delivery, 1000), (music, 0)]
    }
  })
}

test "the plan knows that a contract doesn't keep itself free" {
  with_server(() => {
    ann = sign_up("ann")
    delivery = add_streaming(ann, 100).delivery
    ann.mark(delivery, "used")
    expect summary_of(ann.plan()) == (54_000, "Internet 2027-02")

    plan = ann.plan("may_lose={delivery}")
    expect summary_of(plan) == (72_000, "Internet 2027-02, Video 2027-02")
    expect plan.json_at("given_up") == named([(delivery, "Delivery")])
  })
}
