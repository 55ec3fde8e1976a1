// Short ways for scenes to write JSON, and to read the server's replies.
import json
import server/scenarios { Reply }
import ../../model

// Makes a JSON object from members whose quotes are written as apostrophes.
pub fn object(members: Str) -> Text { "\{{members.replace("'", `"`)}}" }

pub fn list_of(records: [Text]) -> Text { "[{records.map(each => object(each)).join(",")}]" }

pub fn named(records: [(Int, Text)]) -> Text {
  list_of(records.map(((id, name)) => "'id':{id},'name':'{name}'"))
}

// An entry of `worthwhile` that gives nothing up.
pub fn saves(id: Int, name: Str, cents: Int) -> Text {
  "'id':{id},'name':'{name}','saving_cents':{cents},'given_up':[]"
}

pub fn notices_in(plan: Reply) -> List<model.Notice> {
  json.decode<List<model.Notice>>(plan.json_at("notices"))
}

// The saving, and each notice's contract and month.
pub fn summary_of(plan: Reply) -> (Int, Text) {
  notices = notices_in(plan).map(notice => "{notice.name} {notice.month}")
  (plan.int_at("saving_cents"), notices.join(", "))
}

pub fn expect_cleared(reply: Reply, perks: List<(Int, Text)>, discounts: List<(Int, Text)>) {
  expect (reply.status(), reply.body)
    == (200, object("'perks':{named(perks)},'discounts':{named(discounts)}"))
}

pub fn expect_unpriced(reply: Reply, unpriced: Str) {
  expect reply.status() == 409 and reply.text_at("code") == "essential_unpriced"
  expect reply.json_at("unpriced") == unpriced
}
