// The calls that a planner makes in a scene, and ways to read and check the replies.
import json
import server/scenarios { Reply, anonymous }
import ../bodies { heavy_stack, place }
import ../lashing
import ../stack { Particulars, Key, assumed }
import ../usage { usage_of }

pub fn ask(body: Str) -> Reply { anonymous().post("/answers", body) }

// Asks about the heavy stack in one of a vessel's bays.
pub fn ask_in(name: Str, number: Int, row: Str = "-10") -> Reply {
  ask(heavy_stack(place(name, number), row))
}

pub fn fetch(answer: Reply) -> Reply { anonymous().get("/answers/{answer.text_at("id")}") }

pub fn file(name: Str, body: Str) -> Reply { anonymous().put("/vessels/{name}", body) }

pub fn on_file(name: Str) -> Reply { anonymous().get("/vessels/{name}") }

// Returns one field of each of the bottom three tiers.
pub fn per_tier(reply: Reply, field: Str) -> List<Text> {
  List.filled_by(3, at => reply.json_at("assessment.tiers.{at}.{field}"))
}

pub fn passes(reply: Reply) -> Bool { reply.json_at("assessment.limit_exceeded") == "false" }

pub fn usage_in(reply: Reply) -> Text {
  "{reply.int_at("usage.percent")} {reply.text_at("usage.force")} {reply.text_at("usage.grade")}"
}

pub fn expect_refusal(reply: Reply, field: Str) {
  expect reply.status() == 400 and reply.text_at("field") == field
}

// Checks a reply against the query that was sent, without the store, the cache or `canonical`.
pub fn expect_answer_to(body: Str, reply: Reply, particulars: Particulars? = none) {
  sent = json.decode<Key>(body)
  key = Key { ..sent, particulars, row_offset_m: max(sent.row_offset_m, -sent.row_offset_m) }
  expect reply.json_at("key") == json.encode(key)
  expect reply.json_at("assessment") == json.encode(lashing.assess(key))
  usage = usage_of(lashing.assess(key).tiers, particulars else assumed)
  expect reply.json_at("usage") == json.encode(usage)
}
