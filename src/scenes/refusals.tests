// Which queries are refused, and the nearest ones that aren't.
import json
import server/scenarios { Reply, anonymous, count_writes_containing }
import ../bodies {
  equal_tiers, feeder, gannet, heavy_stack, least_height, place, query, query_about, vessel_with,
}
import ../main { with_server }
import ../stack { Particulars, Key, assumed }
import ./planner { ask, ask_in, expect_refusal, file, on_file, per_tier, usage_in }

with scenarios

test "a number that's out of range or too fine is refused, and never rounded" {
  with_server(() => {
    bad_queries = [
      ("tier_weights_t", query(weights: "[]")),
      ("tier_weights_t", query(weights: "[{"1,".repeat(100)}1]")),
      ("tier_weights_t[1]", query(weights: "[20,0]")),
      ("tier_weights_t[0]", query(weights: "[24000]")),
      ("tier_weights_t[0]", query(weights: "[1000.001]")),
      ("tier_weights_t[99]", query(weights: "[{"1,".repeat(99)}1000.001]")),
      ("tier_weights_t[0]", query(weights: "[-0.001]")),
      ("tier_weights_t[0]", query(weights: "[20.0001]")),
      ("row_offset_m", query(row: "-100.001")),
      ("row_offset_m", query(row: "100.001")),
      ("row_offset_m", query(row: "5.0001")),
      ("stack_height_m", query(height: "0")),
      ("stack_height_m", query(height: "-0.001")),
      ("stack_height_m", query(height: "1000.001")),
      ("stack_height_m", query(height: "7.8001")),
      ("metacentric_height_m", query(gm: "0")),
      ("metacentric_height_m", query(gm: "-0.5")),
      ("metacentric_height_m", query(gm: "90.00000000000000001")),
      ("metacentric_height_m", query(gm: "93")),  // too large for 17 places in 64 bits
      ("metacentric_height_m", query(gm: "1e400")),
      ("metacentric_height_m", query(gm: "null")),
      ("metacentric_height_m", query(gm: "1.500000000000000001")),
    ]

    for (field, body) in bad_queries {
      reply = ask(body)
      expect reply.status() == 400 and reply.text_at("field") == field
    }
  })
}

test "a number at either end of its range is accepted as it was sent" {
  with_server(() => {
    edges = [
      ("tier_weights_t", query(weights: "[0.001]"), "[0.001]"),
      ("tier_weights_t.99", query("[{"1,".repeat(99)}1000]", height: "120"), "1000.000"),
      ("row_offset_m", query(row: "-100"), "100.000"),
      ("row_offset_m", query(row: "100"), "100.000"),
      ("stack_height_m", query("[24]", height: "1.2"), "1.200"),
      ("stack_height_m", query(height: "1000"), "1000.000"),
      ("metacentric_height_m", query(gm: "1e-17"), "0.00000000000000001"),
      ("metacentric_height_m", query(gm: "90"), "90.00000000000000000"),
    ]

    for (field, body, in_key) in edges { expect ask(body).json_at("key.{field}") == in_key }
  })
}

test "a field that's missing, unknown or sent twice is refused" {
  with_server(() => {
    expect ask(query().replace(`"row_offset_m":5,`, "")).status() == 400
    expect ask(query(more: [("wind_m_per_s", "40")])).status() == 400
    expect ask(query(more: [("metacentric_height_m", "3")])).status() == 400
    expect ask(query(more: [("particulars", json.encode(assumed))])).status() == 400
  })
}

test "a body may have 64 KiB, and no more" {
  with_server(() => {
    largest = ask(heavy_stack().pad_end(65_536))
    expect usage_in(largest) == "81 racking pass" and largest.body == ask(heavy_stack()).body
    expect ask(heavy_stack().pad_end(65_537)).status() == 413
  })
}

test "a query's height is judged first, and then its vessel, its bay and its row" {
  with_server(() => {
    _ = file("gannet", gannet())
    too_short = query("[24,24,24]", "13", "3.599", more: place("nowhere", 7))
    expect_refusal(ask(too_short), "stack_height_m")
    expect_refusal(ask_in("nowhere", 7, row: "13"), "vessel")
    expect_refusal(ask_in("gannet", 7, row: "13"), "bay")
    expect_refusal(ask_in("gannet", 1, row: "13"), "row_offset_m")
  })
}

test "a query that has no place on a vessel is refused by name, and files nothing" {
  with_server(() => {
    _ = file("skua", feeder())
    expect_refusal(ask_in("petrel", 2), "vessel")
    expect_refusal(ask_in("Skua", 2), "vessel")
    expect_refusal(ask_in("a".repeat(9_000), 2), "vessel")
    expect_refusal(ask(heavy_stack([("bay", "2")])), "vessel")
    expect_refusal(ask(heavy_stack([("vessel", "null"), ("bay", "null")])), "vessel")
    expect_refusal(ask_in("skua", 3), "bay")
    expect_refusal(ask_in("skua", 1_000), "bay")
    expect_refusal(ask(heavy_stack([("vessel", `"skua"`)])), "bay")
    expect_refusal(ask_in("skua", 2, row: "12.501"), "row_offset_m")

    // An answer is filed under its key's text, which begins like this.
    expect count_writes_containing(`{"tier_weights_t":`) == 0
    expect ask_in("skua", 2, row: "12.5").status() == 200
    expect count_writes_containing(`{"tier_weights_t":`) > 0
  })
}

test "a stack that's under 1.2 m tall for each tier is refused, and files nothing" {
  with_server(() => {
    _ = file("gannet", gannet())
    for more in [[], place("gannet", 1)] {
      replies = [
        ask(equal_tiers(6, "10", "2.6", more)),
        ask(equal_tiers(6, "10", "7.199", more)),
        ask(equal_tiers(1, "24", "1.199", more)),
        ask(equal_tiers(1, "24", "0.001", more)),
        ask(equal_tiers(100, "1", "119.999", more)),
      ]

      for reply in replies {
        expect_refusal(reply, "stack_height_m")
        expect reply.text_at("message").contains("the whole stack's height")
      }
    }

    expect count_writes_containing(`{"tier_weights_t":`) == 0
  })
}

test "any stack that's too short is refused, with or without a vessel" (
  sent: Key,
  particulars: Particulars,
) {
  with_server(() => {
    expect file("skua", vessel_with(particulars, breadth: 100)).status() == 200
    just_under = least_height(sent) - 0.001
    for stack_height_m in [min(sent.stack_height_m, just_under), just_under] {
      for more in [[], place("skua", 2)] {
        expect_refusal(ask(query_about(Key { ..sent, stack_height_m }, more)), "stack_height_m")
      }
    }
  })
}

test "a stack that's at least 1.2 m tall for each tier is answered" {
  with_server(() => {
    expect usage_in(ask(equal_tiers(6, "10", "15.6"))) == "121 corner_pull fail"
    expect usage_in(ask(equal_tiers(1, "24", "1.2"))) == "16 racking pass"
    expect usage_in(ask(equal_tiers(100, "1", "120"))) == "2998 corner_pull fail"
    expect usage_in(ask(query("[24,20]", "-10", "2.591"))) == "43 racking pass"

    half_height = ask(equal_tiers(6, "10", "7.2"))
    expect per_tier(half_height, "racking_kn")[0] == "111.194"
    expect usage_in(half_height) == "74 racking pass"

    _ = file("gannet", gannet())
    expect ask(equal_tiers(6, "10", "7.2", place("gannet", 1))).status() == 200
  })
}

fn ask_with_url(after_mark: Str, body: Str) -> Reply {
  anonymous().post("/answers?{after_mark}", body)
}

fn expect_refusal_of_url(reply: Reply) {
  expect reply.status() == 400
  expect reply.text_at("message") == "a query's fields go in the body, and not in the URL"
}

test "a query with anything after a ? in its URL is refused, and files nothing" {
  with_server(() => {
    _ = file("gannet", gannet())
    plain = heavy_stack()
    named = heavy_stack(place("gannet", 1))
    for after_mark in ["vessel=gannet&bay=1", "x", "?", "&", "="] {
      expect_refusal_of_url(ask_with_url(after_mark, plain))
    }

    expect_refusal_of_url(ask_with_url("bay=2", named))
    expect count_writes_containing(`{"tier_weights_t":`) == 0
    expect usage_in(ask_with_url("", plain)) == "81 racking pass"
    expect usage_in(ask(named)) == "110 racking fail"
  })
}

test "a query whose fields are all in its URL is told where they go" {
  with_server(() => {
    for body in ["", `{}`] { expect_refusal_of_url(ask_with_url("row_offset_m=5", body)) }
  })
}

test "other routes ignore what's after a ? in their URL" {
  with_server(() => {
    filed = file("gannet?x=1", gannet())
    expect filed.text_at("name") == "gannet" and on_file("gannet?x=1").body == filed.body
    answer = ask(query())
    expect anonymous().get("/answers/{answer.text_at("id")}?x=1").body == answer.body
    expect anonymous().get("/healthz?x=1").status() == 200
  })
}

type UrlChar = Ascii where '!' <= it <= '~' and it != '#'
type AfterMark = List<UrlChar> where 1 <= it.size <= 40

test "whatever follows the ? in a query's URL, it's refused, even if its answer is on file" (
  drawn: AfterMark,
) {
  with_server(() => {
    expect ask(query()).status() == 200
    var after_mark = ""
    for c in drawn { after_mark.push(c) }
    expect_refusal_of_url(ask_with_url(after_mark, query()))
  })
}
