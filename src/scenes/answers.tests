// Answers to queries that name no vessel: what they hold, who shares them, and that they're kept.
import tasks
import server/scenarios {
  Reply, anonymous, becomes_true, kill, power_loss, set_disk_fault, start, wait,
}
import ../bodies { heavy_stack, made_tall_enough, query, query_about }
import ../main { with_server }
import ../stack { Key }
import ./planner { ask, expect_answer_to, fetch, usage_in }

with scenarios

fn id_for(body: Str) -> Text { ask(body).text_at("id") }

test "an answer has the forces at each tier, from the bottom up" {
  with_server(() => {
    reply = ask(query())
    expect reply.int_at("assessment.tiers.size") == 3
    expect reply.json_at("assessment.tiers.0")
      == `{"racking_kn":88.969,"uplift_kn":719.252,"weight_above_kn":549.360,"corner_pull_kn":42.473,`
        + `"lifting":true,"racking_limit_exceeded":false,"corner_pull_limit_exceeded":false}`
    expect reply.json_at("assessment.tiers.2.weight_above_kn") == "117.720"
  })
}

test "an answer says whether any limit is exceeded" {
  with_server(() => {
    expect ask(query()).json_at("assessment.limit_exceeded") == "false"
    expect ask(query(weights: "[30,30,30]")).json_at("assessment.limit_exceeded") == "true"
  })
}

test "a tier is lifting if its reported uplift is one newton over the weight above it" {
  with_server(() => {
    reply = ask(query("[27.19,18]", "5", "5.2", "2.68"))
    expect usage_in(reply) == "45 racking pass"
    expect reply.json_at("assessment.tiers.0.lifting") == "true"
    expect reply.json_at("assessment.tiers.0.uplift_kn") == "443.314"
    expect reply.json_at("assessment.tiers.0.weight_above_kn") == "443.313"
    expect reply.json_at("assessment.tiers.0.corner_pull_kn") == "0.001"
  })
}

test "mirrored rows and equal tier weights share one answer" {
  with_server(() => {
    port_side = ask(query(row: "-5"))
    expect port_side.status() == 200
    expect ask(query(row: "5")).body == port_side.body
    expect ask(query(weights: "[24.0,2e1,12.000]")).body == port_side.body
    expect ask(query(weights: `["24",20,12]`, gm: `"1.5"`)).body == port_side.body
  })
}

test "the centreline is one row, whatever the sign of its zero" {
  with_server(() => {
    centre = ask(heavy_stack(row: "0"))
    for row in ["-0.0", `"-0e0"`] { expect ask(heavy_stack(row: row)).body == centre.body }
    expect centre.json_at("key.row_offset_m") == "0.000"
    expect centre.json_at("assessment.tiers.0.racking_kn") == "121.684"
    expect centre.json_at("assessment.tiers.0.uplift_kn") == "1063.474"
    expect centre.json_at("assessment.tiers.0.corner_pull_kn") == "89.289"
  })
}

test "two metacentric heights may give the same figures, and still don't share an answer" {
  with_server(() => {
    usual = ask(heavy_stack())
    hairline = ask(query("[24,24,24]", "-10", gm: "1.50000000000000001"))
    for part in ["assessment", "usage"] { expect hairline.json_at(part) == usual.json_at(part) }
    expect hairline.text_at("id") != usual.text_at("id")
  })
}

test "any other difference gets an answer of its own" {
  with_server(() => {
    ids = [
      id_for(query()),
      id_for(query(gm: "1.50000000000000001")),
      id_for(query(gm: "1.49999999999999999")),
      id_for(query(weights: "[12,20,24]")),
      id_for(query(weights: "[24,20,12.001]")),
      id_for(query(weights: "[24,20,12,12]")),
      id_for(query(row: "-5.001")),
      id_for(query(height: "7.801")),
    ]

    expect Set.of(ids).size == ids.size
  })
}

test "a reused idempotency key doesn't bring back another query's answer" {
  with_server(() => {
    planner = anonymous().with_header("idempotency-key", "plan-1")
    first = planner.post("/answers", query())
    expect planner.post("/answers", query(gm: "1.6")).text_at("id") != first.text_at("id")
  })
}

test "an answer can be fetched by its id" {
  with_server(() => {
    replies = [ask(query()), ask(query(gm: "3"))]
    for reply in replies { expect fetch(reply).body == reply.body }

    expect anonymous().get("/answers/unknown").status() == 404
    expect anonymous().get("/answers/{"0".repeat(4_000)}").status() == 404
    expect anonymous().get("/answers/{"0".repeat(9_000)}").status() == 414
  })
}

test "an answer can't be deleted" {
  with_server(() => {
    first = ask(heavy_stack())
    expect anonymous().delete("/answers/{first.text_at("id")}").status() == 405
    expect fetch(first).body == first.body
  })
}

test "an answer outlasts a power failure" {
  with_server(() => {
    first = ask(query())
    power_loss()
    start([])
    expect fetch(first).body == first.body
    expect id_for(query(row: "-5")) == first.text_at("id")
  })
}

test "planners who ask at the same time share an answer only if their keys match" {
  with_server(() => {
    queries = [query(), query(row: "-5"), query(gm: "1.50000000000000001")]
    ids = simulate(only: [], () => tasks.map_index(3, i => id_for(queries[i])))
    expect ids[0] == ids[1] and ids[0] != ids[2]
  })
}

test "while the disk is full, filed answers are still given, and new ones are refused" {
  with_server(() => {
    first = ask(query())
    set_disk_fault(:full)
    expect ask(query(gm: "3")).status() == 507
    expect ask(query(row: "-5")).body == first.body

    // By now the refused query's assessment is in the cache, and it's filed from there.
    set_disk_fault(:ok)
    expect becomes_true(30s, () => ask(query(gm: "3")).status() == 200)
    expect ask(query(gm: "3")).json_at("assessment") != first.json_at("assessment")
  })
}

test "a server that restarts on a full disk still gives its filed answers" {
  with_server(() => {
    first = ask(query())
    set_disk_fault(:full)
    kill()
    start([])
    expect ask(query(row: "-5")).body == first.body
    expect fetch(first).body == first.body
    expect ask(query(gm: "3")).status() == 507
  })
}

test "whatever fails, an answer that was given is given again" {
  with_server(() => {
    first = simulate(() => ask(query()))
    again = ask(query())
    expect again.status() == 200
    if first.end is :status(200) { expect again.body == first.body }
  })
}

test "any query gets its own key and that key's assessment" (sent: Key) {
  with_server(() => {
    body = query_about(made_tall_enough(sent))
    expect_answer_to(body, ask(body))
  })
}

// Queries that are easy to confuse. They should share an answer just when their `stack` is the
// same.
table Asked | stack: Int | weights: Str    | row: Str | height: Str | gm: Str {
  usual     | 1          | "[24,20,12]"    | "5"      | "7.8"       | "1.5"
  mirrored  | 1          | "[24,20,12]"    | "-5"     | "7.8"       | "1.5"
  respelled | 1          | "[24.0,2e1,12]" | "5"      | "7.80"      | "15e-1"
  hairline  | 2          | "[24,20,12]"    | "5"      | "7.8"       | "1.50000000000000001"
  stiffer   | 3          | "[24,20,12]"    | "-5"     | "7.8"       | "3"
  upended   | 4          | "[12,20,24]"    | "5"      | "7.8"       | "1.5"
  outboard  | 5          | "[24,20,12]"    | "-9"     | "7.8"       | "1.5"
  taller    | 6          | "[24,20,12]"    | "5"      | "8.7"       | "1.5"
}

fn Asked.body(self) -> Text { query(@weights, @row, @height, @gm) }

// Checks a reply against those that were given before, by stack, and adds it to them.
fn record(edit given: Map<Int, Reply>, asked: Asked, reply: Reply) {
  expect_answer_to(asked.body(), reply)
  for stack, earlier in given {
    expect (reply.text_at("id") == earlier.text_at("id")) == (stack == asked.stack)
    if stack == asked.stack { expect reply.body == earlier.body }
  }

  given[asked.stack] = reply
}

type Event = asks(Asked) | asks_while_full(Asked) | cache_expires | crash | power_failure
type Events = List<Event> where it.size <= 12

test "the server agrees with a plain list of the answers that it has given" (events: Events) {
  with_server(() => {
    var given = Map<Int, Reply>()
    for event in events {
      match event {
        :asks(asked) => record(edit given, asked, ask(asked.body()))
        :asks_while_full(asked) => {
          set_disk_fault(:full)
          reply = ask(asked.body())
          if given.has(asked.stack) {
            record(edit given, asked, reply)
          } else {
            expect reply.status() == 507
          }

          set_disk_fault(:ok)
          wait(30s)
        }
        :cache_expires => wait(2m)
        :crash => {
          kill()
          start([])
        }
        :power_failure => {
          power_loss()
          start([])
        }
      }

      for _, reply in given { expect fetch(reply).body == reply.body }
    }
  })
}

test "planners who ask at the same time each get their own stack's forces" {
  with_server(() => {
    replies = simulate(only: [], () => tasks.map(Asked.all, asked => ask(asked.body())))
    var given = Map<Int, Reply>()
    for at, asked in Asked.all { record(edit given, asked, replies[at]) }
  })
}

test "whatever fails while planners ask together, each answer given is right, and is kept" {
  with_server(() => {
    together = [Asked.usual, :mirrored, :stiffer]
    replies = simulate(() => tasks.map(together, asked => ask(asked.body())))
    power_loss()
    start([])

    var given = Map<Int, Reply>()
    for at, asked in together {
      if replies[at].end is :status(200) { record(edit given, asked, replies[at]) }
      record(edit given, asked, ask(asked.body()))
    }
  })
}
