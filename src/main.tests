// These tests run the real server on a simulated network, disk and clock.
import tasks
import server/scenarios {
  Reply, anonymous, becomes_true, kill, power_loss, set_disk_fault, start, wait,
}
import ./bodies { bay, feeder, feeder_bays, made_tall_enough, query, query_about }
import ./stack { Query }
import ./scenes/planner { ask, expect_answer_to, expect_refusal, fetch, file, on_file }

with scenarios

pub fn with_server(scene: fn()) { scenarios.run(main, scene) }

fn id_for(body: Str) -> Text { ask(body).text_at("id") }

test "an answer has the forces at each tier, from the bottom up" {
  scenarios.run(main, () => {
    reply = ask(query())
    expect reply.int_at("assessment.tiers.size") == 3
    expect reply.json_at("assessment.tiers.0")
      == `{"racking_kn":88.969,"uplift_kn":719.252,"weight_above_kn":549.360,"corner_pull_kn":42.473,`
        + `"lifting":true,"racking_limit_exceeded":false,"corner_pull_limit_exceeded":false}`
    expect reply.json_at("assessment.tiers.2.weight_above_kn") == "117.720"
  })
}

test "an answer says whether any limit is exceeded" {
  scenarios.run(main, () => {
    expect ask(query()).json_at("assessment.limit_exceeded") == "false"
    expect ask(query(weights: "[30,30,30]")).json_at("assessment.limit_exceeded") == "true"
  })
}

test "mirrored rows and equal tier weights share one answer" {
  scenarios.run(main, () => {
    port_side = ask(query(row: "-5"))
    expect port_side.status() == 200
    expect ask(query(row: "5")).body == port_side.body
    expect ask(query(weights: "[24.0,2e1,12.000]")).body == port_side.body
    expect ask(query(weights: `["24",20,12]`, gm: `"1.5"`)).body == port_side.body
  })
}

test "any other difference gets an answer of its own" {
  scenarios.run(main, () => {
    ids = [
      id_for(query()),
      id_for(query(gm: "1.50000000000000001")),
      id_for(query(gm: "1.49999999999999999")),
      id_for(query(weights: "[12,20,24]")),
      id_for(query(weights: "[24,20,12.001]")),
      id_for(query(weights: "[24,20,12,12]")),
      id_for(query(row: "-5.001")),
      id_for(query(height: "7.801")),
    ]

    expect Set.of(ids).size == ids.size
  })
}

test "a reused idempotency key doesn't bring back another query's answer" {
  scenarios.run(main, () => {
    planner = anonymous().with_header("idempotency-key", "plan-1")
    first = planner.post("/answers", query())
    expect planner.post("/answers", query(gm: "1.6")).text_at("id") != first.text_at("id")
  })
}

test "an answer can be fetched by its id" {
  scenarios.run(main, () => {
    replies = [ask(query()), ask(query(gm: "3"))]
    for reply in replies { expect fetch(reply).body == reply.body }

    expect anonymous().get("/answers/unknown").status() == 404
    expect anonymous().get("/answers/{"0".repeat(4_000)}").status() == 404
    expect anonymous().get("/answers/{"0".repeat(9_000)}").status() == 414
  })
}

test "an answer outlasts a power failure" {
  scenarios.run(main, () => {
    first = ask(query())
    power_loss()
    start([])
    expect fetch(first).body == first.body
    expect id_for(query(row: "-5")) == first.text_at("id")
  })
}

test "planners who ask at the same time share an answer only if their keys match" {
  scenarios.run(main, () => {
    queries = [query(), query(row: "-5"), query(gm: "1.50000000000000001")]
    ids = simulate(only: [], () => tasks.map_index(3, i => id_for(queries[i])))
    expect ids[0] == ids[1] and ids[0] != ids[2]
  })
}

test "while the disk is full, filed answers are still given, and new ones are refused" {
  scenarios.run(main, () => {
    first = ask(query())
    set_disk_fault(:full)
    expect ask(query(gm: "3")).status() == 507
    expect ask(query(row: "-5")).body == first.body

    // By now the refused query's assessment is in the cache, and it's filed from there.
    set_disk_fault(:ok)
    expect becomes_true(30s, () => ask(query(gm: "3")).status() == 200)
    expect ask(query(gm: "3")).json_at("assessment") != first.json_at("assessment")
  })
}

test "a server that restarts on a full disk still gives its filed answers" {
  scenarios.run(main, () => {
    first = ask(query())
    set_disk_fault(:full)
    kill()
    start([])
    expect ask(query(row: "-5")).body == first.body
    expect fetch(first).body == first.body
    expect ask(query(gm: "3")).status() == 507
  })
}

test "whatever fails, an answer that was given is given again" {
  scenarios.run(main, () => {
    first = simulate(() => ask(query()))
    again = ask(query())
    expect again.status() == 200
    if first.end is :status(200) { expect again.body == first.body }
  })
}

test "any query gets its own key and that key's assessment" (sent: Query) {
  scenarios.run(main, () => {
    body = query_about(made_tall_enough(sent))
    expect_answer_to(body, ask(body))
  })
}

// Queries that are easy to confuse. They should share an answer just when their `stack` is the
// same.
table Asked | stack: Int | weights: Str    | row: Str | height: Str | gm: Str {
  usual     | 1          | "[24,20,12]"    | "5"      | "7.8"       | "1.5"
  mirrored  | 1          | "[24,20,12]"    | "-5"     | "7.8"       | "1.5"
  respelled | 1          | "[24.0,2e1,12]" | "5"      | "7.80"      | "15e-1"
  hairline  | 2          | "[24,20,12]"    | "5"      | "7.8"       | "1.50000000000000001"
  stiffer   | 3          | "[24,20,12]"    | "-5"     | "7.8"       | "3"
  upended   | 4          | "[12,20,24]"    | "5"      | "7.8"       | "1.5"
  outboard  | 5          | "[24,20,12]"    | "-9"     | "7.8"       | "1.5"
  taller    | 6          | "[24,20,12]"    | "5"      | "8.7"       | "1.5"
}

fn Asked.body(self) -> Text { query(@weights, @row, @height, @gm) }

// Checks a reply against those that were given before, by stack, and adds it to them.
fn record(edit given: Map<Int, Reply>, asked: Asked, reply: Reply) {
  expect_answer_to(asked.body(), reply)
  for stack, earlier in given {
    expect (reply.text_at("id") == earlier.text_at("id")) == (stack == asked.stack)
    if stack == asked.stack { expect reply.body == earlier.body }
  }

  given[asked.stack] = reply
}

type Event = asks(Asked) | asks_while_full(Asked) | cache_expires | crash | power_failure
type Events = List<Event> where it.size <= 12

test "the server agrees with a plain list of the answers that it has given" (events: Events) {
  scenarios.run(main, () => {
    var given = Map<Int, Reply>()
    for event in events {
      match event {
        :asks(asked) => record(edit given, asked, ask(asked.body()))
        :asks_while_full(asked) => {
          set_disk_fault(:full)
          reply = ask(asked.body())
          if given.has(asked.stack) {
            record(edit given, asked, reply)
          } else {
            expect reply.status() == 507
          }

          set_disk_fault(:ok)
          wait(30s)
        }
        :cache_expires => wait(2m)
        :crash => {
          kill()
          start([])
        }
        :power_failure => {
          power_loss()
          start([])
        }
      }

      for _, reply in given { expect fetch(reply).body == reply.body }
    }
  })
}

test "planners who ask at the same time each get their own stack's forces" {
  scenarios.run(main, () => {
    replies = simulate(only: [], () => tasks.map(Asked.all, asked => ask(asked.body())))
    var given = Map<Int, Reply>()
    for at, asked in Asked.all { record(edit given, asked, replies[at]) }
  })
}

test "whatever fails while planners ask together, each answer given is right, and is kept" {
  scenarios.run(main, () => {
    together = [Asked.usual, :mirrored, :stiffer]
    replies = simulate(() => tasks.map(together, asked => ask(asked.body())))
    power_loss()
    start([])

    var given = Map<Int, Reply>()
    for at, asked in together {
      if replies[at].end is :status(200) { record(edit given, asked, replies[at]) }
      record(edit given, asked, ask(asked.body()))
    }
  })
}

fn numbered_bays(count: Size) -> List<Text> { List.filled_by(count, at => bay("{at + 1}")) }

test "a vessel is filed as revision 1, with its bays in rising order" {
  scenarios.run(main, () => {
    expect on_file("skua").status() == 404
    reply = file("skua", feeder())
    bays = [
      bay("2", "7.500", "150.000", "250.000"),
      bay("6", "5.000", "160.000", "250.000"),
      bay("10", "7.500", "165.217", "202.975"),
      bay("14", "7.500", "165.217", "202.974"),
    ]

    expect reply.status() == 200
    expect reply.body
      == `{"name":"skua","revision":1,"roll_degrees":28.000,"roll_radius_m":9.750,`
        + "\"breadth_m\":25.000,\"bays\":[{bays.join(",")}]}"
    expect on_file("skua").body == reply.body
  })
}

test "a filing that equals what's on file changes nothing, whatever it says it replaces" {
  scenarios.run(main, () => {
    first = file("skua", feeder())
    for replaces in ["0", "1", "9223372036854775807"] {
      expect file("skua", feeder(replaces)).body == first.body
      expect file("skua", feeder(replaces, "2.8e1", bays: feeder_bays.reversed())).body
        == first.body
    }

    expect on_file("skua").body == first.body
  })
}

test "a change replaces the whole vessel, and has to name the present revision" {
  scenarios.run(main, () => {
    expect file("petrel", feeder("1")).status() == 409 and on_file("petrel").status() == 404
    _ = file("skua", feeder())
    second = file("skua", feeder("1", bays: [bay("30")]))
    expect second.int_at("revision") == 2 and second.int_at("bays.size") == 1

    for replaces in ["0", "1", "3", "9223372036854775807"] {
      expect file("skua", feeder(replaces)).status() == 409
    }

    expect on_file("skua").body == second.body
    expect file("skua", feeder("2")).int_at("revision") == 3
  })
}

test "a vessel's figure that's out of range, too fine or missing is refused by name" {
  scenarios.run(main, () => {
    bad_decks = ["-0.001", "50.001", "7.5001"]
    bad_limits = ["0.999", "5000.001", "150.0001"]
    bad_filings = [
      ("replaces", ["-1", "0.5", "null"].map(it => feeder(replaces: it))),
      ("roll_degrees", ["4.999", "45.001", "28.0001"].map(it => feeder(roll: it))),
      ("roll_radius_m", ["3.999", "40.001", "9.7501"].map(it => feeder(radius: it))),
      ("breadth_m", ["4.999", "100.001", "25.0001"].map(it => feeder(breadth: it))),
      ("bays", [0, 101].map(it => feeder(bays: numbered_bays(it)))),
      ("bays", [bay("2"), bay("2", deck: "9")].map(it => feeder(bays: feeder_bays + [it]))),
      ("bays[0].bay", ["0", "1000", "2.5"].map(it => feeder(bays: [bay(it)]))),
      ("bays[0].deck_height_m", bad_decks.map(it => feeder(bays: [bay(deck: it)]))),
      ("bays[0].racking_limit_kn", bad_limits.map(it => feeder(bays: [bay(racking: it)]))),
      ("bays[0].corner_pull_limit_kn", bad_limits.map(it => feeder(bays: [bay(pull: it)]))),
    ]

    for (field, bodies) in bad_filings {
      for body in bodies { expect_refusal(file("skua", body), field) }
    }

    expect_refusal(file("skua", feeder().replace(`"replaces":0,`, "")), "replaces")
    expect_refusal(file("skua", feeder().replace(`"bay":2,`, "")), "bays[1].bay")
    expect_refusal(file("skua", feeder(more: [("revision", "1")])), "revision")
    expect on_file("skua").status() == 404
  })
}

test "a vessel may have every figure at either end of its range" {
  scenarios.run(main, () => {
    least = feeder("0", "5", "4", "5", [bay("1", "0", "1", "1")])
    most = feeder("0", "45", "40", "100", numbered_bays(99) + [bay("999", "50", "5000", "5000")])
    expect file("a", least).json_at("bays.0") == bay("1", "0.000", "1.000", "1.000")
    expect file("z-09".repeat(10), most).json_at("bays.99")
      == bay("999", "50.000", "5000.000", "5000.000")
  })
}

test "a name has only lower-case letters, digits and hyphens, and at most 40" {
  scenarios.run(main, () => {
    for name in ["Skua", "sk_ua", "sk%20ua", "sk%2Fua", "sk%C3%BAa", "skua.", "a".repeat(41)] {
      expect_refusal(file(name, feeder()), "name")
      expect on_file(name).status() == 404
    }
  })
}

test "of two differing changes to one revision, just one wins" {
  scenarios.run(main, () => {
    replaces = each(0, 1)
    if replaces == 1 { _ = file("skua", feeder()) }
    replies = simulate(only: [], () => {
      tasks.map_index(2, i => file("skua", feeder("{replaces}", roll: "{20 + i}")))
    })

    expect replies.map(reply => reply.status()).sorted() == [200, 409]
    expect replies.any(reply => reply.body == on_file("skua").body)
    expect on_file("skua").int_at("revision") == replaces + 1
  })
}

test "whatever fails, a revision that was acknowledged is kept, and a retry is safe" {
  scenarios.run(main, () => {
    _ = file("skua", feeder())
    change = feeder("1", roll: "20")
    replies = simulate(() => tasks.map_index(2, _ => file("skua", change)))
    power_loss()
    start([])

    for reply in replies {
      if reply.end is :status(200) { expect on_file("skua").body == reply.body }
    }

    expect file("skua", change).int_at("revision") == 2
  })
}

test "while the disk is full, a vessel can be read or sent again, but not changed" {
  scenarios.run(main, () => {
    first = file("skua", feeder())
    set_disk_fault(:full)
    expect file("skua", feeder("1", roll: "20")).status() == 507
    expect file("skua", feeder()).body == first.body
    expect on_file("skua").body == first.body
  })
}
