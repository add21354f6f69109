// Queries about a bay on a filed vessel, and what a revision does to them.
import tasks
import server/scenarios { Reply, kill, power_loss, start }
import ../bodies { bay, feeder, heavy_stack, made_tall_enough, place, query_about, vessel_with }
import ../main { with_server }
import ../stack { Degrees, Kilonewtons, Metres, Particulars, Key }
import ./planner {
  ask, ask_in, expect_answer_to, expect_refusal, fetch, file, on_file, passes, per_tier,
}

with scenarios

test "a stack is answered by its own vessel's roll, and its own bay's deck and limits" {
  with_server(() => {
    _ = file("skua", feeder())
    replies = [2, 6, 10, 14].map(number => ask_in("skua", number))
    [usual, low, at_limits, weak] = replies else panic("there are four bays")
    expect Set.of(replies.map(reply => reply.text_at("id"))).size == 4

    expect per_tier(usual, "racking_kn") == ["165.217", "100.782", "33.987"]
    expect per_tier(usual, "uplift_kn") == ["1518.219", "711.880", "202.185"]
    expect per_tier(usual, "corner_pull_kn") == ["202.975", "60.250", "0.000"]
    expect per_tier(usual, "racking_limit_exceeded") == ["true", "false", "false"]
    expect not passes(usual)
    expect usual.json_at("key")
      == `{"tier_weights_t":[24.000,24.000,24.000],"row_offset_m":10.000,"stack_height_m":7.800,`
        + `"metacentric_height_m":1.50000000000000000,"particulars":{"roll_degrees":28.000,`
        + `"roll_radius_m":9.750,"deck_height_m":7.500,"racking_limit_kn":150.000,`
        + `"corner_pull_limit_kn":250.000}}`

    expect per_tier(low, "racking_kn")[0] == "159.543"
    expect per_tier(low, "uplift_kn")[0] == "1471.204" and passes(low)

    for field in ["racking_kn", "uplift_kn", "corner_pull_kn"] {
      expect per_tier(at_limits, field) == per_tier(usual, field)
      expect per_tier(weak, field) == per_tier(usual, field)
    }

    expect passes(at_limits) and not passes(weak)
    expect per_tier(weak, "corner_pull_limit_exceeded") == ["true", "false", "false"]
    expect per_tier(weak, "racking_limit_exceeded") == ["false", "false", "false"]
  })
}

test "sister ships share an answer, but only for a row that fits the one that's named" {
  with_server(() => {
    _ = file("skua", feeder())
    _ = file("tern", feeder(breadth: "20", bays: [bay("30")]))
    expect ask_in("tern", 30, row: "10").text_at("id") == ask_in("skua", 2).text_at("id")
    for row in ["-10.001", "10.001"] {
      expect ask_in("skua", 2, row).status() == 200
      expect_refusal(ask_in("tern", 30, row), "row_offset_m")
    }
  })
}

test "a query without a vessel never shares with one that has the assumed particulars" {
  with_server(() => {
    _ = file("assumed", feeder(roll: "22", radius: "15.6", bays: [bay(deck: "12")]))
    plain = ask(heavy_stack())
    named = ask_in("assumed", 2)
    expect named.json_at("assessment") == plain.json_at("assessment")
    expect named.text_at("id") != plain.text_at("id") and not plain.contains("particulars")
  })
}

test "a revision changes later answers, keeps earlier ones, and can bring them back" {
  with_server(() => {
    _ = file("skua", feeder())
    _ = file("tern", feeder(breadth: "20", bays: [bay("30")]))
    first = ask_in("skua", 2)

    expect file("skua", feeder("1", roll: "20")).int_at("revision") == 2
    expect file("skua", feeder("1", roll: "21")).status() == 409
    gentler = ask_in("skua", 2)
    expect gentler.text_at("id") != first.text_at("id")
    expect per_tier(gentler, "racking_kn")[0] == "119.979" and passes(gentler)
    expect fetch(first).body == first.body
    expect ask_in("tern", 30).body == first.body

    kill()
    start([])
    expect on_file("skua").int_at("revision") == 2
    expect file("skua", feeder("2", breadth: "19.999")).int_at("revision") == 3
    expect_refusal(ask_in("skua", 2), "row_offset_m")
    expect file("skua", feeder("3")).int_at("revision") == 4
    expect ask_in("skua", 2).body == first.body

    expect file("skua", feeder("4", bays: [bay("3")])).int_at("revision") == 5
    expect_refusal(ask_in("skua", 2), "bay")
    expect ask_in("skua", 3).body == first.body
  })
}

test "any stack in any bay gets its own key and that key's assessment, if its row fits" (
  sent: Key,
  particulars: Particulars,
) {
  with_server(() => {
    expect file("skua", vessel_with(particulars, breadth: 100)).status() == 200
    body = query_about(made_tall_enough(sent), place("skua", 2))
    reply = ask(body)
    if -50 <= sent.row_offset_m <= 50 {
      expect_answer_to(body, reply, particulars)
    } else {
      expect_refusal(reply, "row_offset_m")
    }
  })
}

// Each design differs from `usual` in one figure, except `refitted`, which differs in all five.
table Design | roll: Degrees | radius: Metres | deck: Metres | racking: Int | pull: Int {
  usual      | 28            | 9.75           | 7.5          | 150          | 250
  livelier   | 28.001        | 9.75           | 7.5          | 150          | 250
  slower     | 28            | 9.751          | 7.5          | 150          | 250
  higher     | 28            | 9.75           | 7.501        | 150          | 250
  braced     | 28            | 9.75           | 7.5          | 170          | 250
  weaker     | 28            | 9.75           | 7.5          | 150          | 200
  refitted   | 20            | 12             | 5            | 160          | 300
}

fn Design.particulars(self) -> Particulars {
  Particulars {
    roll_degrees: @roll,
    roll_radius_m: @radius,
    deck_height_m: @deck,
    racking_limit_kn: Kilonewtons(@racking),
    corner_pull_limit_kn: Kilonewtons(@pull),
  }
}

fn expect_answer_by(design: Design, reply: Reply) {
  expect_answer_to(heavy_stack(), reply, design.particulars())
}

type Ship = skua | tern
data Build { design: Design, is_narrow: Bool }
type FleetEvent = files(Ship, Build, is_stale: Bool) | asks(Ship) | crash | power_failure
type FleetEvents = List<FleetEvent> where it.size <= 12

test "the server agrees with a plain history of each vessel" (events: FleetEvents) {
  with_server(() => {
    var histories = Map<Ship, List<Build>>(), given = Map<Design, Reply>()
    for event in events {
      match event {
        :files(ship, build, is_stale) => {
          edit history = histories.get_or_insert(ship, [])
          replaces = if is_stale { (history.size - 1).abs() } else { history.size }
          breadth = if build.is_narrow { 19 } else { 20 }
          reply = file(ship.name, vessel_with(build.design.particulars(), replaces, breadth))
          if history.last() != build and not is_stale { history.push(build) }
          if history.last() == build {
            expect reply.int_at("revision") == history.size
          } else {
            expect reply.status() == 409
          }
        }
        :asks(ship) => {
          reply = ask_in(ship.name, 2)
          match histories.get_or_insert(ship, []).last() {
            none => expect_refusal(reply, "vessel")
            some(build) if build.is_narrow => expect_refusal(reply, "row_offset_m")
            some(build) => {
              expect_answer_by(build.design, reply)
              for design, earlier in given {
                expect (reply.text_at("id") == earlier.text_at("id")) == (design == build.design)
              }

              given[build.design] = reply
            }
          }
        }
        :crash => {
          kill()
          start([])
        }
        :power_failure => {
          power_loss()
          start([])
        }
      }

      for _, reply in given { expect fetch(reply).body == reply.body }
    }
  })
}

test "a query that races a revision is wholly old or wholly new, and a later one is new" {
  with_server(() => {
    _ = file("skua", vessel_with(Design.usual.particulars()))
    if each(false, true) { _ = ask_in("skua", 2) }
    (racing, later) = simulate(
      only: [],
      () => tasks.all(
        () => tasks.map_index(2, _ => ask_in("skua", 2)),
        () => {
          expect file("skua", vessel_with(Design.refitted.particulars(), 1)).status() == 200
          ask_in("skua", 2)
        },
      ),
    )

    expect_answer_by(:refitted, later)
    for reply in racing {
      is_old = reply.json_at("key.particulars.roll_degrees") == "28.000"
      expect_answer_by(if is_old { :usual } else { :refitted }, reply)
      expect fetch(reply).body == reply.body
    }
  })
}

test "whatever fails, no query is answered by a revision before one that was acknowledged" {
  with_server(() => {
    _ = file("skua", vessel_with(Design.usual.particulars()))
    first = ask_in("skua", 2)
    (revised, next) = simulate(() => {
      (file("skua", vessel_with(Design.refitted.particulars(), 1)), ask_in("skua", 2))
    })

    power_loss()
    start([])
    if revised.end is :status(200) {
      if next.end is :status(200) { expect_answer_by(:refitted, next) }
      expect_answer_by(:refitted, ask_in("skua", 2))
    }

    expect fetch(first).body == first.body
  })
}
