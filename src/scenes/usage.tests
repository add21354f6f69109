// How near a stack is to its limits, as its answer shows it.
import server/scenarios { kill, start }
import ../bodies { bay, feeder, heavy_stack, place, query }
import ../main { with_server }
import ./planner { ask, ask_in, fetch, file, passes, per_tier, usage_in }

with scenarios

fn fulmar(replaces: Str = "0", first_racking: Str = "150") -> Text {
  bays = [
    bay("1", racking: first_racking),
    bay("2", racking: "184.6"),
    bay("3", racking: "184.601"),
    bay("4", racking: "165.217"),
    bay("5", racking: "164"),
    bay("6", racking: "330.434", pull: "405.95"),
    bay("7", racking: "330.434", pull: "405.949"),
    bay("8", pull: "10"),
  ]

  feeder(replaces, bays: bays)
}

test "an answer shows how near its stack is to the assumed limits" {
  with_server(() => {
    reply = ask(heavy_stack())
    expect reply.json_at("usage") == `{"percent":81,"force":"racking","grade":"pass"}`
    expect reply.int_at("model_version") == 1
    expect fetch(reply).body == reply.body
  })
}

test "an answer shows how near its stack is to its own bay's limits" {
  with_server(() => {
    _ = file("fulmar", fulmar())
    expect usage_in(ask_in("fulmar", 1)) == "110 racking fail"
    expect usage_in(ask_in("fulmar", 2)) == "90 racking narrow_pass"
    expect usage_in(ask_in("fulmar", 3)) == "89 racking pass"
    expect usage_in(ask_in("fulmar", 4)) == "100 racking narrow_pass"
    expect usage_in(ask_in("fulmar", 5)) == "101 racking fail"
    expect usage_in(ask_in("fulmar", 6)) == "50 racking pass"
    expect usage_in(ask_in("fulmar", 7)) == "50 corner_pull pass"
    expect usage_in(ask_in("fulmar", 8)) == "2030 corner_pull fail"

    light_on_top = ask(query("[30,2,2]", "-10", more: place("fulmar", 8)))
    expect per_tier(light_on_top, "corner_pull_kn")[..2] == ["4.046", "5.021"]
    expect usage_in(light_on_top) == "50 corner_pull pass"
  })
}

test "a stack that's just over a limit is graded as failing, though it rounds to 100" {
  with_server(() => {
    _ = file("skua", feeder(bays: [bay("1", racking: "165"), bay("2", "7.5", "200", "202.974")]))
    for (number, usage) in [(1, "100 racking fail"), (2, "100 corner_pull fail")] {
      reply = ask_in("skua", number)
      expect usage_in(reply) == usage and not passes(reply)
      expect fetch(reply).body == reply.body
    }
  })
}

test "a shared answer has one usage, which a revision never alters" {
  with_server(() => {
    _ = file("skua", feeder())
    _ = file("fulmar", fulmar())
    first = ask_in("skua", 2)
    for row in ["-10", "10"] { expect ask_in("fulmar", 1, row).body == first.body }

    expect file("fulmar", fulmar("1", first_racking: "200")).status() == 200
    braced = ask_in("fulmar", 1)
    expect braced.text_at("id") != first.text_at("id") and usage_in(braced) == "83 racking pass"
    expect usage_in(fetch(first)) == "110 racking fail"

    kill()
    start([])
    expect fetch(first).body == first.body
  })
}

test "the stacks in README.md's warning of what a pass leaves out are graded as it says" {
  with_server(() => {
    _ = file("auk", feeder(roll: "35", radius: "7.5", bays: [bay("1", deck: "2")]))
    low_outer = ask(query("[26,19]", "12", "5.2", "7", place("auk", 1)))
    expect low_outer.json_at("assessment.tiers.0.racking_kn") == "147.824"
    expect usage_in(low_outer) == "99 racking narrow_pass"
    expect low_outer.int_at("model_version") == 1
    expect usage_in(ask(query("[100]", "0", "2.6"))) == "66 racking pass"
  })
}
