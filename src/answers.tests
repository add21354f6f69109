import ./stack { Query }

test "the cache gives each key its own assessment, and gives it back unchanged" (
  a: Query,
  b: Query,
) {
  assessments = cached.new(Assessor {})
  other_vessel = Query { ..a, metacentric_height_m: b.metacentric_height_m }
  other_bay = Query { ..a, particulars: b.particulars }
  for query in [a, other_vessel, other_bay, b, a, other_vessel, other_bay, b] {
    expect assessments.ask(query.canonical()) == lashing.assess(query.canonical())
  }
}

test "an answer from another model's version has the usage of its own forces and limits" (
  query: Query,
) {
  // Its forces aren't those that this model gives for its key.
  assessment = lashing.assess(Query { ..query, metacentric_height_m: 2 }.canonical())
  version = each(Int.min_value(), 0, 1, Int.max_value())
  answer = Answer { id: "filed", model_version: version, key: query.canonical(), assessment }
  shown = json.encode(with_usage(answer))
  if query.particulars is none and version != 1 {
    expect shown == json.encode(answer)
  } else {
    usage = usage_of(assessment.tiers, stack.Limits {
      racking_kn: query.particulars?.racking_limit_kn else 150,
      corner_pull_kn: query.particulars?.corner_pull_limit_kn else 250,
    })

    expect shown == "{json.encode(answer).trim_suffix("}")},\"usage\":{json.encode(usage)}}"
  }
}
