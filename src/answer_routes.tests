import ./stack { Key }

test "the cache gives each key its own assessment, and gives it back unchanged" (a: Key, b: Key) {
  assessments = cached.new(Assessor {})
  other_vessel = Key { ..a, metacentric_height_m: b.metacentric_height_m }
  other_bay = Key { ..a, particulars: b.particulars }
  for key in [a, other_vessel, other_bay, b, a, other_vessel, other_bay, b] {
    expect assessments.ask(key.canonical()) == lashing.assess(key.canonical())
  }
}

test "an answer from another model's version has the usage of its own forces and limits" (
  key: Key,
) {
  // Its forces aren't those that this model gives for its key.
  assessment = lashing.assess(Key { ..key, metacentric_height_m: 2 }.canonical())
  version = each(Int.min_value(), 0, 1, Int.max_value())
  answer = Answer { id: "filed", model_version: version, key: key.canonical(), assessment }
  shown = json.encode(with_usage(answer))
  if key.particulars is none and version != 1 {
    expect shown == json.encode(answer)
  } else {
    usage = usage_of(assessment.tiers, stack.Particulars {
      ..stack.assumed,
      racking_limit_kn: key.particulars?.racking_limit_kn else 150,
      corner_pull_limit_kn: key.particulars?.corner_pull_limit_kn else 250,
    })

    expect shown == "{json.encode(answer).trim_suffix("}")},\"usage\":{json.encode(usage)}}"
  }
}
