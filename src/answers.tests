import ./stack { Query }

test "the cache gives each key its own assessment, and gives it back unchanged" (
  a: Query,
  b: Query,
) {
  assessments = cached.new(Assessor {})
  other_vessel = Query { ..a, metacentric_height_m: b.metacentric_height_m }
  other_bay = Query { ..a, particulars: b.particulars }
  for query in [a, other_vessel, other_bay, b, a, other_vessel, other_bay, b] {
    expect assessments.ask(query.canonical()) == lashing.assess(query.canonical())
  }
}
