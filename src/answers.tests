test "the cache gives each key its own assessment, and gives it back unchanged" (
  a: Query,
  b: Query,
) {
  assessments = cached.new(Assessor {})
  other_vessel = Query { ..a, metacentric_height_m: b.metacentric_height_m }
  for query in [a, other_vessel, b, a, other_vessel, b] {
    expect assessments.ask(query.canonical()) == lashing.assess(query.canonical())
  }
}
