// If an earlier fingerprint were replaced or moved, its answers would be given for another model.
test "version 1 keeps its place, and no two versions have one fingerprint" {
  expect version_of("4c83f49f4b305867-c398ea1d5cea3971") == 1
  expect Set.of(fingerprints).size == fingerprints.size
}

test "the running program has the fingerprint that the build found" {
  expect version_of(fingerprint()) == model_version
}

test "the sample stacks get every verdict, both ways" {
  keys = each(sample_keys(), sample_keys_on_vessels())
  tiers = keys.flat_map(key => assess(key).tiers)
  for verdict in [false, true] {
    expect tiers.any(tier => tier.lifting == verdict)
    expect tiers.any(tier => tier.racking_limit_exceeded == verdict)
    expect tiers.any(tier => tier.corner_pull_limit_exceeded == verdict)
  }
}
