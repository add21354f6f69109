// If an earlier fingerprint were replaced or moved, its answers would be given for another model.
test "version 1 keeps its place, and no two versions have one fingerprint" {
  expect version_of("4c83f49f4b305867-c398ea1d5cea3971") == 1
  expect Set.of(fingerprints).size == fingerprints.size
}

test "each version's assumed limits are listed, and version 1 keeps its own" {
  expect assumed_limits.size == fingerprints.size
  expect assumed_limits[0] == Limits { racking_kn: 150, corner_pull_kn: 250 }
  expect assumed_limits[model_version - 1] == assumed.limits()
}

test "the running program has the fingerprint that the build found" {
  expect version_of(fingerprint()) == model_version
}

test "the sample stacks get every verdict, both ways" {
  keys = each(sample_keys(), sample_keys_on_vessels())
  tiers = keys.flat_map(key => assess(key).tiers)
  for verdict in [false, true] {
    expect tiers.any(tier => tier.lifting == verdict)
    expect tiers.any(tier => tier.racking_limit_exceeded == verdict)
    expect tiers.any(tier => tier.corner_pull_limit_exceeded == verdict)
  }
}
