// If an earlier version were replaced or moved, its answers would be given for another model.
test "version 1 keeps its place and its limits, and no two versions have one fingerprint" {
  first = versions[0]
  expect first.fingerprint == "4c83f49f4b305867-c398ea1d5cea3971" and number_of(first) == 1
  expect first.assumed.racking_limit_kn == 150 and first.assumed.corner_pull_limit_kn == 250
  expect Set.of(versions.map(version => version.fingerprint)).size == versions.size
}

test "the running program has the fingerprint and the assumed particulars that the build found" {
  expect versions[model_version - 1] == Version { fingerprint: fingerprint(), assumed }
}

test "a version isn't known by its fingerprint alone" {
  mislisted = Version { ..versions[0], assumed: Particulars { ..assumed, racking_limit_kn: 1 } }
  expect number_of(mislisted) is none
}

test "the sample stacks get every verdict, both ways" {
  keys = each(sample_keys(), sample_keys_on_vessels())
  tiers = keys.flat_map(key => assess(key).tiers)
  for verdict in [false, true] {
    expect tiers.any(tier => tier.lifting == verdict)
    expect tiers.any(tier => tier.racking_limit_exceeded == verdict)
    expect tiers.any(tier => tier.corner_pull_limit_exceeded == verdict)
  }
}
