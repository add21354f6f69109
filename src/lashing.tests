import ./stack { Key, StackHeight, TierWeights, assumed }

fn tier_with(racking_kn: Kilonewtons = 0, uplift_kn: Kilonewtons = 0) -> Tier {
  judge(TierForces { racking_kn, uplift_kn, weight_above_kn: 200 }, assumed)
}

fn assess_stack(tier_weights_t: TierWeights, stack_height_m: StackHeight) -> Assessment {
  key = Key { tier_weights_t, row_offset_m: 5, stack_height_m, metacentric_height_m: 1.5 }
  assess(key.canonical())
}

test "a tier whose uplift only equals the weight above it isn't lifting" {
  expect not tier_with(uplift_kn: 200).lifting and tier_with(uplift_kn: 200).corner_pull_kn == 0
  expect tier_with(uplift_kn: 200.001).lifting
}

test "a force may reach its limit, but not pass it" {
  expect not tier_with(racking_kn: 150).racking_limit_exceeded
  expect tier_with(racking_kn: 150.001).racking_limit_exceeded
  expect tier_with(uplift_kn: 1_200).corner_pull_kn == 250
  expect not tier_with(uplift_kn: 1_200).corner_pull_limit_exceeded
  expect tier_with(uplift_kn: 1_200.001).corner_pull_limit_exceeded
}

test "a stack that lifts is within limits while its twistlocks hold it" {
  assessment = assess_stack([24, 20, 12], 7.8)
  expect assessment.tiers.map(tier => tier.lifting) == [true, false, false]
  expect not assessment.limit_exceeded
}

test "a short, heavy stack fails by racking alone" {
  assessment = assess_stack([30, 30, 30], 7.8)
  expect assessment.limit_exceeded
  expect assessment.tiers.map(tier => tier.racking_limit_exceeded) == [true, false, false]
  expect not assessment.tiers.any(tier => tier.corner_pull_limit_exceeded)
}

test "a tall stack with a heavy box on top fails by its twistlocks alone" {
  assessment = assess_stack([4, 4, 4, 4, 24], 14.5)
  expect assessment.limit_exceeded and assessment.tiers[0].corner_pull_limit_exceeded
  expect not assessment.tiers.any(tier => tier.racking_limit_exceeded)
  expect not assess_stack([24, 4, 4, 4, 4], 14.5).limit_exceeded
}

fn assess_with(particulars: Particulars?) -> Assessment {
  key = Key {
    tier_weights_t: [24, 24, 24],
    row_offset_m: -10,
    stack_height_m: 7.8,
    metacentric_height_m: 1.5,
    particulars,
  }

  assess(key.canonical())
}

const feeder = Particulars { ..assumed, roll_degrees: 28, roll_radius_m: 9.75, deck_height_m: 7.5 }

test "a stack that passes on the assumed vessel racks on a feeder" {
  expect assess_with(none).tiers[0].racking_kn == 121.684 and not assess_with(none).limit_exceeded

  tiers = assess_with(feeder).tiers
  expect tiers.map(tier => tier.racking_kn) == [165.217, 100.782, 33.987]
  expect tiers.map(tier => tier.uplift_kn) == [1_518.219, 711.88, 202.185]
  expect tiers.map(tier => tier.corner_pull_kn) == [202.975, 60.25, 0]
  expect tiers.map(tier => tier.racking_limit_exceeded) == [true, false, false]
}

test "a force may reach its own bay's limit, but not pass it" {
  at_limits = Particulars { ..feeder, racking_limit_kn: 165.217, corner_pull_limit_kn: 202.975 }
  expect not assess_with(at_limits).limit_exceeded
  expect assess_with(Particulars { ..at_limits, racking_limit_kn: 165.216 }).limit_exceeded
  expect assess_with(Particulars { ..at_limits, corner_pull_limit_kn: 202.974 }).limit_exceeded
}
