import ./stack { Query, StackHeight, TierWeights }

fn tier_with(racking_kn: Kilonewtons = 0, uplift_kn: Kilonewtons = 0) -> Tier {
  judge(TierForces { racking_kn, uplift_kn, weight_above_kn: 200 })
}

fn assess_stack(tier_weights_t: TierWeights, stack_height_m: StackHeight) -> Assessment {
  query = Query { tier_weights_t, row_offset_m: 5, stack_height_m, metacentric_height_m: 1.5 }
  assess(query.canonical())
}

test "a tier whose uplift only equals the weight above it isn't lifting" {
  expect not tier_with(uplift_kn: 200).lifting and tier_with(uplift_kn: 200).corner_pull_kn == 0
  expect tier_with(uplift_kn: 200.001).lifting
}

test "a force may reach its limit, but not pass it" {
  expect not tier_with(racking_kn: 150).racking_limit_exceeded
  expect tier_with(racking_kn: 150.001).racking_limit_exceeded
  expect tier_with(uplift_kn: 1_200).corner_pull_kn == 250
  expect not tier_with(uplift_kn: 1_200).corner_pull_limit_exceeded
  expect tier_with(uplift_kn: 1_200.001).corner_pull_limit_exceeded
}

test "a stack that lifts is within limits while its twistlocks hold it" {
  assessment = assess_stack([24, 20, 12], 7.8)
  expect assessment.tiers.map(tier => tier.lifting) == [true, false, false]
  expect not assessment.limit_exceeded
}

test "a short, heavy stack fails by racking alone" {
  assessment = assess_stack([30, 30, 30], 7.8)
  expect assessment.limit_exceeded
  expect assessment.tiers.map(tier => tier.racking_limit_exceeded) == [true, false, false]
  expect not assessment.tiers.any(tier => tier.corner_pull_limit_exceeded)
}

test "a tall stack with a heavy box on top fails by its twistlocks alone" {
  assessment = assess_stack([4, 4, 4, 4, 24], 14.5)
  expect assessment.limit_exceeded and assessment.tiers[0].corner_pull_limit_exceeded
  expect not assessment.tiers.any(tier => tier.racking_limit_exceeded)
  expect not assess_stack([24, 4, 4, 4, 4], 14.5).limit_exceeded
}
