import ./forces { TierForces }
import ./lashing { assess, judge }
import ./stack { Key, assumed }

fn tier_with(racking_kn: Kilonewtons, pull_kn: Kilonewtons = 0) -> Tier {
  judge(TierForces { racking_kn, uplift_kn: pull_kn * 4, weight_above_kn: 0 }, assumed)
}

fn summary(
  tiers: [Tier],
  racking_limit_kn: ForceLimit = 200,
  corner_pull_limit_kn: ForceLimit = 400,
) -> Text {
  particulars = Particulars { ..assumed, racking_limit_kn, corner_pull_limit_kn }
  Usage { percent, force, grade } = usage_of(tiers, particulars)
  "{percent} {force.name} {grade.name}"
}

test "a share is rounded to the nearest percent, and a half goes up" {
  expect summary([tier_with(0)]) == "0 racking pass"
  expect summary([tier_with(0.999)]) == "0 racking pass"
  expect summary([tier_with(1)]) == "1 racking pass"
  expect summary([tier_with(178.999)]) == "89 racking pass"
  expect summary([tier_with(179)]) == "90 racking narrow_pass"
  expect summary([tier_with(201)]) == "101 racking fail"
}

test "a force may reach its limit, but one newton more fails, though it rounds to 100" {
  expect summary([tier_with(200, 400)]) == "100 racking narrow_pass"
  expect summary([tier_with(200.001)]) == "100 racking fail"
  expect summary([tier_with(200.999)]) == "100 racking fail"
  expect summary([tier_with(200, 400.001)]) == "100 corner_pull fail"
}

test "shares are compared before they're rounded, and a tie goes to racking" {
  expect summary([tier_with(100, 200)]) == "50 racking pass"
  expect summary([tier_with(1, 200), tier_with(100, 1)]) == "50 racking pass"
  expect summary([tier_with(100, 200.001)]) == "50 corner_pull pass"
}

test "the greatest share may be at any tier" {
  var tiers = List.filled(3, tier_with(20, 20))
  tiers[each(0..3)] = tier_with(20, 380)
  expect summary(tiers) == "95 corner_pull narrow_pass"
}

test "shares are exact, and have no ceiling, for the largest forces" {
  huge: Kilonewtons = 1_000_000_000_000_000
  expect summary([tier_with(huge, huge)], 1, 1) == "100000000000000000 racking fail"
  expect summary([tier_with(huge, huge + 0.001)], 5_000, 5_000) == "20000000000000 corner_pull fail"
}

// Lists every share, with racking first, over one denominator, and takes the first of the greatest.
fn plain_usage(tiers: [Tier], particulars: Particulars) -> Usage {
  Particulars { racking_limit_kn, corner_pull_limit_kn, .. } = particulars
  whole = i128(racking_limit_kn.units) * corner_pull_limit_kn.units
  shares = tiers.map(tier => i128(tier.racking_kn.units) * corner_pull_limit_kn.units)
    + tiers.map(tier => i128(tier.corner_pull_kn.units) * racking_limit_kn.units)
  at = shares.find_where(share => shares.all(other => other <= share)) else panic("it has a tier")
  percent = Int((shares[at] * 200 + whole) / (whole * 2))
  by_percent: Grade = if percent < 90 {
    :pass
  } else if percent <= 100 {
    :narrow_pass
  } else {
    :fail
  }

  Usage {
    percent,
    force: if at < tiers.size { :racking } else { :corner_pull },
    grade: if shares.any(share => share > whole) { :fail } else { by_percent },
  }
}

fn expect_plain_usage(key: Key) {
  particulars = key.particulars_or_assumed()
  assessment = assess(key.canonical())
  usage = usage_of(assessment.tiers, particulars)
  expect usage == plain_usage(assessment.tiers, particulars)
  expect (usage.grade is :fail) == assessment.limit_exceeded
}

test "any stack's usage agrees with a plain model, and with its verdict" (key: Key) {
  expect_plain_usage(key)
}

// Few generated stacks are near a limit. This one has 121.684 kN of racking, and 93.468 of pull.
test "so does a stack's that's near both of its limits" {
  for racking_n in 119_684..=137_684 by 100 {
    for pull_n in 91_468..=105_468 by 100 {
      expect_plain_usage(Key {
        tier_weights_t: [24, 24, 24],
        row_offset_m: 10,
        stack_height_m: 7.8,
        metacentric_height_m: 1.5,
        particulars: Particulars {
          ..assumed,
          racking_limit_kn: Kilonewtons.units(racking_n),
          corner_pull_limit_kn: Kilonewtons.units(pull_n),
        },
      })
    }
  }
}
