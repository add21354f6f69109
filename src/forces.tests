import math { pi }
import ./stack { MetacentricHeight, Particulars, TierWeight, assumed }

// A plain model of the racking and the uplift at one tier, in kN. It keeps the row's sign, rolls
// the vessel both ways, and balances the stack's bottom corners afresh for each tier.
fn model(key: Key, tier: Int) -> (F64, F64) {
  count = key.tier_weights_t.size
  height = F64(key.stack_height_m) / F64(count)
  (degrees, radius, deck) = match key.particulars {
    some(own) => (F64(own.roll_degrees), F64(own.roll_radius_m), F64(own.deck_height_m))
    none => (22.0, 15.6, 12.0)
  }

  period = 2.0 * pi * radius / (9.81 * F64(key.metacentric_height_m)).sqrt()
  var racking = 0.0, uplift = 0.0

  for to_starboard in [degrees * pi / 180.0, -degrees * pi / 180.0] {
    angular = to_starboard * (2.0 * pi / period).powi(2)
    var sideways = 0.0, downward = 0.0, moment = 0.0, weight = 0.0
    for at in tier..count {
      mass = F64(key.tier_weights_t[at])
      push = mass * (9.81 * to_starboard.sin() + angular * (deck + height * (F64(at) + 0.5)))
      sideways += if at == tier { push / 2.0 } else { push }
      moment += push * height * (F64(at - tier) + 0.5)
      downward += mass * (9.81 * to_starboard.cos() + angular * F64(key.row_offset_m))
      weight += mass * 9.81
    }

    // Each side carries half of the weight at rest, and the uplift is twice what one side loses.
    on_lighter_side = downward / 2.0 - moment.abs() / 2.259
    racking = max(racking, sideways.abs() / 2.0)
    uplift = max(uplift, weight - 2.0 * on_lighter_side)
  }

  (racking, uplift)
}

// Allows for rounding to a newton, and for the floats' own error in the largest forces.
fn is_close(reported: Kilonewtons, exact: F64) -> Bool {
  (F64(reported) - exact).abs() <= 0.000501 + exact * 1e-13
}

fn agrees_with_model(key: Key) -> Bool {
  for at, tier in tier_forces(key.canonical()) {
    (racking, uplift) = model(key, at)
    if not is_close(tier.racking_kn, racking) or not is_close(tier.uplift_kn, uplift) {
      return false
    }
  }

  true
}

test "the forces are those of the worse roll, on either side of the vessel" (key: Key) {
  expect agrees_with_model(key)
}

test "the forces are right at the ends of every range" {
  weight: TierWeight = each(0.001, 1_000)
  key = Key {
    tier_weights_t: List.filled(each(1, 100), weight),
    row_offset_m: each(-100, 0, 100),
    stack_height_m: each(0.001, 1_000),
    metacentric_height_m: each(0.00000000000000001, 90),
  }

  expect agrees_with_model(key)
  particulars = Particulars {
    ..assumed,
    roll_degrees: each(5, 45),
    roll_radius_m: each(4, 40),
    deck_height_m: each(0, 50),
  }

  expect agrees_with_model(Key { ..key, particulars })
}

// The swing is 0.0232172 rad/s², and the box's centre is 13.3 m above the roll axis. So each tonne
// is pushed sideways by 3.67489 + 0.30879 kN, and lightened by 0.71433 + 0.11609 kN.
test "one box, worked by hand" {
  key = Key {
    tier_weights_t: [20],
    row_offset_m: 5,
    stack_height_m: 2.6,
    metacentric_height_m: 1.5,
  }

  expect tier_forces(key.canonical())
    == [TierForces { racking_kn: 19.918, uplift_kn: 108.309, weight_above_kn: 196.2 }]
}

test "a stiffer vessel never eases a stack" (key: Key, other: MetacentricHeight) {
  stiffer = Key { ..key, metacentric_height_m: max(key.metacentric_height_m, other) }
  before = tier_forces(key.canonical())
  for at, tier in tier_forces(stiffer.canonical()) {
    expect tier.racking_kn >= before[at].racking_kn and tier.uplift_kn >= before[at].uplift_kn
  }
}
