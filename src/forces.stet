// The forces on a stack at the end of the vessel's design roll. They're usually greatest there, but
// a low outer row on a very stiff vessel racks harder partway through, as README.md warns.
//
// The vessel rolls both ways, and the worse way for a stack is the one that raises its row. So only
// the row's distance from the centreline matters, and that's all that a key has.
import ./stack {
  CanonicalKey, Kilonewtons, MetacentricHeight, Particulars, Key, RollAngle, Tonnes,
  is_same_or_mirrored,
}
import ./conversions

type Acceleration = Decimal(2)  // m/s²
const gravity: Acceleration = 9.81

const corner_spacing_m = 2.259  // across an ISO container's end

pub data TierForces {
  racking_kn: Kilonewtons,  // across the top of each of the tier's two end frames
  uplift_kn: Kilonewtons,  // the upward force that would unseat the tier just as the roll does
  weight_above_kn: Kilonewtons,  // all that's above the tier's bottom corners, including itself
}

// What the roll adds to a load at rest, in kN. Down the sloping deck and up from it are positive.
data Force { transverse: F64, vertical: F64 }
Force is vector

// The end of the design roll, as one row feels it. It's the same for all of the row's tiers.
type Roll {
  from_tilt: Force,  // on one tonne
  swing: F64,        // in radians per second²
  deck_height_m: F64,
  row_offset_m: F64,
}
  claim 0.0 <= @from_tilt.transverse <= 10.0 and 0.0 <= @from_tilt.vertical <= 10.0
  claim 0.0 <= @swing <= 43.5
  claim 0.0 <= @deck_height_m <= 50.001 and 0.0 <= @row_offset_m <= 100.001

fn design_roll(key: CanonicalKey) -> Roll {
  claim never panics
  claim terminates

  particulars = key.particulars_or_assumed()
  Roll {
    from_tilt: force_from_tilt(particulars.roll_degrees),
    swing: swing_of(particulars, key.metacentric_height_m),
    deck_height_m: F64(particulars.deck_height_m),
    row_offset_m: F64(key.row_offset_m),
  }
}

// The roll is harmonic, so a stiffer vessel swings back harder.
fn swing_of(particulars: Particulars, metacentric_height_m: MetacentricHeight) -> F64 {
  claim 0.0 <= result <= 43.5

  angle = F64(particulars.roll_degrees).to_radians()
  radius_m = F64(particulars.roll_radius_m)
  angle * F64(gravity) * conversions.as_float(metacentric_height_m) / (radius_m * radius_m)
}

// Returns the force on one tonne that's `height_m` above the deck.
fn Roll.force_per_tonne(self, height_m: F64) -> Force {
  proved require 0.0 <= height_m <= 1_001.0
  claim 0.0 <= result.transverse <= 46_000.0 and 0.0 <= result.vertical <= 4_600.0

  lever = Force { transverse: @deck_height_m + height_m, vertical: @row_offset_m }
  @from_tilt + lever * @swing
}

fn force_from_tilt(degrees: RollAngle) -> Force {
  claim 0.0 <= result.transverse <= 10.0 and 0.0 <= result.vertical <= 10.0

  (sine, cosine) = sine_and_cosine(degrees)
  Force { transverse: sine, vertical: 1.0 - cosine } * F64(gravity)
}

fn sine_and_cosine(degrees: RollAngle) -> (F64, F64) {
  claim never panics
  claim terminates
  claim 0.0 <= result.0 <= 1.0 and 0.0 <= result.1 <= 1.0

  proof every_roll_has_a_bounded_tilt(degrees)
  angle = F64(degrees).to_radians()
  (angle.sin(), angle.cos())
}

spec fn has_bounded_tilt(degrees: RollAngle) -> Bool {
  roll = F64(degrees).to_radians()
  0.0 <= roll.sin() <= 1.0 and 0.0 <= roll.cos() <= 1.0
}

// A proof can follow std's sine and cosine only below 45°, so it works out that one angle instead.
proof fn every_roll_has_a_bounded_tilt(degrees: RollAngle) {
  claim has_bounded_tilt(degrees)

  if degrees == 45 {
    prove has_bounded_tilt(45)
  } else {
    prove 0.08 <= F64(degrees).to_radians() <= 0.78539
    prove has_bounded_tilt(degrees) by {
      unfold F64.sin
      unfold F64.cos
    }
  }
}

// Returns the forces at each tier, from the bottom up. The tiers are taken to be equally tall, with
// each one's weight at its centre.
pub fn tier_forces(key: CanonicalKey) -> List<TierForces> {
  claim never panics
  claim terminates
  claim result.size == key.tier_weights_t.size

  // The weight above a tier is that of the tiers from it up, to the whole newton below.
  claim every at, tier in result {
    0 <= newtons_in_hundredths(key.tier_weights_t[at..]) - tier.weight_above_kn.units * 100 < 100
  }

  roll = design_roll(key)
  weights = key.tier_weights_t
  tier_height_m = F64(key.stack_height_m) / F64(weights.size)
  prove 0.0 <= tier_height_m <= 1_000.1
  prove F64(weights.size) * tier_height_m <= 1_000.1
  var tiers = List<TierForces>()
  var from_above = Force { transverse: 0.0, vertical: 0.0 }
  var tipping_moment = 0.0  // about the bottom of the tier, in kN·m
  var mass: Tonnes = 0

  for at, weight in reverse weights {
    invariant tiers.size == weights.size - at
    invariant every i, tier in tiers {
      0 <= newtons_in_hundredths(weights[at + i..]) - tier.weight_above_kn.units * 100 < 100
    }

    // Each tier adds only so much, so no sum overflows, and every force fits in Kilonewtons.
    invariant mass == weights[at..].sum() and 0 <= mass.units <= (weights.size - at) * 1_000_000
    invariant from_above.transverse <= 5e9 and from_above.vertical <= 5e8 and tipping_moment <= 7e14
    invariant 0.0 <= from_above.transverse <= F64(weights.size - at) * 4.8e7
    invariant 0.0 <= from_above.vertical <= F64(weights.size - at) * 4.8e6
    invariant 0.0 <= tipping_moment <= F64(weights.size - at) * 6e12

    proof a_centre_is_within_the_stack(at, weights.size, tier_height_m)
    own = roll.force_per_tonne((F64(at) + 0.5) * tier_height_m) * F64(weight)
    prove 0.0 <= own.transverse <= 4.61e7 and 0.0 <= own.vertical <= 4.61e6

    // Half of a tier's own force goes straight into its floor, and doesn't rack it.
    shear = from_above.transverse + own.transverse / 2.0
    prove 0.0 <= shear <= 5.1e9
    prove 0.0 <= shear * tier_height_m <= 5.3e12
    proof a_tier_adds_only_so_much(
      weights.size - at - 1,
      from_above,
      own,
      tipping_moment,
      shear * tier_height_m,
    )
    tipping_moment += shear * tier_height_m
    from_above += own
    mass += weight

    tiers.insert(0, TierForces {
      racking_kn: conversions.to_nearest_newton(shear / 2.0),
      uplift_kn: conversions.to_nearest_newton(
        tipping_moment / (corner_spacing_m / 2.0) + from_above.vertical
      ),
      weight_above_kn: weight_of(mass),
    })
  }

  tiers
}

proof fn a_centre_is_within_the_stack(at: Int, count: Int, tier_height_m: F64) {
  require 0 <= at < count <= 100
  require 0.0 <= tier_height_m <= 1_000.1 and F64(count) * tier_height_m <= 1_000.1
  claim 0.0 <= (F64(at) + 0.5) * tier_height_m <= 1_001.0
}

// The bounds on the sums of `count` tiers still hold with one tier more.
proof fn a_tier_adds_only_so_much(
  count: Int,
  sum: Force,
  own: Force,
  moment: F64,
  own_moment: F64,
) {
  require 0 <= count < 100
  require 0.0 <= sum.transverse <= F64(count) * 4.8e7 and 0.0 <= own.transverse <= 4.61e7
  require 0.0 <= sum.vertical <= F64(count) * 4.8e6 and 0.0 <= own.vertical <= 4.61e6
  require 0.0 <= moment <= F64(count) * 6e12 and 0.0 <= own_moment <= 5.3e12
  claim 0.0 <= sum.transverse + own.transverse <= F64(count + 1) * 4.8e7
  claim 0.0 <= sum.vertical + own.vertical <= F64(count + 1) * 4.8e6
  claim 0.0 <= moment + own_moment <= F64(count + 1) * 6e12
}

// This rounds down, so a force in whole newtons exceeds the result only if it exceeds the exact
// weight, and always does then.
fn weight_of(mass: Tonnes) -> Kilonewtons { Kilonewtons.units(mass.units * gravity.units / 100) }

spec fn newtons_in_hundredths(weights: [Tonnes]) -> Int { weights.sum().units * 981 }

pub proof fn mirrored_rows_have_identical_forces(a: Key, b: Key) {
  require is_same_or_mirrored(a, b)

  claim tier_forces(a.canonical()) == tier_forces(b.canonical())
}
