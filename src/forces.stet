// The forces on a stack at the end of the vessel's design roll, where they're greatest.
//
// The vessel rolls both ways, and the worse way for a stack is the one that raises its row. So only
// the row's distance from the centreline matters, and that's all that a key has.
import ./stack { Key, Query, Tonnes, is_same_or_mirrored }

type Acceleration = Decimal(2)  // m/s²
const gravity: Acceleration = 9.81

// A query doesn't describe the vessel, so these are assumed (NOTES.md).
const roll_degrees = 22.0
const roll_radius_m = 15.6  // the radius of gyration, which is 0.39 of a 40 m beam
const deck_above_roll_axis_m = 12.0

const corner_spacing_m = 2.259  // across an ISO container's end

pub type Kilonewtons = Decimal(3)

pub data TierForces {
  racking_kn: Kilonewtons,  // across the top of each of the tier's two end frames
  uplift_kn: Kilonewtons,  // the upward force that would unseat the tier just as the roll does
  weight_above_kn: Kilonewtons,  // all that's above the tier's bottom corners, including itself
}

// What the roll adds to a load at rest, in kN. Down the sloping deck and up from it are positive.
data Force { transverse: F64, vertical: F64 }
Force is vector

// Returns the force on one tonne that's `height_m` above the deck in the key's row.
fn force_per_tonne(key: Key, height_m: F64) -> Force {
  g = F64(gravity)
  roll = roll_degrees.to_radians()
  from_tilt = Force { transverse: roll.sin(), vertical: 1.0 - roll.cos() } * g

  // The roll is harmonic, so a stiffer vessel swings back harder. This is in radians per second².
  swing = roll * g * F64(key.metacentric_height_m) / (roll_radius_m * roll_radius_m)
  lever = Force { transverse: deck_above_roll_axis_m + height_m, vertical: F64(key.row_offset_m) }
  from_tilt + lever * swing
}

// Returns the forces at each tier, from the bottom up. The tiers are taken to be equally tall, with
// each one's weight at its centre.
pub fn tier_forces(key: Key) -> List<TierForces> {
  claim result.size == key.tier_weights_t.size

  // The weight above a tier is that of the tiers from it up, to the whole newton below.
  claim every at, tier in result {
    0 <= newtons_in_hundredths(key.tier_weights_t[at..]) - tier.weight_above_kn.units * 100 < 100
  }

  weights = key.tier_weights_t
  tier_height_m = F64(key.stack_height_m) / F64(weights.size)
  var tiers = List<TierForces>()
  var from_above = Force { transverse: 0.0, vertical: 0.0 }
  var tipping_moment = 0.0  // about the bottom of the tier, in kN·m

  for at, weight in reverse weights {
    own = force_per_tonne(key, (F64(at) + 0.5) * tier_height_m) * F64(weight)

    // Half of a tier's own force goes straight into its floor, and doesn't rack it.
    shear = from_above.transverse + own.transverse / 2.0
    tipping_moment += shear * tier_height_m
    from_above += own

    tiers.insert(0, TierForces {
      racking_kn: to_nearest_newton(shear / 2.0),
      uplift_kn: to_nearest_newton(tipping_moment / (corner_spacing_m / 2.0) + from_above.vertical),
      weight_above_kn: weight_of(weights[at..].sum()),
    })
  }

  tiers
}

// This rounds down, so a force in whole newtons exceeds the result only if it exceeds the exact
// weight, and always does then.
fn weight_of(mass: Tonnes) -> Kilonewtons { Kilonewtons.units(mass.units * gravity.units / 100) }

fn to_nearest_newton(kilonewtons: F64) -> Kilonewtons {
  Kilonewtons.from_float(kilonewtons, :half_even) else panic("a query's ranges keep forces small")
}

spec fn newtons_in_hundredths(weights: [Tonnes]) -> Int { weights.sum().units * 981 }

pub proof fn mirrored_rows_have_identical_forces(a: Query, b: Query) {
  require is_same_or_mirrored(a, b)

  claim tier_forces(a.canonical()) == tier_forces(b.canonical())
}
