// The forces on a stack at the end of the vessel's design roll. They're usually greatest there, but
// a low outer row on a very stiff vessel racks harder partway through, as README.md warns.
//
// The vessel rolls both ways, and the worse way for a stack is the one that raises its row. So only
// the row's distance from the centreline matters, and that's all that a canonical key has.
//
// The formula comes first: the roll, the force on one tier, and what the tiers add up to. Lines
// that begin with `claim`, `proved`, `invariant` or `proof` are for the prover, and never run. The
// bounds that they name are derived in forces_bounds.stet.
import ./conversions { as_float, to_nearest_newton }
import ./stack {
  CanonicalKey, Key, Kilonewtons, MetacentricHeight, Particulars, RollAngle, StackHeight, Tonnes,
  is_same_or_mirrored,
}

part forces_bounds

type Acceleration = Decimal(2)  // m/s²
const gravity: Acceleration = 9.81

const corner_spacing_m = 2.259  // across an ISO container's end

// What the roll adds to a load at rest, in kN. Down the sloping deck and up from it are positive.
data Force { transverse: F64, vertical: F64 }
Force is vector

// The end of the design roll, as one row feels it. It's the same for all of the row's tiers.
type Roll {
  from_tilt: Force,  // on one tonne
  swing: F64,        // in radians per second²
  deck_height_m: F64,
  row_offset_m: F64,
}
  claim @from_tilt.is_within(most_from_tilt) and 0.0 <= @swing <= most_swing
  claim 0.0 <= @deck_height_m <= most_deck_height_m and 0.0 <= @row_offset_m <= most_row_offset_m

fn design_roll(key: CanonicalKey) -> Roll {
  claim never panics
  claim terminates

  particulars = key.particulars_or_assumed()
  Roll {
    from_tilt: force_from_tilt(particulars.roll_degrees),
    swing: swing_of(particulars, key.metacentric_height_m),
    deck_height_m: F64(particulars.deck_height_m),
    row_offset_m: F64(key.row_offset_m),
  }
}

// On a sloping deck, some of a tonne's weight pulls it sideways, and less of it holds it down.
fn force_from_tilt(degrees: RollAngle) -> Force {
  claim result.is_within(most_from_tilt)

  (sine, cosine) = sine_and_cosine(degrees)
  Force { transverse: sine, vertical: 1.0 - cosine } * F64(gravity)
}

fn sine_and_cosine(degrees: RollAngle) -> (F64, F64) {
  claim never panics
  claim terminates
  claim 0.0 <= result.0 <= 1.0 and 0.0 <= result.1 <= 1.0

  proof every_roll_has_a_bounded_tilt(degrees)
  angle = F64(degrees).to_radians()
  (angle.sin(), angle.cos())
}

// The roll is harmonic, so a stiffer vessel swings back harder.
fn swing_of(particulars: Particulars, metacentric_height_m: MetacentricHeight) -> F64 {
  claim 0.0 <= result <= most_swing

  angle = F64(particulars.roll_degrees).to_radians()
  radius_m = F64(particulars.roll_radius_m)
  angle * F64(gravity) * as_float(metacentric_height_m) / (radius_m * radius_m)
}

// Returns the force on one tonne that's `height_m` above the deck.
fn Roll.force_per_tonne(self, height_m: F64) -> Force {
  proved require 0.0 <= height_m <= most_centre_height_m
  claim result.is_within(most_per_tonne)

  lever = Force { transverse: @deck_height_m + height_m, vertical: @row_offset_m }
  @from_tilt + lever * @swing
}

// The tiers are taken to be equally tall, with each one's weight at its centre. The bottom one
// is 0.
fn centre_height_m(tier: Int, tier_height_m: F64) -> F64 { (F64(tier) + 0.5) * tier_height_m }

// What the roll does to one tier, together with all that's above it.
data Load {
  force: Force = Force { transverse: 0.0, vertical: 0.0 },
  shear_kn: F64 = 0.0,        // across the top of the tier
  tipping_moment: F64 = 0.0,  // about the bottom of the tier, in kN·m
}

// Returns the load at the next tier down, where `own` is the force on that tier alone.
fn Load.with_tier_below(self, own: Force, tier_height_m: F64) -> Load {
  // Half of a tier's own force goes straight into its floor, and doesn't rack it.
  shear_kn = @force.transverse + own.transverse / 2.0
  Load { force: @force + own, shear_kn, tipping_moment: @tipping_moment + shear_kn * tier_height_m }
}

// The tier's two end frames share the shear.
fn Load.racking_kn(self) -> F64 { @shear_kn / 2.0 }

// The tier tips about the corners on its low side, and the roll also takes some of its weight off.
fn Load.uplift_kn(self) -> F64 { @tipping_moment / (corner_spacing_m / 2.0) + @force.vertical }

// This rounds down, so a force in whole newtons exceeds the result only if it exceeds the exact
// weight, and always does then.
fn weight_of(mass: Tonnes) -> Kilonewtons { Kilonewtons.units(mass.units * gravity.units / 100) }

pub data TierForces {
  racking_kn: Kilonewtons,  // across the top of each of the tier's two end frames
  uplift_kn: Kilonewtons,  // the upward force that would unseat the tier just as the roll does
  weight_above_kn: Kilonewtons,  // all that's above the tier's bottom corners, including itself
}

// Returns the forces at each tier, from the bottom up. It works them out from the top down.
pub fn tier_forces(key: CanonicalKey) -> List<TierForces> {
  claim never panics
  claim terminates
  claim result.size == key.tier_weights_t.size

  // The weight above a tier is that of the tiers from it up, to the whole newton below.
  claim every at, tier in result {
    0 <= newtons_in_hundredths(key.tier_weights_t[at..]) - tier.weight_above_kn.units * 100 < 100
  }

  roll = design_roll(key)
  weights = key.tier_weights_t
  tier_height_m = F64(key.stack_height_m) / F64(weights.size)
  proof the_tiers_make_up_the_stack(key.stack_height_m, weights.size)
  var tiers = List<TierForces>(), load = Load {}, mass: Tonnes = 0

  for at, weight in reverse weights {
    invariant tiers.size == weights.size - at and load.is_within_bounds_for(weights.size - at)
    invariant mass == weights[at..].sum()
      and 0 <= mass.units <= (weights.size - at) * most_kg_per_tier
    invariant every i, tier in tiers {
      0 <= newtons_in_hundredths(weights[at + i..]) - tier.weight_above_kn.units * 100 < 100
    }

    proof a_centre_is_within_the_stack(at, weights.size, tier_height_m)
    own = roll.force_per_tonne(centre_height_m(at, tier_height_m)) * F64(weight)
    proof a_tier_adds_only_so_much(load, weights.size - at - 1, own, tier_height_m)
    load = load.with_tier_below(own, tier_height_m)
    mass += weight

    tiers.insert(0, TierForces {
      racking_kn: to_nearest_newton(load.racking_kn()),
      uplift_kn: to_nearest_newton(load.uplift_kn()),
      weight_above_kn: weight_of(mass),
    })
  }

  tiers
}

spec fn newtons_in_hundredths(weights: [Tonnes]) -> Int { weights.sum().units * 981 }

pub proof fn mirrored_rows_have_identical_forces(a: Key, b: Key) {
  require is_same_or_mirrored(a, b)

  claim tier_forces(a.canonical()) == tier_forces(b.canonical())
}
