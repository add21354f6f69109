// Proves that no force is too large to be rounded to the newton. None of these bounds is physics,
// and none changes a result. Each comes from the ranges in stack.stet, by way of those above it,
// and is rounded up to leave room for the floats' own error. If you widen a range, work down the
// list.
part of forces

const most_deck_height_m = 50.001
const most_row_offset_m = 100.001
const most_stack_height_m = 1_000.1
const most_centre_height_m = 1_001.0
const most_kg_per_tier = 1_000_000

// Gravity is 9.81, and a sine or a cosine is at most 1.
const most_from_tilt = Force { transverse: 10.0, vertical: 10.0 }

// 45° is 0.7854 radians, and 0.7854 × 9.81 × a GM of 90 ÷ a roll radius of 4² is 43.34.
const most_swing = 43.5

// 10 + 43.5 × (50 + 1,001) is 45,729, and 10 + 43.5 × 100 is 4,360.
const most_per_tonne = Force { transverse: 46_000.0, vertical: 4_600.0 }

// A tier is at most 1,000 t.
const most_on_a_tier = Force { transverse: 4.61e7, vertical: 4.61e6 }

// The same, with room for the rounding each time that it's added to a sum.
const most_force_per_tier = Force { transverse: 4.8e7, vertical: 4.8e6 }

// 100 such tiers come to 4.8e9 across the deck, and 4.8e8 up from it.
const most_shear_kn = 5.1e9
const most_vertical_kn = 5e8

// That shear, over a tier that's 1,000 m tall, is 5.1e12. The second has room for the sum's
// rounding.
const most_moment_on_a_tier = 5.3e12
const most_moment_per_tier = 6e12

// 100 such tiers come to 6e14.
const most_moment = 7e14

// That moment, over half of the 2.259 m between corners, is an uplift of 6.2e14. This bound is also
// the most that `to_nearest_newton` takes.
const most_reported_kn = 1e15

spec fn Force.is_within(self, most: Force) -> Bool {
  0.0 <= @transverse <= most.transverse and 0.0 <= @vertical <= most.vertical
}

spec fn Load.is_within_bounds_for(self, tier_count: Int) -> Bool {
  0.0 <= @force.transverse <= F64(tier_count) * most_force_per_tier.transverse
    and 0.0 <= @force.vertical <= F64(tier_count) * most_force_per_tier.vertical
    and 0.0 <= @tipping_moment <= F64(tier_count) * most_moment_per_tier
}

proof fn the_tiers_make_up_the_stack(height_m: StackHeight, count: Int) {
  require 1 <= count <= 100
  claim 0.0 <= F64(height_m) / F64(count) <= most_stack_height_m
  claim F64(count) * (F64(height_m) / F64(count)) <= most_stack_height_m
}

proof fn a_centre_is_within_the_stack(at: Int, count: Int, tier_height_m: F64) {
  require 0 <= at < count <= 100
  require 0.0 <= tier_height_m <= most_stack_height_m
  require F64(count) * tier_height_m <= most_stack_height_m
  claim 0.0 <= centre_height_m(at, tier_height_m) <= most_centre_height_m
}

// The bounds on the load of `count` tiers still hold with one tier more, and its forces can be
// rounded.
proof fn a_tier_adds_only_so_much(above: Load, count: Int, own: Force, tier_height_m: F64) {
  require 0 <= count < 100 and above.is_within_bounds_for(count)
  require own.is_within(most_on_a_tier) and 0.0 <= tier_height_m <= most_stack_height_m

  spec load = above.with_tier_below(own, tier_height_m)
  claim load.is_within_bounds_for(count + 1)
  claim 0.0 <= load.racking_kn() <= most_reported_kn and 0.0 <= load.uplift_kn() <= most_reported_kn

  prove 0.0 <= load.shear_kn <= most_shear_kn
  prove 0.0 <= load.shear_kn * tier_height_m <= most_moment_on_a_tier
  the_sums_stay_in_bounds(above, count, own, load.shear_kn * tier_height_m)
  prove load.force.vertical <= most_vertical_kn and load.tipping_moment <= most_moment
}

proof fn the_sums_stay_in_bounds(above: Load, count: Int, own: Force, own_moment: F64) {
  require 0 <= count < 100 and above.is_within_bounds_for(count)
  require own.is_within(most_on_a_tier) and 0.0 <= own_moment <= most_moment_on_a_tier
  claim Load {
    force: above.force + own,
    tipping_moment: above.tipping_moment + own_moment,
  }.is_within_bounds_for(count + 1)
}

spec fn has_bounded_tilt(degrees: RollAngle) -> Bool {
  roll = F64(degrees).to_radians()
  0.0 <= roll.sin() <= 1.0 and 0.0 <= roll.cos() <= 1.0
}

// A proof can follow std's sine and cosine only below 45°, so it works out that one angle instead.
proof fn every_roll_has_a_bounded_tilt(degrees: RollAngle) {
  claim has_bounded_tilt(degrees)

  if degrees == 45 {
    prove has_bounded_tilt(45)
  } else {
    prove 0.08 <= F64(degrees).to_radians() <= 0.78539
    prove has_bounded_tilt(degrees) by {
      unfold F64.sin
      unfold F64.cos
    }
  }
}
