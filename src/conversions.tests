import random

test "a force is rounded to the nearest newton, and a tie to the even one" {
  expect to_nearest_newton(0.0) == 0 and to_nearest_newton(150.00049) == 150
  expect to_nearest_newton(150.0005) == 150 and to_nearest_newton(150.00051) == 150.001
  expect to_nearest_newton(150.0015) == 150.002
  expect to_nearest_newton(1_099_332_749_159.3725) == 1_099_332_749_159.372  // prints as .3726
}

// No query has a force of 2 × 10^12 kN.
type AnyNewtons = Int where 1 <= it < 2_000_000_000_000_000

test "a force of any size is rounded to the nearest newton, and a tie to the even one" (
  newtons: AnyNewtons,
) {
  tie = (F64(newtons) + 0.5) / 1_000.0
  expect to_nearest_newton(F64(newtons) / 1_000.0).units == newtons
  expect to_nearest_newton(F64.from_bits(tie.bits() - 1)).units == newtons
  expect to_nearest_newton(tie).units == newtons + newtons % 2
  expect to_nearest_newton(F64.from_bits(tie.bits() + 1)).units == newtons + 1
}

// std rounds the digits that a float prints as. From 2^39 kN, floats are over a tenth of a newton
// apart, so a tie may not print as one, and std can't be the judge.
type Newtons = Int where 1 <= it < 549_755_813_888_000

fn rounds_as_std_does(kilonewtons: F64) -> Bool {
  to_nearest_newton(kilonewtons) == Kilonewtons.from_float(kilonewtons, :half_even)
}

test "a force is rounded as std rounds it, on and beside a whole or half newton" (
  newtons: Newtons,
) {
  for force in [F64(newtons) / 1_000.0, (F64(newtons) + 0.5) / 1_000.0] {
    for bits in force.bits() - 2..=force.bits() + 2 {
      expect rounds_as_std_does(F64.from_bits(bits))
    }
  }
}

test "a metacentric height has the float that std gives it" (height: MetacentricHeight, seed: u32) {
  expect as_float(height) == F64(height)

  // Generated heights tend to be round, so these have any digits, and every size.
  var rng = random.new(seed)
  for shift in 0..62 {
    drawn = MetacentricHeight.units(rng.between(1, 9_000_000_000_000_000_000 >> shift))
    expect as_float(drawn) == F64(drawn)
  }
}

test "a metacentric height has std's float at each end, and where the method changes" {
  first = each(1, (1 << 53) - 1_000, 9_000_000_000_000_000_000 - 2_000)
  for units in first..=first + 2_000 {
    height = MetacentricHeight.units(units)
    expect as_float(height) == F64(height)
  }
}
