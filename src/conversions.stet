// Converts between the exact decimals that planners see, and the floats that forces are worked in.
import ./stack { Kilonewtons, MetacentricHeight }

// Returns the nearest float, as `F64(height)` does. A proof can't find the range of that for a
// number with this many digits.
pub fn as_float(height: MetacentricHeight) -> F64 {
  claim never panics
  claim 0.0 <= result <= 90.001

  // Both sides of this division are exact, so it only rounds once.
  if height.units <= 1 << 53 { return F64(height.units) / 1e17 }

  // 10^17 is 5^17 times 2^17. This divides by the first to more bits than the result has, and puts
  // an odd bit after them for the remainder, so that only the sum rounds.
  fives = 762_939_453_125
  fraction = Int((i128(height.units % fives) << 51) / fives) * 2 + 1
  (F64(height.units / fives) + F64(fraction) / F64(1 << 52)) / F64(1 << 17)
}

// A tie goes to the even newton. `Kilonewtons.from_float` does the same below 2^39 kN, but a proof
// can't see that it gives a result.
pub fn to_nearest_newton(kilonewtons: F64) -> Kilonewtons {
  proved require 0.0 <= kilonewtons <= 1e15
  claim never panics
  claim result >= 0

  below = (kilonewtons * 1_000.0).to_int() else panic("a query's ranges keep forces small")
  halfway = (F64(below) + 0.5) / 1_000.0
  rounds_up = kilonewtons > halfway or (kilonewtons == halfway and below % 2 == 1)
  Kilonewtons.units(if rounds_up { below + 1 } else { below })
}
