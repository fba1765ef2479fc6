// Weights and shares are exact numbers, so that a limit that's met exactly counts as met.

// In grams or in ounces, whichever the whole sheet uses.
pub type Weight = Decimal(6)

pub const all_cans = 1_000_000_000
pub const one_percent = all_cans / 100

// A share of the cans, in parts per billion.
pub type Share = Int where 0 <= it <= all_cans

// Rounds up, so that rounding never hides a can that breaks a limit.
pub fn share_of(fraction: F64) -> Share {
  (fraction * F64(all_cans)).ceil().to_int_clamped(0, all_cans)
}

// Rounds up to a millionth. Otherwise thirds that add up to exactly the label would fall short.
pub fn average(weights: [Weight]) -> Weight {
  require not weights.is_empty()

  spec total = weights.sum(weight => weight.units)
  claim (result.units - 1) * weights.size < total <= result.units * weights.size

  Weight.units(weights.sum(weight => weight.units).ceil_div(weights.size))
}

expect share_of(0.25) == 25 * one_percent
expect share_of(1e-30) == 1
expect average([1.0, 1.0, 2.0]) == 1.333334
