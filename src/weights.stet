// The weights that say how much each pillow counts.

// Weights and shares are in parts per ten thousand.
pub const whole = 10_000

pub data Weight { pillow: Text, parts: Int }

pub fn are_valid(weights: [Weight]) -> Bool {
  claim result
    == (weights.all(weight => weight.parts >= 0) and weights.sum(weight => weight.parts) == 10_000)

  weights.all(weight => 0 <= weight.parts <= whole) and weights.sum(weight => weight.parts) == whole
}
