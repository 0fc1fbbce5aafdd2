// The weights that say how much each pillow counts.

// Weights and shares are in parts per ten thousand.
pub const whole = 10_000

// A pillow is set aside, and isn't fitted, if it would leave too few visits to fit on. It's
// excluded if the user asked for that.
pub data Weight { pillow: Text, parts: Int, is_set_aside: Bool = false, is_excluded: Bool = false }

pub fn are_valid(weights: [Weight]) -> Bool {
  claim never panics
  claim result
    == (weights.all(weight => weight.parts >= 0)
      and weights.sum(weight => weight.parts) == 10_000
      and weights.all(weight => not weight.is_set_aside or weight.parts == 0)
      and weights.all(weight => not weight.is_excluded or weight.parts == 0)
      and weights.all(weight => weight.pillow != "")
      and weights.all_distinct(weight => weight.pillow))

  weights.all(weight => 0 <= weight.parts <= whole)
    and weights.sum(weight => weight.parts) == whole
    and not weights.any(weight => (weight.is_set_aside or weight.is_excluded) and weight.parts > 0)
    and have_own_names(weights)
}

fn have_own_names(weights: [Weight]) -> Bool {
  for at, weight in weights {
    invariant weights[..at].all(done => done.pillow != "")
    invariant weights[..at].all_distinct(done => done.pillow)

    if weight.pillow.is_empty() { return false }
    if weights[..at].any(earlier => earlier.pillow == weight.pillow) { return false }
  }

  true
}
