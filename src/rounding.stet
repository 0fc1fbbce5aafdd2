// Rounds an estimate to the step that it's published in.
import ./estimate { Estimate }
import ./readings { Hundredths, Swe }

pub type Step = Hundredths where it > 0, "has to be above zero"

// Rounds to the nearest multiple of the step, and a half upward. An estimate has to stay between
// the readings that were used, so it stops at the lowest or the highest if it would pass that.
pub fn to_step(found: Estimate, step: Step) -> Estimate {
  used = found.shares.map(share => share.reading.units)
  lowest = used.min() else panic("an estimate has a share")
  highest = used.max() else panic("an estimate has a share")

  // The multiple can be more than an Int holds.
  multiple = (i128(found.swe.units) + step.units / 2) / step.units * step.units
  Estimate { ..found, swe: Swe.units(Int(multiple.clamp(lowest, highest))) }
}
