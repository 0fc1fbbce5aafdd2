// Rounds an estimate to the step that it's published in.
import ./estimate { Estimate, Share }
import ./readings { Hundredths, Swe }

pub type Step = Hundredths where it > 0, "has to be above zero"

// True if no multiple of the step is nearer to the amount, and no higher one is as near.
spec fn is_nearest_multiple(multiple: Int, amount: Int, step: Int) -> Bool {
  multiple % step == 0 and -step < 2 * (multiple - amount) <= step
}

pub spec fn is_between_readings(amount: Int, shares: [Share]) -> Bool {
  shares.any(share => share.reading.units <= amount)
    and shares.any(share => share.reading.units >= amount)
}

// Rounds to the nearest multiple of the step, and a half upward. An estimate has to stay between
// the readings that were used, so it stops at the lowest or the highest if it would pass that.
pub fn to_step(found: Estimate, step: Step) -> Estimate {
  proved require is_between_readings(found.swe.units, found.shares)

  claim never panics

  // It's the nearest multiple if that lies between the readings, and else the reading closest to
  // it.
  claim every nearest: Int {
    if is_nearest_multiple(nearest, found.swe.units, step.units) {
      if is_between_readings(nearest, found.shares) {
        result.swe.units == nearest
      } else {
        found.shares.any(share => share.reading == result.swe)
          and found.shares.all(
            share => (share.reading.units - nearest).abs() >= (result.swe.units - nearest).abs()
          )
      }
    }
  }

  // It still lies between the readings, it has moved by half a step at most, and nothing else has.
  claim is_between_readings(result.swe.units, found.shares)
  claim -step.units <= 2 * (result.swe.units - found.swe.units) <= step.units
  claim result.shares == found.shares

  // The step that's used without --round changes nothing.
  claim if step == 0.01 { result == found }

  used = found.shares.map(share => share.reading.units)
  lowest = used.min() else panic("an estimate has a share")
  highest = used.max() else panic("an estimate has a share")

  // The multiple can be more than an Int holds.
  multiple = (i128(found.swe.units) + step.units / 2) / step.units * step.units
  Estimate { ..found, swe: Swe.units(Int(multiple.clamp(lowest, highest))) }
}
