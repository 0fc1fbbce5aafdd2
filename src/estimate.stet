// Applies the fitted weights to a day's readings.
import decimal
import ./readings { Day, Swe }
import ./weights { Weight, are_valid, whole }

// A pillow that counts toward the estimate. `parts` is its fitted weight plus what it took over
// from the pillows that were left out.
pub data Share { pillow: Text, reading: Swe, weight: Int, parts: Int }

pub data Estimate { swe: Swe, shares: List<Share> }

spec fn is_in_proportion(parts: Int, weight: Int, total_weight: Int) -> Bool {
  (parts - 1) * total_weight < weight * 10_000 < (parts + 1) * total_weight
}

spec fn weighted_total(shares: [Share]) -> Int {
  shares.sum(share => share.reading.units * share.parts)
}

fn is_usable(weight: Weight, day: Day) -> Bool {
  weight.parts > 0 and day.get(weight.pillow) is some(:good(_))
}

fn shares_of(weights: [Weight], day: Day) -> List<Share>? {
  usable = weights.filter(weight => is_usable(weight, day))
  parts = try decimal.split_by_weights(whole, usable.map(weight => weight.parts))
  var shares = List<Share>()
  for at, weight in usable {
    some(:good(reading)) = day.get(weight.pillow) else panic("a usable pillow has a good reading")
    shares.push(Share { pillow: weight.pillow, reading, weight: weight.parts, parts: parts[at] })
  }

  shares
}

// Rounds to the nearest hundredth, and a half upward.
fn weighted_mean(shares: [Share]) -> Swe {
  proved require shares.all(share => share.parts >= 0) and shares.sum(share => share.parts) == whole
  claim never panics
  claim -5000 < result.units * 10_000 - weighted_total(shares) <= 5000

  var total: i128 = 0
  for at, share in shares {
    invariant 0 <= total <= Int.max_value() * shares[..at].sum(done => done.parts)

    total += i128(share.reading.units) * share.parts
  }

  Swe.units(Int((total + whole / 2) / whole))
}

// Returns none if no pillow that has weight has a good reading.
pub fn estimate(weights: [Weight], day: Day) -> Estimate? {
  proved require are_valid(weights)

  spec counted =
    weights.filter(weight => weight.parts > 0 and day.get(weight.pillow) is some(:good(_)))

  claim never panics

  // There's an estimate just when some pillow that has weight has a good reading.
  claim (result is not none) == (counted.size > 0)

  // Those pillows have the shares, each with its own reading, and no other pillow has one.
  claim if result is some(found) {
    found.shares.size == counted.size and every at, share in found.shares {
      share.pillow == counted[at].pillow
        and share.weight == counted[at].parts
        and day.get(share.pillow) is some(:good(reading))
        and share.reading == reading
    }
  }

  // The shares add up to 10,000, and each is less than one part from its exact proportion.
  claim if result is some(found) { found.shares.sum(share => share.parts) == 10_000 }
  claim if result is some(found) {
    every share in found.shares {
      is_in_proportion(share.parts, share.weight, counted.sum(weight => weight.parts))
    }
  }

  // No pillow loses weight because another was left out.
  claim if result is some(found) {
    every share in found.shares { share.parts >= share.weight }
  }

  // The estimate is the mean of the readings, weighted by the shares, to the nearest hundredth.
  claim if result is some(found) {
    -5000 < found.swe.units * 10_000 - weighted_total(found.shares) <= 5000
  }

  // It lies between the lowest and the highest reading that was used.
  claim if result is some(found) {
    found.shares.any(share => share.reading <= found.swe)
      and found.shares.any(share => share.reading >= found.swe)
  }

  // The weights that count are part of the whole, so passing on the rest can only add to each.
  prove counted.sum(weight => weight.parts) <= 10_000

  shares = try shares_of(weights, day)
  swe = weighted_mean(shares)
  proof one_sided_total(shares, swe.units)
  Estimate { swe, shares }
}

// If all the readings are on one side of a level, so is their weighted mean, by a whole hundredth.
proof fn one_sided_total(shares: [Share], level: Int) {
  require every share in shares { share.parts >= 0 }

  claim if shares.all(share => share.reading.units > level) {
    weighted_total(shares) >= (level + 1) * shares.sum(share => share.parts)
  }

  claim if shares.all(share => share.reading.units < level) {
    weighted_total(shares) <= (level - 1) * shares.sum(share => share.parts)
  }
}
