// Says which pillows have no share in an estimate, and why.
import ./estimate { estimate }
import ./readings { Day }
import ./weights { Weight, are_valid }

pub table Reason | text: Str {
  excluded       | "excluded"
  missing        | "missing"
  bad            | "flagged bad"
  set_aside      | "too few visits to fit"
  no_weight      | "its fitted weight is zero"
  not_in_archive | "not in the archive"
}

pub data LeftOut { pillow: Text, reason: Reason }

spec fn is_true(entry: LeftOut, weights: [Weight], day: Day) -> Bool {
  reading = day.get(entry.pillow)
  is_in_archive = weights.any(weight => weight.pillow == entry.pillow)
  match entry.reason {
    :excluded => weights.any(weight => weight.pillow == entry.pillow and weight.is_excluded)
    :missing => is_in_archive and reading is none | some(:missing)
    :bad => is_in_archive and reading is some(:bad)
    :set_aside => reading is some(:good(_))
      and weights.any(weight => weight.pillow == entry.pillow and weight.is_set_aside)
    :no_weight => reading is some(:good(_))
      and weights.any(
        weight => weight.pillow == entry.pillow and weight.parts == 0 and not weight.is_set_aside
      )
    :not_in_archive => not is_in_archive and reading is not none
  }
}

fn reason_for(weight: Weight, day: Day) -> Reason? {
  if weight.is_excluded { return :excluded }
  match day.get(weight.pillow) {
    none | some(:missing) => :missing
    some(:bad) => :bad
    some(:good(_)) if weight.is_set_aside => :set_aside
    some(:good(_)) => if weight.parts > 0 { none } else { :no_weight }
  }
}

// Lists the archive's pillows first, and then those that only the day has.
pub fn list(weights: [Weight], day: Day) -> List<LeftOut> {
  proved require are_valid(weights)

  // A pillow of the archive is listed if it's missing or bad, or has no weight.
  claim every weight in weights {
    if weight.parts == 0 or day.get(weight.pillow) is not some(:good(_)) {
      result.any(entry => entry.pillow == weight.pillow)
    }
  }

  // One that's excluded is listed as that, whatever its reading.
  claim every weight in weights {
    if weight.is_excluded {
      result.any(entry => entry.pillow == weight.pillow and entry.reason is :excluded)
    }
  }

  // One that only the day has is listed too.
  claim every pillow, _ in day {
    weights.any(weight => weight.pillow == pillow) or result.any(entry => entry.pillow == pillow)
  }

  // Each is listed once, with a reason that's true.
  claim result.all_distinct(entry => entry.pillow)
  claim every entry in result { is_true(entry, weights, day) }

  var left_out = List<LeftOut>()
  for at, weight in weights {
    invariant left_out.all(entry => weights[..at].any(done => done.pillow == entry.pillow))

    if reason_for(weight, day) is some(reason) {
      left_out.push(LeftOut { pillow: weight.pillow, reason })
    }
  }

  for pillow, _ in day {
    invariant every entry in left_out {
      weights.any(weight => weight.pillow == entry.pillow) or not _rest.has(entry.pillow)
    }

    if not weights.any(weight => weight.pillow == pillow) {
      left_out.push(LeftOut { pillow, reason: :not_in_archive })
    }
  }

  left_out
}

// A pillow that the weights or the day name has exactly one row in the two tables together, and no
// other name has a row.
pub proof fn each_pillow_is_in_one_table(weights: [Weight], day: Day, pillow: Text) {
  require are_valid(weights)

  spec shares = if estimate(weights, day) is some(found) { found.shares } else { [] }
  spec entries = list(weights, day)
  spec is_named = day.has(pillow) or weights.any(weight => weight.pillow == pillow)

  claim shares.count(share => share.pillow == pillow)
      + entries.count(entry => entry.pillow == pillow)
    == Int(is_named)

  counted_once(shares, share => share.pillow, pillow)
  counted_once(entries, entry => entry.pillow, pillow)
  prove shares.all_distinct(share => share.pillow)
  spec has_share = shares.any(share => share.pillow == pillow)
  prove has_share == weights.any(
    weight => weight.pillow == pillow and weight.parts > 0 and day.get(pillow) is some(:good(_))
  )
}

proof fn counted_once<T: Exact>(rows: [T], name_of: fn(T) -> [u8], name: [u8]) {
  claim if rows.all_distinct(name_of) {
    rows.count(row => name_of(row) == name) == Int(rows.any(row => name_of(row) == name))
  }

  if rows.size > 0 { counted_once(rows[..rows.size - 1], name_of, name) }
}
