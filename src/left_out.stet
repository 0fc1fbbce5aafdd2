// Says which pillows have no share in an estimate, and why.
import ./readings { Day }
import ./weights { Weight }

pub table Reason | text: Str {
  missing        | "missing"
  bad            | "flagged bad"
  no_weight      | "its fitted weight is zero"
  not_in_archive | "not in the archive"
}

pub data LeftOut { pillow: Text, reason: Reason }

fn reason_for(weight: Weight, day: Day) -> Reason? {
  match day.get(weight.pillow) {
    none | some(:missing) => :missing
    some(:bad) => :bad
    some(:good(_)) => if weight.parts > 0 { none } else { :no_weight }
  }
}

// Lists the archive's pillows first, and then those that only the day has.
pub fn list(weights: [Weight], day: Day) -> List<LeftOut> {
  var left_out = List<LeftOut>()
  for weight in weights {
    if reason_for(weight, day) is some(reason) {
      left_out.push(LeftOut { pillow: weight.pillow, reason })
    }
  }

  for pillow, _ in day {
    if not weights.any(weight => weight.pillow == pillow) {
      left_out.push(LeftOut { pillow, reason: :not_in_archive })
    }
  }

  left_out
}
