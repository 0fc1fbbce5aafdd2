// Sums up how far the checked visits' estimates were from the course's readings.
import ./check { Checked }

// Amounts are in hundredths, and the percentage is in hundredths of a percent.
pub data Accuracy {
  mean_error: i128,
  mean_miss: i128,
  miss_percent: i128?,
  nine_in_ten_within: Int,
  above_every_reading: Size,
  below_every_reading: Size,
}

spec fn error_of(visit: Checked) -> Int { visit.found.swe.units - visit.course.units }
spec fn miss_of(visit: Checked) -> Int { max(error_of(visit), -error_of(visit)) }

// True if `rounded` is the whole number nearest to the quotient, and the further from zero of two.
spec fn is_rounded(rounded: Int, total: Int, divisor: Int) -> Bool {
  excess = 2 * (rounded * divisor - total)
  if total >= 0 { -divisor < excess <= divisor } else { -divisor <= excess < divisor }
}

fn divide(total: i128, divisor: i128) -> i128 {
  require divisor >= 1
  claim is_rounded(result, total, divisor)

  total.div_round(divisor, :half_up) else panic("the divisor is positive")
}

// True if this is one of the misses, nine in ten of them don't exceed it, and no smaller one will
// do.
spec fn is_nine_in_ten_bound(bound: Int, visits: [Checked]) -> Bool {
  visits.any(visit => miss_of(visit) == bound)
    and 10 * visits.count(visit => miss_of(visit) <= bound) >= 9 * visits.size
    and 10 * visits.count(visit => miss_of(visit) < bound) < 9 * visits.size
}

fn nine_in_ten_within(visits: [Checked]) -> Int {
  require not visits.is_empty()
  claim is_nine_in_ten_bound(result, visits)

  misses = visits.map(visit => visit.error().abs())
  bound = misses.sorted()[(9 * misses.size).ceil_div(10) - 1]
  prove 10 * misses.count(miss => miss <= bound) >= 9 * misses.size
  prove 10 * misses.count(miss => miss < bound) < 9 * misses.size
  prove misses.count(miss => miss < bound) == visits.count(visit => miss_of(visit) < bound)
  bound
}

pub fn summarize(visits: [Checked]) -> Accuracy? {
  spec course_total = visits.sum(visit => visit.course.units)

  claim (result is none) == (visits.size == 0)
  claim if result is some(accuracy) {
    is_rounded(accuracy.mean_error, visits.sum(visit => error_of(visit)), visits.size)
      and is_rounded(accuracy.mean_miss, visits.sum(visit => miss_of(visit)), visits.size)
  }

  claim if result is some(accuracy) {
    match accuracy.miss_percent {
      none => course_total == 0
      some(percent) => course_total > 0
        and is_rounded(percent, 10_000 * visits.sum(visit => miss_of(visit)), course_total)
    }
  }

  claim if result is some(accuracy) { is_nine_in_ten_bound(accuracy.nine_in_ten_within, visits) }
  claim if result is some(accuracy) {
    accuracy.above_every_reading
        == visits.count(visit => not visit.found.shares.any(share => share.reading >= visit.course))
      and accuracy.below_every_reading
        == visits.count(visit => not visit.found.shares.any(share => share.reading <= visit.course))
  }

  if visits.is_empty() { return none }
  total_miss = total(visits.map(visit => visit.error().abs()))
  total_course = total(visits.map(visit => visit.course.units))
  prove total_miss == visits.sum(visit => miss_of(visit)) and total_course == course_total
  Accuracy {
    mean_error: divide(total(visits.map(visit => visit.error())), visits.size),
    mean_miss: divide(total_miss, visits.size),
    miss_percent: if total_course == 0 { none } else { divide(10_000 * total_miss, total_course) },
    nine_in_ten_within: nine_in_ten_within(visits),
    above_every_reading: visits.count(
      visit => visit.found.shares.all(share => visit.course > share.reading)
    ),
    below_every_reading: visits.count(
      visit => visit.found.shares.all(share => visit.course < share.reading)
    ),
  }
}

// Two readings can add up to more than an Int holds.
fn total(amounts: [Int]) -> i128 { amounts.sum(amount => i128(amount)) }
