import time
import ./estimate { Estimate, Share }
import ./readings { Swe }

// The amounts are in hundredths.
fn visit_with(course: Int, estimated: Int, used: [Int] = [0]) -> Checked {
  shares = used.map(units => Share { pillow: "a", reading: Swe.units(units), weight: 1, parts: 1 })
  Checked {
    date: time.Date { year: 2026, month: 2, day: 1 },
    course: Swe.units(course),
    found: Estimate { swe: Swe.units(estimated), shares },
  }
}

fn summarized(visits: [Checked]) -> Accuracy { summarize(visits) else panic("there are visits") }

expect summarize([]) is none

test "a half is rounded away from zero" {
  high = summarized([visit_with(10_000, 10_001), visit_with(10_000, 10_000)])
  expect high.mean_error == 1 and high.mean_miss == 1 and high.miss_percent == 1
  expect summarized([visit_with(1, 0), visit_with(1, 1)]).mean_error == -1
  expect summarized([visit_with(1, 0), visit_with(1, 1), visit_with(1, 1)]).mean_error == 0
}

test "there's no percentage of a course that had no snow" {
  expect summarized([visit_with(0, 500)]).miss_percent is none
}

test "one miss in ten may exceed the bound, and no more" {
  (count, bound) = each((1, 1), (9, 9), (10, 9), (11, 10), (19, 18), (20, 18))
  visits = List.filled_by(count, at => visit_with(count - at, 0))
  expect summarized(visits).nine_in_ten_within == bound
}

test "a course that equals a reading is neither above nor below them all" {
  accuracy = summarized([0, 1, 2, 3, 4, 5].map(course => visit_with(course, 2, [3, 1])))
  expect accuracy.above_every_reading == 2 and accuracy.below_every_reading == 1
}

test "the largest readings don't overflow" {
  most = Int.max_value()
  high = summarized([visit_with(1, most), visit_with(0, most), visit_with(0, most)])
  expect high.mean_error == most and high.miss_percent == 10_000 * (3 * i128(most) - 1)
  low = summarized([visit_with(most, 0), visit_with(most, 0)])
  expect low.mean_error == -most and low.mean_miss == most and low.miss_percent == 10_000
}
