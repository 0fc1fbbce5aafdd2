import ./weights { Weight }

fn fit_of(a: Int, b: Int, c: Int) -> Fit {
  weights = [
    Weight { pillow: "a", parts: a },
    Weight { pillow: "b", parts: b },
    Weight { pillow: "c", parts: c },
  ]
  Fit { weights, visits: 1, visits_used: 1 }
}

fn visit_with(course: Swe?, readings: [(Text, Swe)]) -> Visit {
  Visit {
    date: time.Date { year: 2026, month: 2, day: 1 },
    course,
    readings: Map.of_pairs(readings),
  }
}

// Today a has all the weight, b has a good reading but no share, and c is as given.
fn tried(
  visit: Visit,
  fit_of_others: Fit?,
  c_today: readings.Reading? = none,
  step: Step = 0.01,
) -> Text {
  var today: Day = Map.of_pairs([("a", :good(1)), ("b", :good(2))])
  if c_today is some(reading) { today["c"] = reading }
  match try_visits([Winter { visits: [visit], fit_of_others }], today, ["a"], step)[0] {
    :checked(checked) => "{checked.found.swe}"
    :not_checked(skipped) => skipped.reason.text
  }
}

test "a past visit uses the pillows that are good today, even those with no share today" {
  visit = visit_with(1, [("a", 100), ("b", 200), ("c", 400)])
  expect tried(visit, fit_of(2500, 2500, 5000), :good(3)) == "275.00"
  expect tried(visit, fit_of(2500, 2500, 5000), each(none, :missing, :bad)) == "150.00"
}

test "a visit may lack a pillow that has no share today" {
  expect tried(visit_with(0, [("a", 100)]), fit_of(2500, 7500, 0)) == "100.00"
}

test "a past visit's estimate is rounded, but not past its own readings that were used" {
  visit = visit_with(1, [("a", 110), ("b", 190), ("c", 400)])
  expect tried(visit, fit_of(2500, 2500, 5000), step: 20) == "160.00"
  expect tried(visit, fit_of(2500, 2500, 5000), step: 100) == "190.00"
  expect tried(visit, fit_of(2500, 2500, 5000), :good(3), step: 100) == "300.00"
}

test "the first reason that applies is given" {
  expect tried(visit_with(none, []), none) == "no course reading"
  expect tried(visit_with(1, [("b", 1)]), none) == "lacks a pillow used today"
  expect tried(visit_with(1, [("a", 1), ("c", 1)]), each(none, fit_of(0, 5000, 5000)))
    == "no estimate from other winters"
}
