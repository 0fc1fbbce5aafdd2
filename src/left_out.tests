test "each pillow that's left out has its reason" {
  weights = [
    Weight { pillow: "absent", parts: 1000 },
    Weight { pillow: "blank", parts: 2000 },
    Weight { pillow: "flagged", parts: 3000 },
    Weight { pillow: "used", parts: 4000 },
    Weight { pillow: "weightless", parts: 0 },
    Weight { pillow: "young", parts: 0, is_set_aside: true },
  ]

  day: Day = Map.of_pairs([
    ("new", :good(1)),
    ("blank", :missing),
    ("flagged", :bad),
    ("used", :good(1)),
    ("weightless", :good(1)),
    ("young", :good(1)),
  ])

  expect list(weights, day) == [
    LeftOut { pillow: "absent", reason: :missing },
    LeftOut { pillow: "blank", reason: :missing },
    LeftOut { pillow: "flagged", reason: :bad },
    LeftOut { pillow: "weightless", reason: :no_weight },
    LeftOut { pillow: "young", reason: :set_aside },
    LeftOut { pillow: "new", reason: :not_in_archive },
  ]
}

test "an excluded pillow is listed as that, whatever its reading" (reading: readings.Reading?) {
  weights = [
    Weight { pillow: "a", parts: 0, is_excluded: true },
    Weight { pillow: "b", parts: 10_000 },
  ]
  var day: Day = Map.of_pairs([("b", :good(1))])
  if reading is some(given) { day["a"] = given }
  expect list(weights, day) == [LeftOut { pillow: "a", reason: :excluded }]
}

test "every pillow either has a share or is left out" (
  a: readings.Reading?,
  b: readings.Reading?,
  c: readings.Reading?,
) {
  parts = each(0, 1, 10_000)
  weights = [Weight { pillow: "a", parts }, Weight { pillow: "b", parts: 10_000 - parts }]
  var day: Day = Map()
  if a is some(reading) { day["a"] = reading }
  if b is some(reading) { day["b"] = reading }
  if c is some(reading) { day["c"] = reading }

  var named = list(weights, day).map(entry => entry.pillow)
  if estimate(weights, day) is some(found) {
    for share in found.shares { named.push(share.pillow) }
  }

  expect named.sorted().join(" ") == if c is none { "a b" } else { "a b c" }
}
