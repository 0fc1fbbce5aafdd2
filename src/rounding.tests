import ./estimate { Share }

fn rounded(swe: Swe, step: Step, used: [Swe] = [1000, 0]) -> Swe {
  shares = used.map(reading => Share { pillow: "a", reading, weight: 1, parts: 1 })
  to_step(Estimate { swe, shares }, step).swe
}

test "an estimate goes to the nearest multiple" {
  expect rounded(219.34, 1) == 219 and rounded(219.34, 0.5) == 219.5 and rounded(219.34, 5) == 220
  expect rounded(219.34, 0.01) == 219.34 and rounded(219.34, 500) == 0
}

test "exactly halfway goes up" {
  expect rounded(212.5, 5) == 215 and rounded(212.49, 5) == 210
  expect rounded(0.01, 0.02) == 0.02
}

test "a step of an odd number of hundredths has no halfway" {
  expect rounded(1.12, 0.25) == 1 and rounded(1.13, 0.25) == 1.25
}

test "rounding stops at the lowest or the highest reading that was used" {
  expect rounded(11.3, 1, [11.4, 11.2]) == 11.2
  expect rounded(11.7, 1, [11.6, 11.8, 11.7]) == 11.8
  expect rounded(11.3, 1, [11.2, 14.3]) == 11.2
  expect rounded(11.3, 1, [11, 11.4]) == 11
  expect rounded(200.5, each(1, 5, 1000), [200.5]) == 200.5
}

test "the largest readings and steps don't overflow" {
  most = Int.max_value()
  used = [Swe.units(0), Swe.units(most)]
  expect rounded(Swe.units(most - 1), 0.1, used).units == most
  expect rounded(Swe.units(most / 2), Step.units(most), used) == 0
  expect rounded(Swe.units(most / 2 + 1), Step.units(most), used).units == most
}
