// These tests call the real Python module, in its sandbox.

test "the weights are fitted on the visits that have every kept pillow" {
  expect fit(grants.readable("testdata/gaps"), []) == Fit {
    weights: [
      Weight { pillow: "a", parts: 7000 },
      Weight { pillow: "b", parts: 3000 },
      Weight { pillow: "dead", parts: 0, is_set_aside: true },
    ],
    visits: 5,
    visits_used: 2,
  }
}

test "an archive with nothing to fit on is refused" {
  expect fit(grants.readable("testdata/no_pairs"), []) fails BadArchive {
    message: "no .csv file has a visit with good readings of the course and a pillow",
  }
}

test "of two pillows that never report together, one is fitted" {
  expect fit(grants.readable("testdata/no_overlap"), []) == Fit {
    weights: [
      Weight { pillow: "a", parts: 10_000 },
      Weight { pillow: "b", parts: 0, is_set_aside: true },
    ],
    visits: 2,
    visits_used: 1,
  }
}

test "a damaged archive is refused, with the file and the line" {
  expect fit(grants.readable("testdata/damaged"), []) fails BadArchive {
    message: "visits.csv: line 2: a must be a number from 0 up with at most two decimals, bad or blank",
  }
}

// A fake isn't allowed to break the guarded claim, so test/faulty_module_test.py tries that.
test "a malformed answer gives no weights" {
  Fitter.fit.answer_next(:malformed)
  expect fit(grants.readable("testdata/gaps"), []) fails NoValidWeights {}
}

test "a winter ends on September 30, whichever file has its visits, and is fitted on the others" {
  winters = fit_winters(grants.readable("testdata/two_winters"), [])
  expect winters.map(winter => winter.visits.map(visit => "{visit.date}").join(" "))
    == ["2025-02-01 2025-09-30", "2025-10-01 2026-03-01"]
  expect winters.filter_map(winter => winter.fit_of_others?.weights[0].parts) == [5000, 7500]
}

test "a lone winter has no fit, and its visits have just their good readings" {
  [winter] =
    fit_winters(grants.readable("testdata/one_winter"), ["Beta"]) else panic("there's one winter")
  expect winter.fit_of_others is none
  expect winter.visits.map(visit => visit.course) == [125, none, 350]
  expect winter.visits[1].readings == Map.of_pairs([("Alpha", Swe.units(15_000))])
}

test "a pillow that only one winter has can be excluded from that winter's fit" {
  winters = fit_winters(grants.readable("testdata/new_pillow"), ["Tenaya"])
  expect winters.map(winter => winter.fit_of_others?.visits_used) == [1, 4]
}
