// These tests call the real Python module, in its sandbox.

test "the weights are fitted on the visits that have every kept pillow" {
  expect fit(grants.readable("testdata/gaps"), []) == Fit {
    weights: [
      Weight { pillow: "a", parts: 7000 },
      Weight { pillow: "b", parts: 3000 },
      Weight { pillow: "dead", parts: 0, is_set_aside: true },
    ],
    visits: 5,
    visits_used: 2,
  }
}

test "an archive with nothing to fit on is refused" {
  expect fit(grants.readable("testdata/no_pairs"), []) fails BadArchive {
    message: "no .csv file has a visit with good readings of the course and a pillow",
  }
}

test "of two pillows that never report together, one is fitted" {
  expect fit(grants.readable("testdata/no_overlap"), []) == Fit {
    weights: [
      Weight { pillow: "a", parts: 10_000 },
      Weight { pillow: "b", parts: 0, is_set_aside: true },
    ],
    visits: 2,
    visits_used: 1,
  }
}

test "a damaged archive is refused, with the file and the line" {
  expect fit(grants.readable("testdata/damaged"), []) fails BadArchive {
    message: "visits.csv: line 2: a must be a number from 0 up with at most two decimals, bad or blank",
  }
}

// A fake isn't allowed to break the guarded claim, so test/faulty_module_test.py tries that.
test "a malformed answer gives no weights" {
  Fitter.fit.answer_next(:malformed)
  expect fit(grants.readable("testdata/gaps"), []) fails NoValidWeights {}
}
