fn alike_among(archived: [Text], reported: [Text]) -> Alike? {
  weights = archived.map(pillow => Weight { pillow, parts: 0, is_set_aside: true })
  find_alike(weights, Map.of(reported, pillow => (pillow, readings.Reading.missing)))
}

test "a misspelling is found even if the day has the right spelling too" {
  expect alike_among(["Dana", "Gin Flat"], ["Gin Flat", "GIN  FLAT"])
    == Alike { known: "Gin Flat", other: "GIN  FLAT", is_other_in_archive: false }
}

test "two of the archive's names are compared even if the day has neither" {
  expect alike_among(["Dana", "Gin Flat", "dana"], [])
    == Alike { known: "Dana", other: "dana", is_other_in_archive: true }
}

expect alike_among(["Gin Flat", "Étang"], ["Gin Flat", "Gin Flats", "Gin-Flat", "étang"]) is none
