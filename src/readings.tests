fn parse_rows(rows: Str) -> Day { parse("pillow,swe,flag\n{rows}") }

test "a reading is good, missing or bad" {
  expect parse_rows("a,412.5,\nb,0,ok\nc,,\nd,,ok\ne,380,bad\nf,-99.9,bad\ng,,bad\n")
    == Map.of_pairs([
      ("a", :good(412.5)),
      ("b", :good(0)),
      ("c", :missing),
      ("d", :missing),
      ("e", :bad),
      ("f", :bad),
      ("g", :bad),
    ])
}

test "a spreadsheet's export is read" {
  text = "\u{feff}flag, note, swe, pillow\r\n ok ,windy, 1.500 ,\"Gin, Upper\"\r\n,,,\r\n\r\n"
  expect parse(text) == Map.of_pairs([("Gin, Upper", :good(1.5))])
}

test "a value that can't be a water equivalent is refused" {
  swe = each("-0.01", "-99.9", "1.234", "NaN", "inf", "12 mm", "92233720368547758.08")
  expect parse_rows("a,1,\nb,{swe},\n") fails InvalidRow { line: 3, problem: :bad_number }
}

test "an unknown flag isn't taken for a good one" {
  flag = each("BAD", "suspect", "1")
  expect parse_rows("a,1,{flag}\n") fails InvalidRow { line: 2, problem: :bad_flag }
}

expect parse_rows("a,1,\na,1,bad\n") fails InvalidRow { line: 3, problem: :repeated }
expect parse_rows(" ,1,\n") fails InvalidRow { line: 2, problem: :no_name }
expect parse_rows("a,1\n") fails csv.ParseError { line: 2, kind: :wrong_cell_count }
expect parse("pillow,swe,flags\na,1,bad\n") fails csv.RecordError { column: "flag", .. }

test "any water equivalent is read as it was written" (swe: Swe) {
  expect parse_rows("a,{swe},\n") == Map.of_pairs([("a", :good(swe))])
}
