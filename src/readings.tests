fn parse_rows(rows: Str) -> Day { parse("pillow,swe,flag\n{rows}") }

fn refusal_of(text: Str) -> Text? {
  _ = parse(text) catch e { return "{e}" }
  none
}

test "a reading is good, missing or bad" {
  expect parse_rows("a,412.5,\nb,0,ok\nc,,\nd,,ok\ne,380,bad\nf,-99.9,bad\ng,,bad\n")
    == Map.of_pairs([
      ("a", :good(412.5)),
      ("b", :good(0)),
      ("c", :missing),
      ("d", :missing),
      ("e", :bad),
      ("f", :bad),
      ("g", :bad),
    ])
}

test "a spreadsheet's export is read" {
  text = "\u{feff}flag, note, swe, pillow\r\n ok ,windy, 1.500 ,\"Gin, Upper\"\r\n,,,\r\n\r\n"
  expect parse(text) == Map.of_pairs([("Gin, Upper", :good(1.5))])
}

test "a no-break space beside a name doesn't make it another pillow" {
  expect parse_rows("a\u{a0},1,\n") == Map.of_pairs([("a", :good(1))])
  expect parse_rows("a,1,\na\u{a0},1,bad\n") fails InvalidRow { line: 3, problem: :repeated }
}

test "a value that can't be a water equivalent is refused" {
  swe = each("-0.01", "-99.9", "1.234", "NaN", "inf", "12 mm", "92233720368547758.08")
  expect parse_rows("a,1,\nb,{swe},\n") fails InvalidRow { line: 3, problem: :bad_number }
}

test "an unknown flag isn't taken for a good one" {
  flag = each("BAD", "suspect", "1")
  expect parse_rows("a,1,{flag}\n") fails InvalidRow { line: 2, problem: :bad_flag }
}

expect parse_rows("a,1,\na,1,bad\n") fails InvalidRow { line: 3, problem: :repeated }
expect parse_rows(" ,1,\n") fails InvalidRow { line: 2, problem: :no_name }
expect parse_rows("a,1\n") fails InvalidRow { line: 2, problem: :wrong_size }
expect parse_rows("a,1,,bad\n") fails InvalidRow { line: 2, problem: :wrong_size }

expect parse_rows("a,1,\"\n") fails InvalidCsv {
  line: 2,
  error: csv.ParseError { line: 2, kind: :unclosed_quote },
}

test "the header has to name each column once" {
  text = each("pillow,swe,flags\na,1,bad\n", "pillow,swe,flag, flag\na,1,,bad\n", "pillow,swe\n")
  expect parse(text) fails InvalidRow { line: 1, problem: :bad_header }
}

test "a blank row is ignored wherever it is, however many cells it has" {
  blank = each("", "  ", ",", ",,", " , ,,")
  expect parse("{blank}\npillow,swe,flag\n{blank}\na,1,\n{blank}\n")
    == Map.of_pairs([("a", :good(1))])
}

test "extra columns are ignored, even if they have the same name" {
  expect parse("note,pillow,swe,flag,note\nbad,a,1,,bad\n") == Map.of_pairs([("a", :good(1))])
}

test "a fault's line counts blank rows" {
  expect parse(
    "\n,\npillow,swe,flag,note\na,1,,\"one line\"\n,,,\nb,x,,\nc,1,,\n"
  ) fails InvalidRow { line: 6, problem: :bad_number }
  expect parse("\n,\npillow\na\n") fails InvalidRow { line: 3, problem: :bad_header }
}

test "any fault's message first names the line on which its row begins" {
  before = "pillow,swe,flag\n" + each("", "\n\n", ",,\n", "\"a,z\",1,\n")
  row = each(
    "b,\"1,",
    "\"b\n\",\"1,",
    "\"b\n\"x,1,",
    "\"b\n\",1\",",
    "\"b\n\",x,",
    "b,1\",",
    "b,x,",
  )
  text = before + row + each("", "\nc,1,\n", "\n\n\"c\",1,\n")
  _ = parse(text.replace("\n", each("\n", "\r\n"))) catch e {
    message = "{e}"
    (_, after) = message.cut_text("line ")
    expect after?.first_bytes(1).to_int() == 1 + before.count("\n")
    return
  }

  panic("the text should be refused")
}

test "whatever quotes the notes have, a day is refused or has the pillow of every line" {
  notes = ["", "x", `"`, `""`, `"x`, `x"`, `"x"`]
  var text = "pillow,swe,flag,note\n"
  for pillow in ["a", "b", "c"] { text.add("{pillow},1,,{notes[each(0..notes.size)]}\n") }
  day = parse(text) catch _ { return }
  expect day.keys() == ["a", "b", "c"]
}

test "a line break in any cell is refused, at the line where its row begins" {
  var rows: List<List<Text>> = [
    ["", "", "", ""],
    ["pillow", "swe", "flag", "note"],
    ["a", "1", "ok", "windy"],
    ["", "", "", ""],
    ["b", "-99.9", "bad", ""],
  ]

  row_at = each(0..5)
  edit text = rows[row_at][each(0..4)]
  line_break = each("\n", "\r", "\r\n")
  text = each("\"{line_break}{text}\"", "\"{text}{line_break}\"", "\"{text}{line_break}x\"")
  expect refusal_of(rows.map(row => row.join(",")).join("\n"))
    == "line {row_at + 1}: a cell holds a line break"
}

test "the first of any number of ditto marks is blamed" {
  var text = "pillow,swe,flag,note\na,1,,windy\n"
  for at in 0..each(2..6) { text.add("b{at},1,,\"\n") }
  expect refusal_of(text) == "line 3: a cell holds a line break"
}

test "any water equivalent is read as it was written" (swe: Swe) {
  expect parse_rows("a,{swe},\n") == Map.of_pairs([("a", :good(swe))])
}
