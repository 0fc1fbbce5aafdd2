// What the pillows reported on one day.
import csv
import unicode

// Snow water equivalent, in whichever unit the surveyors use.
pub type Swe = Hundredths where it >= 0
pub type Hundredths = Decimal(2)

pub type Reading = good(Swe) | missing | bad

// Each pillow's reading, by its name.
pub type Day = Map<Text, Reading>

// The positions of the columns in a row, and how many there are.
data Columns { pillow: Size, swe: Size, flag: Size, count: Size }

pub table Problem | message: LogLine {
  line_break      | "a cell holds a line break"
  bad_header      | "the header needs the columns pillow, swe and flag, once each"
  wrong_size      | "the row has a different number of cells than the header"
  no_name         | "the pillow has no name"
  repeated        | "this pillow is listed twice"
  bad_flag        | "the flag must be ok, bad or blank"
  bad_number      | "swe must be a number from 0 up with at most two decimals, or blank"
}

pub data InvalidRow { line: Int, problem: Problem }

pub InvalidRow is Shown {
  fn text(self) -> LogLine { "line {@line}: {@problem.message}" }
}

// The row that begins on `line` isn't CSV. After a stray quote, that may only show on a later line.
pub data InvalidCsv { line: Int, error: csv.ParseError }

pub InvalidCsv is Shown {
  fn text(self) -> Text {
    if @line == @error.line {
      "{@error}"
    } else {
      "in the row that begins on line {@line}, {@error}"
    }
  }
}

spec fn filled(table: [List<Text>]) -> [List<Text>] {
  table.filter(row => not row.all(text => text.is_blank()))
}

spec fn has_one_line_per_row(table: [List<Text>]) -> Bool {
  every row in table {
    every text in row {
      every byte in text.bytes { byte != '\n' and byte != '\r' }
    }
  }
}

// What a row has under a heading, without the spaces around it.
spec fn cell(header: [Text], row: [Text], heading: Str) -> Str {
  at = header.find_where(name => unicode.trim(name) == heading) else return ""
  if at < row.size { unicode.trim(row[at]) } else { "" }
}

// True if a row with this value and this flag means this reading.
spec fn means(swe: Str, flag: Str, reading: Reading) -> Bool {
  match reading {
    :bad => flag == "bad"
    :missing => (flag == "" or flag == "ok") and swe == ""
    :good(value) => (flag == "" or flag == "ok") and Hundredths.read(swe) == value
  }
}

spec fn is_understood(swe: Str, flag: Str) -> Bool {
  // Every real text is within this size, but a proof's texts have no limit.
  is_number = swe.size <= Size.max_items() and Hundredths.read(swe) is some(number) and number >= 0
  flag == "bad" or (flag == "" or flag == "ok") and (swe == "" or is_number)
}

spec fn is_valid_header(header: [Text]) -> Bool {
  header.count(name => unicode.trim(name) == "pillow") == 1
    and header.count(name => unicode.trim(name) == "swe") == 1
    and header.count(name => unicode.trim(name) == "flag") == 1
}

spec fn is_valid_row(header: [Text], row: [Text]) -> Bool {
  row.size == header.size
    and cell(header, row, "pillow") != ""
    and is_understood(cell(header, row, "swe"), cell(header, row, "flag"))
}

// Rows that aren't blank, of which the first is the header.
type FilledRows = [List<Text>]

spec fn is_valid_table(rows: FilledRows) -> Bool {
  rows.size == 0
    or is_valid_header(rows[0]) and every at in 1..rows.size {
      is_valid_row(rows[0], rows[at]) and every earlier in 1..at {
        cell(rows[0], rows[earlier], "pillow") != cell(rows[0], rows[at], "pillow")
      }
    }
}

spec fn has_each_rows_reading(day: Day, rows: FilledRows) -> Bool {
  every at in 1..rows.size {
    day.get(cell(rows[0], rows[at], "pillow")) is some(reading)
      and means(cell(rows[0], rows[at], "swe"), cell(rows[0], rows[at], "flag"), reading)
  }
}

spec fn has_each_flagged_pillow_as_bad(day: Day, rows: FilledRows) -> Bool {
  every at in 1..rows.size {
    if cell(rows[0], rows[at], "flag") == "bad" {
      day.get(cell(rows[0], rows[at], "pillow")) is some(:bad)
    }
  }
}

spec fn has_no_other_pillow(day: Day, rows: FilledRows) -> Bool {
  every pillow, _ in day {
    any at in 1..rows.size { cell(rows[0], rows[at], "pillow") == pillow }
  }
}

// A flagged value isn't read at all, since it's often a logger's code such as -99.9.
fn reading_of(swe: Str, flag: Str) -> Reading {
  claim (succeeds and result is :bad) == (flag == "bad")
  claim if succeeds and result is :good(_) { flag == "" or flag == "ok" }
  claim succeeds == is_understood(swe, flag)
  claim if succeeds { means(swe, flag, result) }

  if flag == "bad" { return :bad }
  if flag != "" and flag != "ok" { fail Problem.bad_flag }
  if swe.is_empty() { return :missing }
  number = Hundredths.read(swe) else fail Problem.bad_number
  :good(Swe.of(number) else fail Problem.bad_number)
}

fn find_column(header: [Text], heading: Str) -> Size {
  claim succeeds == (header.count(name => unicode.trim(name) == heading) == 1)
  claim if succeeds {
    header.find_where(name => unicode.trim(name) == heading) == result
  }

  at = header.find_where(name => unicode.trim(name) == heading) else fail Problem.bad_header
  if header[at + 1..].any(name => unicode.trim(name) == heading) { fail Problem.bad_header }
  at
}

// The flag column is required. If it weren't, a misspelled heading would let bad readings in.
fn find_columns(header: [Text]) -> Columns {
  Columns {
    pillow: find_column(header, "pillow"),
    swe: find_column(header, "swe"),
    flag: find_column(header, "flag"),
    count: header.size,
  }
}

fn add_row(edit day: Day, row: [Text], columns: Columns) {
  if row.size != columns.count { fail Problem.wrong_size }
  pillow = unicode.trim(row[columns.pillow])
  if pillow.is_empty() { fail Problem.no_name }
  if day.has(pillow) { fail Problem.repeated }
  day[pillow] = reading_of(unicode.trim(row[columns.swe]), unicode.trim(row[columns.flag]))
}

fn is_filled(row: [Text]) -> Bool { row.any(cell => not cell.is_blank()) }

// To CSV, ditto marks on two lines are the quotes of one cell, which swallows the second line.
fn has_line_break(row: [Text]) -> Bool { row.any(cell => cell.has('\n') or cell.has('\r')) }

// A row that's to blame: the line on which it begins, and whether it could be read at all.
data Blamed { line: Size, is_csv: Bool }

// Finds the first row that's at fault or isn't CSV. The text has to have one. It's read again for
// this, since csv.rows doesn't say where its rows begin.
fn blame(text: Str, is_at_fault: fn([Text]) -> Bool) -> Blamed {
  var reader = csv.reader(text, ',')
  while reader.next() catch _ { return Blamed { line: reader.line, is_csv: false } } {
    if is_at_fault(reader.row) { break }
  }

  Blamed { line: reader.line, is_csv: true }
}

// `at` is the row's position among those that are filled.
fn invalid_row(text: Str, at: Size, problem: Problem) -> InvalidRow {
  var seen = 0
  blamed = blame(text, row => {
    if is_filled(row) { seen += 1 }
    seen > at
  })

  InvalidRow { line: blamed.line, problem }
}

// Returns the rows, unless the text isn't CSV or a cell holds a line break. Of those two faults,
// the one in the earlier row is reported.
fn one_line_rows(text: Str) -> List<List<Text>> {
  rows = csv.rows(text, ',') catch error {
    blamed = blame(text, has_line_break)
    if blamed.is_csv { fail InvalidRow { line: blamed.line, problem: :line_break } }
    fail InvalidCsv { line: blamed.line, error }
  }

  if rows.any(has_line_break) {
    fail InvalidRow { line: blame(text, has_line_break).line, problem: :line_break }
  }

  rows
}

// Reads CSV that has the columns pillow, swe and flag.
pub fn parse(text: Str) -> Day {
  // Each row's pillow has the reading that the row gives it, and there are no other readings.
  claim if succeeds {
    csv.rows(text, ',') returns table
      and has_each_rows_reading(result, filled(table))
      and has_no_other_pillow(result, filled(table))
  }

  // A pillow that any row flags as bad is bad, whatever else the text has.
  claim if succeeds {
    csv.rows(text, ',') returns table and has_each_flagged_pillow_as_bad(result, filled(table))
  }

  // The text is accepted just when it's CSV, its header and rows are sound, and no line is hidden
  // inside a cell of another line's row, even of one that's blank.
  claim succeeds
    == (csv.rows(text, ',') returns table
      and has_one_line_per_row(table)
      and is_valid_table(filled(table)))

  rows = one_line_rows(text).filter(row => is_filled(row))
  header = rows.first() else return Map()
  columns = find_columns(header) catch problem { fail invalid_row(text, 0, problem) }
  var day: Day = Map()
  for at in 1..rows.size {
    invariant has_each_rows_reading(day, rows[..at])
    invariant has_no_other_pillow(day, rows[..at])
    invariant is_valid_table(rows[..at])

    add_row(edit day, rows[at], columns) catch problem { fail invalid_row(text, at, problem) }
  }

  day
}
