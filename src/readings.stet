// What the pillows reported on one day.
import csv

// Snow water equivalent, in whichever unit the surveyors use.
pub type Swe = Hundredths where it >= 0
pub type Hundredths = Decimal(2)

pub type Reading = good(Swe) | missing | bad

// Each pillow's reading, by its name.
pub type Day = Map<Text, Reading>

// The positions of the columns in a row, and how many there are.
data Columns { pillow: Size, swe: Size, flag: Size, count: Size }

pub table Problem | message: LogLine {
  bad_header      | "the header needs the columns pillow, swe and flag, once each"
  wrong_size      | "the row has a different number of cells than the header"
  no_name         | "the pillow has no name"
  repeated        | "this pillow is listed twice"
  bad_flag        | "the flag must be ok, bad or blank"
  bad_number      | "swe must be a number from 0 up with at most two decimals, or blank"
}

pub data InvalidRow { line: Int, problem: Problem }

pub InvalidRow is Shown {
  fn text(self) -> LogLine { "line {@line}: {@problem.message}" }
}

// A flagged value isn't read at all, since it's often a logger's code such as -99.9.
fn reading_of(swe: Str, flag: Str) -> Reading {
  claim (succeeds and result is :bad) == (flag == "bad")
  claim if succeeds and result is :good(_) { flag == "" or flag == "ok" }

  if flag == "bad" { return :bad }
  if flag != "" and flag != "ok" { fail Problem.bad_flag }
  if swe.is_empty() { return :missing }
  number = Hundredths.read(swe) else fail Problem.bad_number
  :good(Swe.of(number) else fail Problem.bad_number)
}

fn find_column(header: [Text], heading: Str) -> Size {
  at = header.find_where(name => name.trim() == heading) else fail Problem.bad_header
  if header[at + 1..].any(name => name.trim() == heading) { fail Problem.bad_header }
  at
}

// The flag column is required. If it weren't, a misspelled heading would let bad readings in.
fn find_columns(header: [Text]) -> Columns {
  Columns {
    pillow: find_column(header, "pillow"),
    swe: find_column(header, "swe"),
    flag: find_column(header, "flag"),
    count: header.size,
  }
}

fn add_row(edit day: Day, row: [Text], columns: Columns) {
  if row.size != columns.count { fail Problem.wrong_size }
  pillow = row[columns.pillow].trim()
  if pillow.is_empty() { fail Problem.no_name }
  if day.has(pillow) { fail Problem.repeated }
  day[pillow] = reading_of(row[columns.swe].trim(), row[columns.flag].trim())
}

fn is_filled(row: [Text]) -> Bool { row.any(cell => not cell.is_blank()) }

// Reads the text again, to find the line on which the filled row at this position starts.
fn invalid_row(text: Str, at: Size, problem: Problem) -> InvalidRow {
  var reader = csv.reader(text, ','), seen = 0
  while seen <= at and reader.next() {
    if is_filled(reader.row) { seen += 1 }
  }

  InvalidRow { line: reader.line, problem }
}

// Reads CSV that has the columns pillow, swe and flag.
pub fn parse(text: Str) -> Day {
  rows = csv.rows(text, ',').filter(row => is_filled(row))
  header = rows.first() else return Map()
  columns = find_columns(header) catch problem { fail invalid_row(text, 0, problem) }
  var day: Day = Map()
  for at in 1..rows.size {
    add_row(edit day, rows[at], columns) catch problem { fail invalid_row(text, at, problem) }
  }

  day
}
