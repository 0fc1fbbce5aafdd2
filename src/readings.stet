// What the pillows reported on one day.
import csv

// Snow water equivalent, in whichever unit the surveyors use.
pub type Swe = Hundredths where it >= 0
pub type Hundredths = Decimal(2)

pub type Reading = good(Swe) | missing | bad

// Each pillow's reading, by its name.
pub type Day = Map<Text, Reading>

// The flag column is required. If it weren't, a misspelled heading would let bad readings in.
data Row { pillow: Text, swe: Text, flag: Text }
Row is csv.Csv

pub table Problem | message: LogLine {
  no_name         | "the pillow has no name"
  repeated        | "this pillow is listed twice"
  bad_flag        | "the flag must be ok, bad or blank"
  bad_number      | "swe must be a number from 0 up with at most two decimals, or blank"
}

pub data InvalidRow { line: Int, problem: Problem }

pub InvalidRow is Shown {
  fn text(self) -> LogLine { "line {@line}: {@problem.message}" }
}

// A flagged value isn't read at all, since it's often a logger's code such as -99.9.
fn reading_of(swe: Str, flag: Str) -> Reading {
  claim (succeeds and result is :bad) == (flag == "bad")
  claim if succeeds and result is :good(_) { flag == "" or flag == "ok" }

  if flag == "bad" { return :bad }
  if flag != "" and flag != "ok" { fail Problem.bad_flag }
  if swe.is_empty() { return :missing }
  number = Hundredths.read(swe) else fail Problem.bad_number
  :good(Swe.of(number) else fail Problem.bad_number)
}

fn add_row(edit day: Day, row: Row) {
  if row.pillow.is_empty() { fail Problem.no_name }
  if day.has(row.pillow) { fail Problem.repeated }
  day[row.pillow] = reading_of(row.swe, row.flag)
}

// Reads CSV that has the columns pillow, swe and flag.
pub fn parse(text: Str) -> Day {
  var day: Day = Map(), reader = csv.named_reader(text, ',')
  reader.rename_columns(name => name.trim())
  while reader.next() {
    if reader.row.all(cell => cell.is_blank()) { continue }
    row = reader.decode<Row>(csv.RecordOptions { trim_cells: true })
    add_row(edit day, row) catch problem { fail InvalidRow { line: reader.line, problem } }
  }

  day
}
