// Lays out an estimate for the surveyor.
import decimal
import unicode
import ./accuracy { Accuracy, summarize }
import ./check { Checked, NotChecked, Outcome }
import ./estimate { Estimate, Share }
import ./fitter { Fit }
import ./left_out { LeftOut }

fn shares_table(shares: [Share]) -> Text {
  var rows: List<List<Text>> = [["Pillow", "Reading", "Weight", "Share"]]
  for share in shares {
    rows.push([share.pillow, "{share.reading}", "{share.weight}", "{share.parts}"])
  }

  unicode.format_table(rows, [:left, :right, :right, :right])
}

pub fn left_out_table(entries: [LeftOut]) -> Text {
  if entries.is_empty() { return "No pillow was left out.\n" }
  var rows: List<List<Text>> = [["Left out", "Reason"]]
  for entry in entries { rows.push([entry.pillow, entry.reason.text]) }
  unicode.format_table(rows, [])
}

pub fn text(found: Estimate, entries: [LeftOut], fit: Fit) -> Text {
  """
    Estimate: {found.swe}

    {shares_table(found.shares)}
    {left_out_table(entries)}
    Weights and shares are in parts per 10,000.
    Fitted on {fit.visits_used.with_commas()} of {fit.visits.with_noun("visit", "visits")}.

    """
}

fn two_decimals(hundredths: i128) -> Text { decimal.text(hundredths, 2) }

fn checked_table(visits: [Checked]) -> Text {
  var rows: List<List<Text>> = [["Visit", "Course", "Estimate", "Error"]]
  for visit in visits {
    rows.push(["{visit.date}", "{visit.course}", "{visit.found.swe}", two_decimals(visit.error())])
  }

  unicode.format_table(rows, [:left, :right, :right, :right])
}

fn not_checked_table(visits: [NotChecked]) -> Text {
  var rows: List<List<Text>> = [["Not checked", "Reason"]]
  for visit in visits { rows.push(["{visit.date}", visit.reason.text]) }
  unicode.format_table(rows, [])
}

fn accuracy_lines(accuracy: Accuracy) -> Text {
  percent = if accuracy.miss_percent is some(hundredths) {
    " ({two_decimals(hundredths)}%)"
  } else {
    ""
  }

  """
    Mean error: {two_decimals(accuracy.mean_error)}
    Mean miss: {two_decimals(accuracy.mean_miss)}{percent}
    Nine in ten within: {two_decimals(accuracy.nine_in_ten_within)}
    Course above every reading used: {accuracy.above_every_reading.with_commas()}
    Course below every reading used: {accuracy.below_every_reading.with_commas()}

    """
}

pub fn text_with_check(found: Estimate, entries: [LeftOut], fit: Fit, outcomes: [Outcome]) -> Text {
  var checked = List<Checked>(), not_checked = List<NotChecked>()
  for outcome in outcomes {
    match outcome {
      :checked(visit) => checked.push(visit)
      :not_checked(visit) => not_checked.push(visit)
    }
  }

  var out = text(found, entries, fit)
  if not checked.is_empty() { out.add("\n{checked_table(checked)}") }
  if not not_checked.is_empty() { out.add("\n{not_checked_table(not_checked)}") }
  out.add(
    "\nChecked {checked.size.with_commas()} of {outcomes.size.with_noun("visit", "visits")}.\n"
  )
  if summarize(checked) is some(accuracy) { out.add(accuracy_lines(accuracy)) }
  out
}
