// Lays out an estimate for the surveyor.
import unicode
import ./estimate { Estimate, Share }
import ./fitter { Fit }
import ./left_out { LeftOut }

fn shares_table(shares: [Share]) -> Text {
  var rows: List<List<Text>> = [["Pillow", "Reading", "Weight", "Share"]]
  for share in shares {
    rows.push([share.pillow, "{share.reading}", "{share.weight}", "{share.parts}"])
  }

  unicode.format_table(rows, [:left, :right, :right, :right])
}

pub fn left_out_table(entries: [LeftOut]) -> Text {
  if entries.is_empty() { return "No pillow was left out.\n" }
  var rows: List<List<Text>> = [["Left out", "Reason"]]
  for entry in entries { rows.push([entry.pillow, entry.reason.text]) }
  unicode.format_table(rows, [])
}

pub fn text(found: Estimate, entries: [LeftOut], fit: Fit) -> Text {
  """
    Estimate: {found.swe}

    {shares_table(found.shares)}
    {left_out_table(entries)}
    Weights and shares are in parts per 10,000.
    Fitted on {fit.visits_used.with_commas()} of {fit.visits.with_noun("visit", "visits")}.

    """
}
