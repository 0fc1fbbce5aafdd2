// Names that are alike.
import server/scenarios
import ../main { refusal, run_on, with_tool }

test "a misspelled name in the day's readings is refused" with scenarios {
  cells = each("180,", "180,ok", ",", "-99.9,bad")
  with_tool(() => {
    expect run_on("two_pillows", "Gin flat,{cells}\nOstrander,260,\n") == refusal(
      2,
      `the day's "Gin flat" and the archive's "Gin Flat" differ only in spaces or capitals`,
    )
  })
}

test "an archive that spells a pillow in two ways is refused" with scenarios {
  with_tool(() => {
    expect run_on("respelled", "Gin Flat,180,\nOstrander,260,\n")
      == refusal(2, `the archive's "Gin Flat" and "GinFlat" differ only in spaces or capitals`)
  })
}
