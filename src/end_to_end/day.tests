// Reading the day's readings, and their faults.
import server/scenarios { run_command, write_file }
import ../main { no_estimate, refusal, run_on, with_tool }

test "a day whose readings are empty has every pillow missing" with scenarios {
  input = each("", "\n,,\n")
  with_tool(() => {
    expect run_command("--archive testdata/two_visits", input)
      == no_estimate("Left out  Reason\nAlpha     missing\nBeta      missing\n")
  })
}

test "a bad day exits with 2, and says where the fault is" with scenarios {
  with_tool(() => {
    expect run_command("--archive testdata/gaps x") == refusal(2, "x: no such file or folder")
    expect run_on("gaps", "a,1,\na,2,\n")
      == refusal(2, "standard input: line 3: this pillow is listed twice")

    write_file("day.csv", [0xff])
    expect run_command("--archive testdata/gaps day.csv") == refusal(2, "day.csv: it isn't UTF-8")
  })
}

test "the line of a day's fault counts the blank rows before it" with scenarios {
  with_tool(() => {
    input = "\npillow,swe,flag\nA,100,\n,,\nA,200,\n"
    expect run_command("--archive testdata/no_visits_yet", input)
      == refusal(2, "standard input: line 5: this pillow is listed twice")
  })
}

test "a day's stray quote is found even if a later row's quote closes it" with scenarios {
  with_tool(() => {
    expect run_on("gaps", "a,1,\nb,\"2,\nc,3,\n\"Agnew, Upper\",4,\n") == refusal(
      2,
      "standard input: in the row that begins on line 3, there's text after a cell's closing quote, on line 5 (a quote inside a quoted cell has to be doubled)",
    )
  })
}

test "a day's stray quote is blamed on its own row, even the first" with scenarios {
  with_tool(() => {
    expect run_on("no_visits_yet", "A,\"100,\nB,200,\n\"C, upper\",1,\n") == refusal(
      2,
      "standard input: in the row that begins on line 2, there's text after a cell's closing quote, on line 4 (a quote inside a quoted cell has to be doubled)",
    )
  })
}

test "ditto marks in the day's readings don't swallow a pillow" with scenarios {
  with_tool(() => {
    write_file("day.csv", "pillow,swe,flag,notes\na,100,,\"\nb,200,,\"\n")
    expect run_command("--archive testdata/gaps day.csv")
      == refusal(2, "day.csv: line 2: a cell holds a line break")
  })
}
