// Games that are played for what their chart shows.
import server/scenarios
import ../helpers { one_line }
import ../main { expect_in_order, transcript }

with scenarios

test "the chart marks the water that killed a moonveil as harmful" {
  output = transcript("buy moonveil{", feed 3, change 50, next".repeat(12)}")
  expect output.contains("ammonia killed Opal")
  expect output.contains("━")
}

test "a peak that's just under a limit doesn't read as reaching it" {
  output = transcript("feed 51, next")
  expect_in_order(output, [
    """
                 AMMONIA │▅│ 0.50 mg/L
               peak 0.45 │█│
                on day 1 │█│
                         │█│ 0
         harmful to most │·│ 0.5 or more
        to delicate fish │━│ 0.25 or more
                         ├─┤
          ammonia eaters │ │ 4.0 mg
      """,
    "NITRITE │ │ 0.40 mg/L\n         peak 0.00 │ │\n",
    "NITRATE │ │ 20.00 mg/L\n         peak 0.00 │ │\n",
  ])
}

test "quitting after a water change doesn't pass off clean water as the next morning's" {
  played = "feed 100, next 2, change 100"
  expect transcript("{played}, next").contains("harmful to most │━━━│")

  output = transcript("{played}, quit")
  expect output.contains("harmful to most │━━·│")
  expect one_line(output).contains("You stopped during day 3,")
}
