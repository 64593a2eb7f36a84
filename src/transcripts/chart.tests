// Games that are played for what their chart shows.
import server/scenarios
import ../helpers { one_line }
import ../main { expect_in_order, transcript }

with scenarios

test "the chart marks the water that killed a moonveil as harmful" {
  output = transcript("buy moonveil{", feed 3, change 50, next".repeat(12)}")
  expect output.contains("ammonia killed Opal")
  expect output.contains("━")
}

test "a peak that's just under a limit doesn't read as reaching it" {
  output = transcript("feed 51, next")
  expect_in_order(output, [
    """
                 AMMONIA │▅│ 0.50 mg/L
               peak 0.45 │█│
                on day 1 │█│
                         │█│ 0
         harmful to most │·│ 0.5 or more
        to delicate fish │━│ 0.25 or more
                         ├─┤
          ammonia eaters │ │ 4.0 mg
      """,
    "NITRITE │ │ 0.40 mg/L\n         peak 0.00 │ │\n",
    "NITRATE │ │ 20.00 mg/L\n         peak 0.00 │ │\n",
  ])
}

test "quitting after a water change doesn't pass off clean water as the next morning's" {
  played = "feed 100, next 2, change 100"
  expect transcript("{played}, next").contains("harmful to most │━━━│")

  output = transcript("{played}, quit")
  expect output.contains("harmful to most │━━·│")
  expect one_line(output).contains("You stopped during day 3,")
}

test "quitting on the first day charts it as it stood, with the food undigested" {
  output = transcript("buy starter, buy plant, buy emberfin, feed 199, feed 2, feed, quit")

  expect_in_order(output, [
    """
      You drop in 199 pinches. The fish eat their fill, and the rest sinks into the
      gravel.

      You have 1 pinch left. The shop sells food.

      No fish wants food now. To drop some in anyway, say how much, as in feed 2.

      You switch off the lamp.
      """,
    """
      You stopped during day 1, so the last one shows how things stood just then.

                     day  1
                 YOU fed │█│ █ 199 pinches
             bought fish │1│
          plant, starter │b│ b: both
      """,
    """
      Came in                      677.500
        food              597.000
        new fish           30.000
        new plants         50.000
        starter bacteria    0.500
      Went out                       0.000
      Still in the tank            677.500
        ammonia eaters      0.250
        nitrite eaters      0.250
        fish               30.000
        undigested food     6.000
        muck              591.000
        plants             50.000
      """,
    "- Of the food you gave, 197 of 199 pinches went uneaten. That rots into",
  ])
}
