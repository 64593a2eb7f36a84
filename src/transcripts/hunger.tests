// Games in which the fish get too little to eat.
import server/scenarios
import ../main { expect_in_order, transcript }

with scenarios

test "two emberfins share a short meal, so that neither has to beg" {
  morning = """
    == Day 3 of 42 == $12, 4 strips, 198 pinches of food
    The glass is spotless, and the gravel is clean. The filter sponge is white.
        Ash and Cinder the emberfins are patrolling the front glass, fins
          spread.
    """
  expect transcript("buy 2 emberfins, feed 2, next, next").contains(morning)
}

test "an unfed fish is shown starving on four mornings, and dies on the tenth night" {
  output = transcript("buy glimmerpip, next 9, next 9, next, next, next, buy plant, next 2")

  expect_in_order(output, [
    """
      6 days go by.
      == Day 7 of 42 == $18, 4 strips, 200 pinches of food
      The glass is spotless, and the gravel is clean. The filter sponge is white.
        ! Pip the glimmerpip is too weak to do more than drift, and starving.

      1 day goes by.
      Pocket money! You get $5.
      == Day 8 of 42 == $23, 4 strips, 200 pinches of food
      """,
    """
      == Day 10 of 42 == $23, 4 strips, 200 pinches of food
      The glass is spotless, and the gravel is clean. The filter sponge is white.
        ! Pip the glimmerpip is too weak to do more than drift, and starving.

        x Pip the glimmerpip starved in the night. You fetch the net.
      == Day 11 of 42 == $23, 4 strips, 200 pinches of food
      """,
    "The leaves are yellowing.",
    """
         FISH in trouble │     1111   │
                    died │         1  │
      """,
    """
      Went out                         10.000
        dead fish              10.000
      """,
    "- On the night of day 10, hunger killed Pip.",
  ])
}
