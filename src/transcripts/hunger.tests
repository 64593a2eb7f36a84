// Games in which the fish get too little to eat.
import server/scenarios
import ../main { transcript }

with scenarios

test "two emberfins share a short meal, so that neither has to beg" {
  morning = """
    == Day 3 of 42 == $12, 4 strips, 198 pinches of food
    The glass is spotless, and the gravel is clean. The filter sponge is white.
        Ash and Cinder the emberfins are patrolling the front glass, fins
          spread.
    """
  expect transcript("buy 2 emberfins, feed 2, next, next").contains(morning)
}
