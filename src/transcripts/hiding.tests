// Games in which a big water change frightens the fish.
import server/scenarios
import ../main { expect_in_order, transcript }

with scenarios

test "a change warns if it frightens the old fish, though not the new one" {
  output = transcript("buy glimmerpip, change 30, buy mudwhisker, change 30, next")
  ending = """
    You siphon off 30% of the water, and refill. The fish bolt for cover.

    == Day 2 of 42 == $15, 4 strips, 200 pinches of food
    The glass is spotless, and the gravel is clean. The filter sponge is white.
        Pip the glimmerpip is hiding after yesterday's upheaval, and won't eat
          today.
        Barnaby the mudwhisker is pushing a pebble the length of the tank.
    """
  expect output.contains(ending) and output.count("bolt") == 1
}

test "a tank rinse and a scrub can frighten a fish, and a tap rinse doesn't" {
  output = transcript(
    "buy glimmerpip, change 40, rinse tank, next, change 41, rinse tank, next, rinse tap, "
      + "next, scrub, next"
  )

  expect_in_order(output, [
    """
      You siphon off 40% of the water, and refill.

      You squeeze the sponge out in a bucket of tank water, and refill.

      == Day 2 of 42 == $18, 4 strips, 200 pinches of food
      """,
    """
      You siphon off 41% of the water, and refill.

      You squeeze the sponge out in a bucket of tank water, and refill. The fish
      bolt for cover.
      """,
    """
          Pip the glimmerpip is hiding after yesterday's upheaval, and won't eat
            today.

      You run the sponge under the tap. It smells of chlorine.

      == Day 4 of 42 == $18, 4 strips, 200 pinches of food
      """,
    """
          Pip the glimmerpip is begging at the glass.

      Everything goes into buckets. You scour the glass, boil the gravel, and run
      the sponge under the hot tap until it's white. The tank has never looked
      better. The fish bolt for cover.
      """,
    """
           changed water │56 +│ 3: up to 30%
      vacuumed, SCRUBBED │   S│
           rinsed sponge │rrT │ T: tap
                  tested │    │
                         ├────┤
             filter flow │████│ █ full
      """,
    """
      Went out                          0.022
        rinsing                 0.014
        scrubbing               0.008
      """,
  ])
}

test "a starving or dying fish that's hiding is said not to eat" {
  output = transcript("buy moonveil, next 6, change 60, next, feed 100, next, change 60, next")
  starving = """
      ! Opal the moonveil is too weak to do more than drift, and starving, and
          won't eat after yesterday's upheaval.

    You drop in 100 pinches. It all sinks into the gravel.
    """
  dying = """
      ! Opal the moonveil is lying on the gravel with raw red gills, close to
          death, and starving, and won't eat after yesterday's upheaval.
    You ring the shop. "No food today, since it turns into ammonia. Change all of
    the water at once, with change 100, and vacuum until the gravel is clean.
    Rinse that sponge too, in tank water." But a starving fish may not survive the
    fast.

    WHAT YOU COULDN'T SEE
    """
  expect output.contains(starving) and output.contains(dying)
  expect output.count("upheaval") == 2 and output.count("You ring") == 1
}

test "skipping stops on a morning when the fish are hiding" {
  output = transcript("buy 2 glimmerpips, feed, change 60, next 5, next")
  mornings = """
    1 day goes by.
    == Day 2 of 42 == $16, 4 strips, 198 pinches of food
    The glass is spotless, and the gravel is clean. The filter sponge is white.
        Pip and Dot the glimmerpips are hiding after yesterday's upheaval, and
          won't eat today.

    == Day 3 of 42 == $16, 4 strips, 198 pinches of food
    """
  expect output.contains(mornings) and output.contains("FISH in trouble │  │")
}

test "the empty ration of a day when the fish hid isn't repeated" {
  output = transcript("buy 3 glimmerpips, change 60, feed, next, feed, next 7, feed, next 3")
  expect_in_order(output, [
    """
      No fish wants food now. To drop some in anyway, say how much, as in feed 2.

      1 day goes by.
      == Day 3 of 42 == $14, 4 strips, 197 pinches of food
      """,
    """
      3 days go by.
      == Day 6 of 42 == $14, 4 strips, 188 pinches of food
      The glass is spotless, and the gravel is clean. The filter sponge is white.
          Pip, Dot and Fizz the glimmerpips are riding the filter's current, over
            and over.
      """,
  ])
}

test "no day is skipped while one fish hides, though another has eaten" {
  output = transcript(
    "buy moonveil, change 60, next, buy glimmerpip, feed, next 4, feed, next 2, feed, next 2"
  )

  expect_in_order(output, [
    """
      You drop in 1 pinch. Every flake is eaten.

      1 day goes by.
      == Day 3 of 42 == $6, 4 strips, 199 pinches of food
      """,
    "1 day goes by.\n== Day 4 of 42 == $6, 4 strips, 194 pinches of food\n",
    "1 day goes by.\n== Day 5 of 42 == $6, 4 strips, 189 pinches of food\n",
  ])
}
