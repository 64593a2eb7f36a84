// Games in which something is taken back.
import server/scenarios
import ../main { expect_in_order, transcript }
import ../players { patient_start }

with scenarios

test "a game whose every move was taken back has no chart" {
  output = transcript(
    "undo, feed 30, undo, undo, change 80, u, vacuum, undo, buy 2 plants, undo 2, undo, quit"
  )

  expect_in_order(output, [
    """
        buy [N] THING   such as: buy 2 glimmerpips
        undo            take back the last thing you did today
        next [N]        go to bed; with N, feed as you did today for up to N days
      """,
    """
      You can only take back one step, on the same day, and never a test.

      You drop in 30 pinches. It all sinks into the gravel.

      You take back the feeding.

      You can only take back one step, on the same day, and never a test.

      You siphon off 80% of the water, and refill.

      You take back the water change.

      You vacuum the gravel and wipe the glass. The filter can wait.

      You take back the vacuuming.

      You push 2 plants into the gravel. You have $14 left.

      I don't know that one. Type help for the commands.

      You take back the purchase.

      You switch off the lamp.

      The tank is just as you found it, so there's nothing to chart.
      """,
  ])
}

test "a feeding that's taken back is left out of the ration, the chart and the accounts" {
  output = transcript(
    "buy 3 glimmerpips, feed 30, look, help, buy 9 moonveils, feed, rinse, undo, feed 3, "
      + "next 3, undo, feed, undo, quit"
  )

  expect_in_order(output, [
    """
      That costs $108, and you have $14.

      No fish wants food now. To drop some in anyway, say how much, as in feed 2.

      Try rinse tank, or rinse tap.

      You take back the feeding.

      You drop in 3 pinches. Every flake is eaten.

      3 days go by.
      == Day 4 of 42 == $14, 4 strips, 191 pinches of food
      """,
    """
      You can only take back one step, on the same day, and never a test.

      You drop in 3 pinches. Every flake is eaten.

      You take back the feeding.
      """,
    "YOU fed │███│ █ 3 pinches",
    """
      Came in                          57.024
        food                   27.000
      """,
  ])
}

test "a purchase that's taken back returns the money, and frees the fishes' names" {
  output = transcript(
    "buy glimmerpip, buy 2 glimmerpips, undo, shop, buy glimmerpip, buy starter, buy strips, "
      + "undo, buy food, undo, feed, next"
  )

  expect_in_order(output, [
    """
      You carry Dot and Fizz home in a plastic bag, very carefully. You have $14
      left.

      You take back the purchase.

      You have $18. The shop sells:
      """,
    "glimmerpip   $2  tiny, and tough as a boot; eats 1 a day; you have 1 of 3",
    "starter      $6  a squeeze of live bacteria from the shop's oldest filter",
    """
      You carry Dot home in a plastic bag, very carefully. You have $16 left.

      You pour the starter into the filter. You have $10 left.

      That makes 8 strips. You have $8 left.

      You take back the purchase.

      That makes 400 pinches of food. You have $8 left.

      You take back the purchase.

      You drop in 2 pinches. Every flake is eaten.

      == Day 2 of 42 == $10, 4 strips, 198 pinches of food
      """,
    """
      Came in                          26.508
        food                    6.000
        new fish               20.000
        starter bacteria        0.500
      """,
  ])
}

test "a water change that's taken back frightens no fish" {
  output = transcript(
    "buy 2 mudwhiskers, change 30, change 30, undo, change 20, feed, next, change 60, feed, "
      + "undo, undo, next"
  )

  expect_in_order(output, [
    """
      You siphon off 30% of the water, and refill. The fish bolt for cover.

      You take back the water change.
      """,
    "Barnaby and Mabel the mudwhiskers are pushing a pebble",
    """
      You siphon off 60% of the water, and refill. The fish bolt for cover.

      You drop in 4 pinches. Every flake is eaten.

      You take back the feeding.

      You can only take back one step, on the same day, and never a test.

      == Day 3 of 42 == $14, 4 strips, 196 pinches of food
      The glass is spotless, and the gravel is clean. The filter sponge is white.
          Barnaby and Mabel the mudwhiskers are hiding after yesterday's upheaval,
            and won't eat today.
      """,
    "changed water │56│ 3: up to 30%",
  ])
}

test "a test can't be taken back, and a refused one doesn't count" {
  output = transcript(
    "feed 10, next, change 50, test, undo, undo, test, test, test, vacuum, test, undo, look, "
      + "next"
  )

  expect_in_order(output, [
    """
      You can only take back one step, on the same day, and never a test.

      You can only take back one step, on the same day, and never a test.

      You dip a strip, and hold it against the chart on the box.
      """,
    """
      You vacuum the gravel and wipe the glass. The filter can wait.

      You have no strips left. The shop sells them.

      You take back the vacuuming.

      == Day 2 of 42 == $20, 0 strips, 190 pinches of food
      The glass is spotless, and a little muck has settled in the gravel. The filter
      sponge is white.
      """,
    """
           changed water │ 5│ 3: up to 30%
      vacuumed, SCRUBBED │  │
           rinsed sponge │  │ T: tap
                  tested │ t│
      """,
  ])
}

test "a scrub or a rinse that's taken back spares the bacteria" {
  output = transcript(
    "feed 2, rinse tank, next 7, feed 2, rinse tank, next 7, feed 2, rinse tank, next 7, "
      + "feed 2, rinse tank, next 7, scrub, buy 5 moonveils, undo, look, rinse tap, look, undo, "
      + "look, rinse tank, undo, next, quit"
  )

  expect_in_order(output, [
    """
      That costs $60, and you have $50.

      You take back the scrub.

      == Day 29 of 42 == $40, 4 strips, 144 pinches of food
      There's a green haze on the glass, and the gravel is grubby. The filter sponge
      is going beige.
      """,
    """
      You run the sponge under the tap. It smells of chlorine.

      == Day 29 of 42 == $40, 4 strips, 144 pinches of food
      There's a green haze on the glass, and the gravel is grubby. The filter sponge
      is white.
      """,
    """
      You take back the rinse.

      == Day 29 of 42 == $40, 4 strips, 144 pinches of food
      There's a green haze on the glass, and the gravel is grubby. The filter sponge
      is going beige.
      """,
    """
      You squeeze the sponge out in a bucket of tank water, and refill.

      You take back the rinse.

      == Day 30 of 42 == $40, 4 strips, 144 pinches of food
      """,
    """
      Went out                           36.886
        water changes           11.434
        rinsing                 22.662
        gas from the gravel      2.790
      Still in the tank                 131.346
        nitrite                  8.908
        nitrate                 67.616
        ammonia eaters           2.475
        nitrite eaters           3.176
      """,
  ])
}

test "Dad's offer stands again when his scrub is taken back, and he still pays only once" {
  output = transcript(
    "next 7, next 7, next 7, next 7, scrub, undo, look, next 7, scrub, undo, scrub, scrub, "
      + "undo, look, next 7"
  )

  expect_in_order(output, [
    """
      You take back the scrub.

      == Day 29 of 42 == $40, 4 strips, 200 pinches of food
      """,
    """
      Dad peers into the tank. "When did you last clean that filter? There's $10 in
      it for you if you give the whole thing a proper scrub."
      The woman at the shop has a tip. "Your filter will go on clogging after the
      holidays. Rinse the sponge in tank water on day 42, even if it isn't slow."
      == Day 36 of 42 == $45, 4 strips, 200 pinches of food
      """,
    """
      better. "That's more like it," says Dad, and pays $10.

      You take back the scrub.
      """,
    "better. \"That's more like it,\" says Dad, and pays $10.",
    """
      You take back the scrub.

      == Day 36 of 42 == $55, 4 strips, 200 pinches of food
      """,
    """
      Went out                        0.278
        water changes          0.102
        scrubbing              0.176
      """,
  ])
}

test "a slip that's taken back changes nothing in the chart, the accounts or the lessons" {
  slip = each("feed 30", "rinse tap", "scrub")
  reviews = ["look", "{slip}, undo", slip].map(typed => {
    output = transcript("{patient_start}, {typed}, next 2")
    "{output.cut_text("WHAT YOU COULDN'T SEE").1 else panic("no review")}"
  })

  expect reviews[1] == reviews[0] and reviews[2] != reviews[0]
}
