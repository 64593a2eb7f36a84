// Games about the filter: how it clogs, and what each way of cleaning it does.
import server/scenarios
import ../main { expect_in_order, transcript }
import ../players { patient_start }

with scenarios

test "a vacuuming leaves a filter slow, and a rinse in tank water clears it" {
  output =
    transcript("feed 20, next 7, vacuum, rinse, rinse sponge, rinse tank, look, vacuum, next")
  expect_in_order(output, [
    """
        vacuum          a quick tidy of the gravel and the glass
        rinse tank|tap  wash the filter sponge, in tank water or under the tap
        scrub           a thorough cleaning: new water, and everything like new
      """,
    """
      4 days go by.
      == Day 5 of 42 == $20, 4 strips, 120 pinches of food
      The glass is spotless, and the gravel is thick with rotting muck. The filter
      sponge is white. The filter is running slowly.
          There are no fish.

      You vacuum the gravel and wipe the glass.

      Try rinse tank, or rinse tap.

      Try rinse tank, or rinse tap.

      You squeeze the sponge out in a bucket of tank water, and refill.

      == Day 5 of 42 == $20, 4 strips, 120 pinches of food
      The glass is spotless, and the gravel is grubby. The filter sponge is white.
          There are no fish.

      You vacuum the gravel and wipe the glass. The filter can wait.
      """,
    """
           changed water │    1│ 3: up to 30%
      vacuumed, SCRUBBED │    v│
           rinsed sponge │    r│ T: tap
                  tested │     │
                         ├─────┤
             filter flow │███▄█│ █ full
      """,
    """
      Went out                          169.604
        water changes            6.110
        vacuuming              146.684
        rinsing                 16.810
      Still in the tank                  70.436
        ammonia                 55.755
        nitrite                  0.404
        nitrate                  0.011
        ammonia eaters           0.035
        nitrite eaters           0.018
        muck                     8.179
        sludge                   6.034
      """,
  ])

  expect not output.contains("Sludge slowed")
}

test "skipping stops as the filter clogs, and a trickle takes more than one tank rinse" {
  output = transcript(
    "feed 200, next, next 5, next 3, r tank, look, rinse tap, rinse tank, look, next, quit"
  )

  expect_in_order(output, [
    """
      1 day goes by.
      == Day 3 of 42 == $20, 4 strips, 0 pinches of food
      The glass is spotless, and the gravel is thick with rotting muck. The filter
      sponge is white. The filter is down to a trickle.
          There are no fish.

      3 days go by.
      """,
    """
      You squeeze the sponge out in a bucket of tank water, and refill. The filter
      is running slowly.
      """,
    """
      You run the sponge under the tap. It smells of chlorine.

      You squeeze the sponge out in a bucket of tank water, and refill.
      """,
    """
           changed water │     2│ 3: up to 30%
      vacuumed, SCRUBBED │      │
           rinsed sponge │     T│ T: tap
                  tested │      │
                         ├──────┤
             filter flow │▄▁▁▁▁█│ █ full
      """,
    """
      Went out                          144.623
        water changes           49.351
        rinsing                 95.272
      Still in the tank                 455.425
        ammonia                239.749
        nitrite                  0.050
        ammonia eaters           0.006
        nitrite eaters           0.006
        muck                   204.834
        sludge                  10.780
      """,
  ])
}

test "sludge is blamed for one slow night, and not before it has passed" {
  (ending, lesson) = each(
    (", next", "  - Sludge slowed the filter, so less food reached the bacteria.\n"),
    ("", ""),
    (", vacuum", ""),
  )

  output = transcript("buy moonveil, feed 50, next, next 5, next 5, next 5{ending}")
  expect_in_order(output, [
    "The filter is running slowly.",
    "    bacteria.\n{lesson}  - On the night of day 3, ammonia killed Opal.\n",
  ])
}

test "a rinse under the tap kills fish, and the lessons say why" {
  output = transcript(
    patient_start
      + ", next 4, rinse tap, feed, next 1, buy moonveil, change 50, feed, next 7, change 50, "
      + "feed, next 6, change 50, buy food, feed, next 5, change 50, feed, next 4, feed, next 3, "
      + "change 50, feed, next 2"
  )

  expect_in_order(output, [
    """
           rinsed sponge │                                  T       │ T: tap
                  tested │                                          │
                         ├──────────────────────────────────────────┤
             filter flow │█████████████████████████████████▄███████▄│ █ full
      """,
    "rinsing                 36.597",
    """
        - On day 35 the tap's chlorine killed 15.6 mg of bacteria. Tank water would
          have spared most of them.
        - On the night of day 38, ammonia killed Opal.
        - On the night of day 39, ammonia killed Ash and Cinder.

      YOU WON 1 OF 3 STARS
      """,
  ])
}

test "a scrub brings the ammonia back, and the lessons say why" {
  output = transcript(
    "feed 2, next 7, feed 2, next 7, feed 2, next 7, rinse tank, feed 2, next 7, "
      + "buy 2 emberfins, feed, next 3, scrub, feed, next, test, next, feed, next, test, feed, "
      + "next, feed, next, feed, next"
  )

  expect_in_order(output, [
    "Everything goes into buckets. You scour the glass, boil the gravel, and run",
    """
      == Day 27 of 42 == $27, 2 strips, 142 pinches of food
      The glass is spotless, and the gravel is clean. The filter sponge is white.
        ! Ash and Cinder the emberfins are darting and scraping on the stones,
            gills red and sore.
      """,
    "vacuumed, SCRUBBED │                      S     │",
    """
                 AMMONIA │                          ▂█│ 1.19 mg/L
               peak 1.19 │          ▁▃▄▅▆▅▄▁       ▃██│
               on day 28 │      ▁▃▅▇████████▃     ▅███│
                         │ ▁▃▄▆▇█████████████▆  ▆▆████│ 0
         harmful to most │········━━━━━━━━━━·······━━━│ 0.5 or more
        to delicate fish │·····━━━━━━━━━━━━━━·····━━━━│ 0.25 or more
                         ├────────────────────────────┤
          ammonia eaters │                   ▁▂▄      │ 4.0 mg
                         │          ▁▁▁▂▂▃▄▅▇███    ▁▁│ 0
      """,
    "scrubbing               43.704",
    """
        - On day 23 you scrubbed away 3.6 mg of bacteria, all but a trace. The brown
          slime on the sponge was what kept the water safe.
      """,
  ])
}
