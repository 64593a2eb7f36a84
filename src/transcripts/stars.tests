// Finished games: the stars, the reasons given for losing them, and the tip that wins the third.
import server/scenarios
import ../main { expect_in_order, transcript }
import ../players { fishless_start, patient_start }

with scenarios

test "a patient game wins every star, with its slow filter rinsed in tank water" {
  output = transcript(
    patient_start
      + ", next 4, rinse tank, feed, next 1, buy moonveil, feed, next 7, buy food, feed, "
      + "next 4, rinse tank, feed, next 2"
  )

  expect_in_order(output, [
    """
      2 days go by.
      == Day 41 of 42 == $2, 4 strips, 172 pinches of food
      The glass is furred with green, and the gravel is grubby. The filter sponge is
      brown and slimy. The filter is running slowly. The greenery is turning into a
      """,
    """
           rinsed sponge │                                  r     r │ T: tap
                  tested │                                          │
                         ├──────────────────────────────────────────┤
             filter flow │█████████████████████████████████▄█████▄██│ █ full
      """,
    """
      Went out                            205.139
        water changes          157.542
        rinsing                 34.766
        gas from the gravel     12.831
      Still in the tank                   939.197
        nitrate                126.398
        ammonia eaters          16.058
        nitrite eaters          15.164
        fish                   220.000
        muck                    71.268
        sludge                  12.900
      """,
    """
      YOU WON 3 OF 3 STARS
        ★ won     Every fish on your wish list has lived in the tank for a week.
        ★ won     You kept fish for a week or more, and none died.
        ★ won     Your fish could go another week on food alone, with no distress.
      You tell the woman at the shop. "You don't keep fish," she says. "You keep
      bacteria." She means it as praise.
      """,
  ])
}

test "a wish list that's never fed wins no stars" {
  shopping = "buy 3 glimmerpips, buy 2 mudwhiskers, buy 2 emberfins, buy moonveil"
  output = transcript("{"next 7, ".repeat(5)}{shopping}, next 7, next")
  verdict = """
    YOU WON 0 OF 3 STARS
      ☆ missed  Every fish on your wish list has lived in the tank for a week.
      ☆ missed  You kept fish for a week or more, and none died.
      ☆ missed  Your fish could go another week on food alone, with no distress.
    Starving on the last morning, and so not counted: Pip, Dot, Fizz, Barnaby,
    Mabel, Ash, Cinder and Opal.
    You tell the woman at the shop. "Nearly everyone's first tank goes like that,"
    she says. "Now you know why."

    """
  expect output.ends_with(verdict)
}

test "with no rinse, fish in distress on the last morning lose the third star" {
  output = transcript(
    patient_start
      + ", next 4, feed, next 1, buy moonveil, feed, next 7, buy food, feed, next 4, feed, next 1"
  )

  expect_in_order(output, [
    """
      3 days go by.
      == Day 35 of 42 == $11, 4 strips, 58 pinches of food
      There's a green haze on the glass, and the gravel is grubby. The filter sponge
      is brown and slimy. The filter is running slowly. The greenery is turning into
      """,
    """
      3 days go by.
      The woman at the shop has a tip. "Your filter will go on clogging after the
      holidays. Rinse the sponge in tank water on day 42, even if it isn't slow."
      == Day 42 of 42 == $2, 4 strips, 157 pinches of food
      The glass is furred with green, and the gravel is grubby. The filter sponge is
      brown and slimy. The filter is down to a trickle. The greenery is turning into
      """,
    "filter flow │█████████████████████████████████▄▄▄▄▄▄▄▁▁│ █ full",
    """
      YOU WON 2 OF 3 STARS
        ★ won     Every fish on your wish list has lived in the tank for a week.
        ★ won     You kept fish for a week or more, and none died.
        ☆ missed  Your fish could go another week on food alone, with no distress.
      In distress on the last morning: Ash, Cinder and Opal.
      You tell the woman at the shop. "Not bad at all," she says. "You're very
      nearly a fishkeeper."
      """,
  ])
}

test "a fish that has got over its distress by the last morning wins the third star" {
  typed = "{"next 7, ".repeat(3)}buy 2 plants, buy glimmerpip, feed, next 7, feed, next 7, "
    + "feed, next 3, feed 30, next, feed, next, next, feed, next"
  verdict = """
    YOU WON 2 OF 3 STARS
      ☆ missed  Every fish on your wish list has lived in the tank for a week.
      ★ won     You kept fish for a week or more, and none died.
      ★ won     Your fish could go another week on food alone, with no distress.
    You tell the woman at the shop. "Not bad at all," she says. "You're very
    nearly a fishkeeper."

    """
  expect transcript(typed).ends_with(verdict)
}

test "a hungry fish that hides on the last morning would starve in the extra week" {
  output = transcript(
    "next 7, next 7, next 7, next 7, next 4, buy glimmerpip, feed, next 3, feed, next 2, "
      + "next 4, change 60, next"
  )

  expect_in_order(output, [
    """
      You siphon off 60% of the water, and refill. The fish bolt for cover.

      The holidays are over.
      """,
    """
      YOU WON 1 OF 3 STARS
        ☆ missed  Every fish on your wish list has lived in the tank for a week.
        ★ won     You kept fish for a week or more, and none died.
        ☆ missed  Your fish could go another week on food alone, with no distress.
      On food alone, Pip would suffer from hunger after 1 night.
      You tell the woman at the shop. "It's a start," she says. "Next time, let the
      filter set the pace."
      """,
  ])
}

test "vacuuming in place of a rinse only puts the trouble off until the extra week" {
  output = transcript(
    patient_start
      + ", next 3, vacuum, feed, next 1, buy moonveil, feed, next 6, buy food, feed, next 3, "
      + "vacuum, feed, next 1"
  )

  expect_in_order(output, [
    """
      You vacuum the gravel and wipe the glass.

      You drop in 11 pinches. Every flake is eaten.
      """,
    """
      YOU WON 2 OF 3 STARS
        ★ won     Every fish on your wish list has lived in the tank for a week.
        ★ won     You kept fish for a week or more, and none died.
        ☆ missed  Your fish could go another week on food alone, with no distress.
      On food alone, Ash would suffer from ammonia after 3 nights. Sludge would be
      slowing the filter by then.
      You tell the woman at the shop. "Not bad at all," she says. "You're very
      nearly a fishkeeper."
      """,
  ])
}

test "the verdict names nitrate, if that's what the extra week would bring" {
  output = transcript(
    "feed 2, next 7, feed 2, next 7, feed 2, next 7, rinse tank, feed 2, next 7, feed 2, "
      + "next 7, rinse tank, feed 2, next 7, buy 3 moonveils, feed, next 7, feed, next 7, "
      + "rinse tank, test, feed, next 7, feed, next 7"
  )

  expect_in_order(output, [
    """
                 NITRATE │                                          │ 20.00 mg/L
               peak 6.32 │                                          │
               on day 42 │                                        ▁▂│
      """,
    """
      YOU WON 1 OF 3 STARS
        ☆ missed  Every fish on your wish list has lived in the tank for a week.
        ★ won     You kept fish for a week or more, and none died.
        ☆ missed  Your fish could go another week on food alone, with no distress.
      On food alone, Opal would suffer from nitrate after 6 nights. Sludge would be
      slowing the filter by then.
      """,
  ])
}

test "the verdict names nitrite, if that's what the extra week would bring" {
  output = transcript(
    "next 7, next 7, next 7, feed 5, next 7, feed 5, next 7, rinse tank, feed 5, next 7, "
      + "change 100, buy 2 mudwhiskers, rinse tank, feed, next 7, change 50, feed, next 7, "
      + "change 50, feed, next 7, change 50, feed, next 7"
  )

  expect_in_order(output, [
    """
        ! Barnaby and Mabel the mudwhiskers are gasping at the surface, gills
            turning brown.
      """,
    """
      YOU WON 1 OF 3 STARS
        ☆ missed  Every fish on your wish list has lived in the tank for a week.
        ★ won     You kept fish for a week or more, and none died.
        ☆ missed  Your fish could go another week on food alone, with no distress.
      On food alone, Barnaby would suffer from nitrite after 1 night. Sludge would
      be slowing the filter by then.
      """,
  ])
}

const last_rinse_tip = """
  The woman at the shop has a tip. "Your filter will go on clogging after the
  holidays. Rinse the sponge in tank water on day 42, even if it isn't slow."
  """

test "a game that heeds the tip on day 42 wins every star, and sludge isn't blamed" {
  output = transcript(
    fishless_start + ", next 6, rinse tank, feed, next 4, look, rinse tank, feed, next 1"
  )

  expect_in_order(output, [
    "4 days go by.\n{last_rinse_tip}\n== Day 42 of 42 == $2, 4 strips, 144 pinches of food\n",
    // A look doesn't repeat the tip.
    ".\n\n== Day 42 of 42 == $2, 4 strips, 144 pinches of food\n",
    "filter flow │██████████▄████▄████▄████▄████▄█████▄█████│ █ full",
    // The filter was always rinsed before bed, so no lesson on sludge comes before the stars.
    """
      safely grows
          bacteria.

      YOU WON 3 OF 3 STARS
      """,
  ])
}

test "a player who skips the last rinse was warned, and is told that sludge lost the star" {
  output = transcript(fishless_start + ", next 7, rinse tank, feed, next 5")
  expect_in_order(output, [
    "a proper scrub.\"\n{last_rinse_tip}\n== Day 36 of 42 == $14, 4 strips, 234 pinches of food\n",
    "5 days go by.\nThe holidays are over.\n",
    """
        ☆ missed  Your fish could go another week on food alone, with no distress.
      On food alone, Ash would suffer from ammonia after 6 nights. Sludge would be
      slowing the filter by then.
      You tell the woman at the shop. "Not bad at all," she says. "You're very
      """,
  ])
}

test "an empty tank gets the tip too, and a filter that's only new isn't said to be slow" {
  output = transcript(
    "{"next 7, ".repeat(5)}look, buy 2 mudwhiskers, feed, next{", change 50, feed, next".repeat(6)}"
  )

  expect_in_order(output, [
    "{last_rinse_tip}\n== Day 36 of 42 == $45, 4 strips, 200 pinches of food\n",
    "There are no fish.\n\n== Day 36 of 42",
    "\n\n{last_rinse_tip}\n== Day 42 of 42 == $39, 4 strips, 176 pinches of food\n",
    "On food alone, Barnaby would suffer from ammonia after 2 nights.\nYou tell the woman",
  ])
}
