// These tests run the real main on a simulated machine.
import server/scenarios { becomes_true, run_command, start_command }
import ./helpers { one_line }
import ./players { fishless_start, patient_start }

with scenarios

fn with_game(scene: fn()) { scenarios.run(main, autostart: false, scene) }

// All that the program prints when these commands, which are split by commas, are its input.
pub fn transcript(typed: Str) -> Text {
  var output = ""
  with_game(() => {
    output = run_command("", input: "{typed.replace(", ", "\n")}\n").stdout
  })

  output
}

// Finds each passage after the one before.
pub fn expect_in_order(output: Str, passages: [Str]) {
  var rest = output
  for passage in passages {
    expect rest.contains(passage)
    rest = rest.cut_text(passage).1 else panic("it was just found")
  }
}

test "each line is answered before the next is read, and quit ends the game" {
  with_game(() => {
    game = start_command("", has_terminal: true)
    expect becomes_true(1s, () => game.terminal_output().contains("== Day 1 of 42"))
    game.type_text("next\n")
    expect becomes_true(1s, () => game.terminal_output().contains("== Day 2 of 42"))
    game.type_text("quit\n")
    expect game.wait_for_exit(1s) == 0
  })
}

test "blank lines are ignored, and bytes that aren't text are an unknown command" {
  with_game(() => {
    result = run_command("", input: concat(["\n \r\n", [0xff, 0], "\nnext"]))
    expect result.exit_code == 0 and result.stderr == ""
    expect result.stdout.count("I don't know that one") == 1
    expect result.stdout.contains("== Day 2 of 42")
  })
}

test "the program takes no arguments" {
  with_game(() => {
    expect run_command("--help").stdout.contains("usage")
    expect run_command("x").exit_code == 2
  })
}

test "the chart comes at the end, however the game ends" {
  ending = each("", ", quit, feed 1", ", next 99".repeat(7))
  output = transcript("feed 5, next 3{ending}")
  (game, some(review)) = output.cut_text("WHAT YOU COULDN'T SEE") else panic("no review")
  expect not game.contains("mg/L") and review.contains("AMMONIA")
  expect review.contains("STARS") == ending.contains("next")
}

test "the README's careless game warns, then kills, and then says why" {
  output = transcript("buy 5 emberfins{", feed, next".repeat(4)}")
  expect_in_order(one_line(output), [
    "Your wish list is taped to the wall: 3 glimmerpips, 2 mudwhiskers, 2 emberfins and 1 moonveil.",
    "Do as much as you like each day",
    "== Day 4 of 42 ==",
    "! Ash, Cinder, Flint, Scorch and Tinder the emberfins are lying on the gravel",
    "x Ash the emberfin died in the night.",
    "== Day 5 of 42 ==",
    "WHAT YOU COULDN'T SEE",
    "died │ 5│",
    "WHERE THE NITROGEN WENT (mg) Came in 270.032 food 120.000 new fish 150.000",
    "dead fish 150.000",
    "On the night of day 4, ammonia killed Ash, Cinder, Flint, Scorch and Tinder.",
  ])
}

test "a game with no moves has no chart" {
  with_game(() => {
    expect run_command("").stdout.ends_with("nothing to chart.\n")
  })
}

test "the chart marks the water that killed a moonveil as harmful" {
  output = transcript("buy moonveil{", feed 3, change 50, next".repeat(12)}")
  expect output.contains("ammonia killed Opal")
  expect output.contains("━")
}

test "quitting after a water change doesn't pass off clean water as the next morning's" {
  played = "feed 100, next 2, change 100"
  expect transcript("{played}, next").contains("harmful to most │━━━│")

  output = transcript("{played}, quit")
  expect output.contains("harmful to most │━━·│")
  expect one_line(output).contains("You stopped during day 3,")
}

test "the shop says how to save dying fish, and that saves them" {
  output =
    transcript("buy 5 emberfins, {"feed, next, ".repeat(3)}look, change 100, vacuum, look, next")
  dying = """
      ! Ash, Cinder, Flint, Scorch and Tinder the emberfins are lying on the
          gravel with raw red gills, close to death.
    You ring the shop. "No food today, since it turns into ammonia. Change all of
    the water at once, with change 100, and vacuum until the gravel is clean."


    """
  expect output.count(dying) == 3 and output.count("You ring") == 3
  expect output.contains("== Day 5 of 42") and not output.contains("in the night")
}

test "a starving or dying fish that's hiding is said not to eat" {
  output = transcript("buy moonveil, next 6, change 60, next, feed 100, next, change 60, next")
  starving = """
      ! Opal the moonveil is too weak to do more than drift, and starving, and
          won't eat after yesterday's upheaval.

    You drop in 100 pinches. It all sinks into the gravel.
    """
  dying = """
      ! Opal the moonveil is lying on the gravel with raw red gills, close to
          death, and starving, and won't eat after yesterday's upheaval.
    You ring the shop. "No food today, since it turns into ammonia. Change all of
    the water at once, with change 100, and vacuum until the gravel is clean.
    Rinse that sponge too, in tank water." But a starving fish may not survive the
    fast.

    WHAT YOU COULDN'T SEE
    """
  expect output.contains(starving) and output.contains(dying)
  expect output.count("upheaval") == 2 and output.count("You ring") == 1
}

test "skipping stops on a morning when the fish are hiding" {
  output = transcript("buy 2 glimmerpips, feed, change 60, next 5, next")
  mornings = """
    1 day goes by.
    == Day 2 of 42 == $16, 4 strips, 198 pinches of food
    The glass is spotless, and the gravel is clean. The filter sponge is white.
        Pip and Dot the glimmerpips are hiding after yesterday's upheaval, and
          won't eat today.

    == Day 3 of 42 == $16, 4 strips, 198 pinches of food
    """
  expect output.contains(mornings) and output.contains("FISH in trouble │  │")
}

test "a wish list that's never fed wins no stars" {
  shopping = "buy 3 glimmerpips, buy 2 mudwhiskers, buy 2 emberfins, buy moonveil"
  output = transcript("{"next 7, ".repeat(5)}{shopping}, next 7, next")
  verdict = """
    YOU WON 0 OF 3 STARS
      ☆ missed  Every fish on your wish list has lived in the tank for a week.
      ☆ missed  You kept fish for a week or more, and none died.
      ☆ missed  Your fish could go another week on food alone, with no distress.
    Starving on the last morning, and so not counted: Pip, Dot, Fizz, Barnaby,
    Mabel, Ash, Cinder and Opal.
    You tell the woman at the shop. "Nearly everyone's first tank goes like that,"
    she says. "Now you know why."

    """
  expect output.ends_with(verdict)
}

test "a fish that has got over its distress by the last morning wins the third star" {
  typed = "{"next 7, ".repeat(3)}buy 2 plants, buy glimmerpip, feed, next 7, feed, next 7, "
    + "feed, next 3, feed 30, next, feed, next, next, feed, next"
  verdict = """
    YOU WON 2 OF 3 STARS
      ☆ missed  Every fish on your wish list has lived in the tank for a week.
      ★ won     You kept fish for a week or more, and none died.
      ★ won     Your fish could go another week on food alone, with no distress.
    You tell the woman at the shop. "Not bad at all," she says. "You're very
    nearly a fishkeeper."

    """
  expect transcript(typed).ends_with(verdict)
}

test "a change warns if it frightens the old fish, though not the new one" {
  output = transcript("buy glimmerpip, change 30, buy mudwhisker, change 30, next")
  ending = """
    You siphon off 30% of the water, and refill. The fish bolt for cover.

    == Day 2 of 42 == $15, 4 strips, 200 pinches of food
    The glass is spotless, and the gravel is clean. The filter sponge is white.
        Pip the glimmerpip is hiding after yesterday's upheaval, and won't eat
          today.
        Barnaby the mudwhisker is pushing a pebble the length of the tank.
    """
  expect output.contains(ending) and output.count("bolt") == 1
}

test "two emberfins share a short meal, so that neither has to beg" {
  morning = """
    == Day 3 of 42 == $12, 4 strips, 198 pinches of food
    The glass is spotless, and the gravel is clean. The filter sponge is white.
        Ash and Cinder the emberfins are patrolling the front glass, fins
          spread.
    """
  expect transcript("buy 2 emberfins, feed 2, next, next").contains(morning)
}

test "mudwhiskers look pale on the morning after their distress" {
  typed = "buy 5 mudwhiskers, feed, next, feed, next, change 50, next"
  morning = """
    == Day 4 of 42 == $5, 4 strips, 180 pinches of food
    The glass is spotless, and the gravel is clean. The filter sponge is white.
        Barnaby, Mabel, Grub, Humphrey and Doris the mudwhiskers are breathing
          more easily, but still pale.
    """
  expect transcript(typed).contains(morning)
}

test "a vacuuming leaves a filter slow, and a rinse in tank water clears it" {
  output =
    transcript("feed 20, next 7, vacuum, rinse, rinse sponge, rinse tank, look, vacuum, next")
  expect_in_order(output, [
    """
        vacuum          a quick tidy of the gravel and the glass
        rinse tank|tap  wash the filter sponge, in tank water or under the tap
        scrub           a thorough cleaning: new water, and everything like new
      """,
    """
      4 days go by.
      == Day 5 of 42 == $20, 4 strips, 120 pinches of food
      The glass is spotless, and the gravel is thick with rotting muck. The filter
      sponge is white. The filter is running slowly.
          There are no fish.

      You vacuum the gravel and wipe the glass.

      Try rinse tank, or rinse tap.

      Try rinse tank, or rinse tap.

      You squeeze the sponge out in a bucket of tank water, and refill.

      == Day 5 of 42 == $20, 4 strips, 120 pinches of food
      The glass is spotless, and the gravel is grubby. The filter sponge is white.
          There are no fish.

      You vacuum the gravel and wipe the glass. The filter can wait.
      """,
    """
           changed water │    1│ 3: up to 30%
      vacuumed, SCRUBBED │    v│
           rinsed sponge │    r│ T: tap
                  tested │     │
                         ├─────┤
             filter flow │███▄█│ █ full
      """,
    """
      Went out                          169.604
        water changes            6.110
        vacuuming              146.684
        rinsing                 16.810
      Still in the tank                  70.436
        ammonia                 55.755
        nitrite                  0.404
        nitrate                  0.011
        ammonia eaters           0.035
        nitrite eaters           0.018
        muck                     8.179
        sludge                   6.034
      """,
  ])

  expect not output.contains("Sludge slowed")
}

test "skipping stops as the filter clogs, and a trickle takes more than one tank rinse" {
  output = transcript(
    "feed 200, next, next 5, next 3, r tank, look, rinse tap, rinse tank, look, next, quit"
  )

  expect_in_order(output, [
    """
      1 day goes by.
      == Day 3 of 42 == $20, 4 strips, 0 pinches of food
      The glass is spotless, and the gravel is thick with rotting muck. The filter
      sponge is white. The filter is down to a trickle.
          There are no fish.

      3 days go by.
      """,
    """
      You squeeze the sponge out in a bucket of tank water, and refill. The filter
      is running slowly.
      """,
    """
      You run the sponge under the tap. It smells of chlorine.

      You squeeze the sponge out in a bucket of tank water, and refill.
      """,
    """
           changed water │     2│ 3: up to 30%
      vacuumed, SCRUBBED │      │
           rinsed sponge │     T│ T: tap
                  tested │      │
                         ├──────┤
             filter flow │▄▁▁▁▁█│ █ full
      """,
    """
      Went out                          144.623
        water changes           49.351
        rinsing                 95.272
      Still in the tank                 455.425
        ammonia                239.749
        nitrite                  0.050
        ammonia eaters           0.006
        nitrite eaters           0.006
        muck                   204.834
        sludge                  10.780
      """,
  ])
}

test "a tank rinse and a scrub can frighten a fish, and a tap rinse doesn't" {
  output = transcript(
    "buy glimmerpip, change 40, rinse tank, next, change 41, rinse tank, next, rinse tap, "
      + "next, scrub, next"
  )

  expect_in_order(output, [
    """
      You siphon off 40% of the water, and refill.

      You squeeze the sponge out in a bucket of tank water, and refill.

      == Day 2 of 42 == $18, 4 strips, 200 pinches of food
      """,
    """
      You siphon off 41% of the water, and refill.

      You squeeze the sponge out in a bucket of tank water, and refill. The fish
      bolt for cover.
      """,
    """
          Pip the glimmerpip is hiding after yesterday's upheaval, and won't eat
            today.

      You run the sponge under the tap. It smells of chlorine.

      == Day 4 of 42 == $18, 4 strips, 200 pinches of food
      """,
    """
          Pip the glimmerpip is begging at the glass.

      Everything goes into buckets. You scour the glass, boil the gravel, and run
      the sponge under the hot tap until it's white. The tank has never looked
      better. The fish bolt for cover.
      """,
    """
           changed water │56 +│ 3: up to 30%
      vacuumed, SCRUBBED │   S│
           rinsed sponge │rrT │ T: tap
                  tested │    │
                         ├────┤
             filter flow │████│ █ full
      """,
    """
      Went out                          0.022
        rinsing                 0.014
        scrubbing               0.008
      """,
  ])
}

test "with no rinse, fish in distress on the last morning lose the third star" {
  output = transcript(
    patient_start
      + ", next 4, feed, next 1, buy moonveil, feed, next 7, buy food, feed, next 4, feed, next 1"
  )

  expect_in_order(output, [
    """
      3 days go by.
      == Day 35 of 42 == $11, 4 strips, 58 pinches of food
      There's a green haze on the glass, and the gravel is grubby. The filter sponge
      is brown and slimy. The filter is running slowly. The greenery is turning into
      """,
    """
      3 days go by.
      The woman at the shop has a tip. "Your filter will go on clogging after the
      holidays. Rinse the sponge in tank water on day 42, even if it isn't slow."
      == Day 42 of 42 == $2, 4 strips, 157 pinches of food
      The glass is furred with green, and the gravel is grubby. The filter sponge is
      brown and slimy. The filter is down to a trickle. The greenery is turning into
      """,
    "filter flow │█████████████████████████████████▄▄▄▄▄▄▄▁▁│ █ full",
    """
      YOU WON 2 OF 3 STARS
        ★ won     Every fish on your wish list has lived in the tank for a week.
        ★ won     You kept fish for a week or more, and none died.
        ☆ missed  Your fish could go another week on food alone, with no distress.
      In distress on the last morning: Ash, Cinder and Opal.
      You tell the woman at the shop. "Not bad at all," she says. "You're very
      nearly a fishkeeper."
      """,
  ])
}

test "a patient game wins every star, with its slow filter rinsed in tank water" {
  output = transcript(
    patient_start
      + ", next 4, rinse tank, feed, next 1, buy moonveil, feed, next 7, buy food, feed, "
      + "next 4, rinse tank, feed, next 2"
  )

  expect_in_order(output, [
    """
      2 days go by.
      == Day 41 of 42 == $2, 4 strips, 172 pinches of food
      The glass is furred with green, and the gravel is grubby. The filter sponge is
      brown and slimy. The filter is running slowly. The greenery is turning into a
      """,
    """
           rinsed sponge │                                  r     r │ T: tap
                  tested │                                          │
                         ├──────────────────────────────────────────┤
             filter flow │█████████████████████████████████▄█████▄██│ █ full
      """,
    """
      Went out                            205.139
        water changes          157.542
        rinsing                 34.766
        gas from the gravel     12.831
      Still in the tank                   939.197
        nitrate                126.398
        ammonia eaters          16.058
        nitrite eaters          15.164
        fish                   220.000
        muck                    71.268
        sludge                  12.900
      """,
    """
      YOU WON 3 OF 3 STARS
        ★ won     Every fish on your wish list has lived in the tank for a week.
        ★ won     You kept fish for a week or more, and none died.
        ★ won     Your fish could go another week on food alone, with no distress.
      You tell the woman at the shop. "You don't keep fish," she says. "You keep
      bacteria." She means it as praise.
      """,
  ])
}

test "a rinse under the tap kills fish, and the lessons say why" {
  output = transcript(
    patient_start
      + ", next 4, rinse tap, feed, next 1, buy moonveil, change 50, feed, next 7, change 50, "
      + "feed, next 6, change 50, buy food, feed, next 5, change 50, feed, next 4, feed, next 3, "
      + "change 50, feed, next 2"
  )

  expect_in_order(output, [
    """
           rinsed sponge │                                  T       │ T: tap
                  tested │                                          │
                         ├──────────────────────────────────────────┤
             filter flow │█████████████████████████████████▄███████▄│ █ full
      """,
    "rinsing                 36.597",
    """
        - On day 35 the tap's chlorine killed 15.6 mg of bacteria. Tank water would
          have spared most of them.
        - On the night of day 38, ammonia killed Opal.
        - On the night of day 39, ammonia killed Ash and Cinder.

      YOU WON 1 OF 3 STARS
      """,
  ])
}

test "vacuuming in place of a rinse only puts the trouble off until the extra week" {
  output = transcript(
    patient_start
      + ", next 3, vacuum, feed, next 1, buy moonveil, feed, next 6, buy food, feed, next 3, "
      + "vacuum, feed, next 1"
  )

  expect_in_order(output, [
    """
      You vacuum the gravel and wipe the glass.

      You drop in 11 pinches. Every flake is eaten.
      """,
    """
      YOU WON 2 OF 3 STARS
        ★ won     Every fish on your wish list has lived in the tank for a week.
        ★ won     You kept fish for a week or more, and none died.
        ☆ missed  Your fish could go another week on food alone, with no distress.
      On food alone, Ash would suffer from ammonia after 3 nights. Sludge would be
      slowing the filter by then.
      You tell the woman at the shop. "Not bad at all," she says. "You're very
      nearly a fishkeeper."
      """,
  ])
}

test "a hungry fish that hides on the last morning would starve in the extra week" {
  output = transcript(
    "next 7, next 7, next 7, next 7, next 4, buy glimmerpip, feed, next 3, feed, next 2, "
      + "next 4, change 60, next"
  )

  expect_in_order(output, [
    """
      You siphon off 60% of the water, and refill. The fish bolt for cover.

      The holidays are over.
      """,
    """
      YOU WON 1 OF 3 STARS
        ☆ missed  Every fish on your wish list has lived in the tank for a week.
        ★ won     You kept fish for a week or more, and none died.
        ☆ missed  Your fish could go another week on food alone, with no distress.
      On food alone, Pip would suffer from hunger after 1 night.
      You tell the woman at the shop. "It's a start," she says. "Next time, let the
      filter set the pace."
      """,
  ])
}

test "the shop names the water change that saves a moonveil, which two halves don't" {
  (change, morning) = each(
    ("change 100", "Opal the moonveil is hiding after yesterday's upheaval"),
    ("change 50, change 50", "x Opal the moonveil died in the night."),
  )

  output = transcript(
    "buy moonveil, buy 2 emberfins, feed, next, feed, next, feed, next, {change}, vacuum, next"
  )

  expect_in_order(output, [
    """
      You ring the shop. "No food today, since it turns into ammonia. Change all of
      the water at once, with change 100, and vacuum until the gravel is clean."
      """,
    morning,
  ])
}

test "the empty ration of a day when the fish hid isn't repeated" {
  output = transcript("buy 3 glimmerpips, change 60, feed, next, feed, next 7, feed, next 3")
  expect_in_order(output, [
    """
      No fish wants food now. To drop some in anyway, say how much, as in feed 2.

      1 day goes by.
      == Day 3 of 42 == $14, 4 strips, 197 pinches of food
      """,
    """
      3 days go by.
      == Day 6 of 42 == $14, 4 strips, 188 pinches of food
      The glass is spotless, and the gravel is clean. The filter sponge is white.
          Pip, Dot and Fizz the glimmerpips are riding the filter's current, over
            and over.
      """,
  ])
}

test "no day is skipped while one fish hides, though another has eaten" {
  output = transcript(
    "buy moonveil, change 60, next, buy glimmerpip, feed, next 4, feed, next 2, feed, next 2"
  )

  expect_in_order(output, [
    """
      You drop in 1 pinch. Every flake is eaten.

      1 day goes by.
      == Day 3 of 42 == $6, 4 strips, 199 pinches of food
      """,
    "1 day goes by.\n== Day 4 of 42 == $6, 4 strips, 194 pinches of food\n",
    "1 day goes by.\n== Day 5 of 42 == $6, 4 strips, 189 pinches of food\n",
  ])
}

test "sludge is blamed for one slow night, and not before it has passed" {
  (ending, lesson) = each(
    (", next", "  - Sludge slowed the filter, so less food reached the bacteria.\n"),
    ("", ""),
    (", vacuum", ""),
  )

  output = transcript("buy moonveil, feed 50, next, next 5, next 5, next 5{ending}")
  expect_in_order(output, [
    "The filter is running slowly.",
    "    bacteria.\n{lesson}  - On the night of day 3, ammonia killed Opal.\n",
  ])
}

const last_rinse_tip = """
  The woman at the shop has a tip. "Your filter will go on clogging after the
  holidays. Rinse the sponge in tank water on day 42, even if it isn't slow."
  """

test "a player who skips the last rinse was warned, and is told that sludge lost the star" {
  output = transcript(fishless_start + ", next 7, rinse tank, feed, next 5")
  expect_in_order(output, [
    "a proper scrub.\"\n{last_rinse_tip}\n== Day 36 of 42 == $14, 4 strips, 234 pinches of food\n",
    "5 days go by.\nThe holidays are over.\n",
    """
        ☆ missed  Your fish could go another week on food alone, with no distress.
      On food alone, Ash would suffer from ammonia after 6 nights. Sludge would be
      slowing the filter by then.
      You tell the woman at the shop. "Not bad at all," she says. "You're very
      """,
  ])
}

test "a game that heeds the tip on day 42 wins every star, and sludge isn't blamed" {
  output = transcript(
    fishless_start + ", next 6, rinse tank, feed, next 4, look, rinse tank, feed, next 1"
  )

  expect_in_order(output, [
    "4 days go by.\n{last_rinse_tip}\n== Day 42 of 42 == $2, 4 strips, 144 pinches of food\n",
    // A look doesn't repeat the tip.
    ".\n\n== Day 42 of 42 == $2, 4 strips, 144 pinches of food\n",
    "filter flow │██████████▄████▄████▄████▄████▄█████▄█████│ █ full",
    // The filter was always rinsed before bed, so no lesson on sludge comes before the stars.
    """
      safely grows
          bacteria.

      YOU WON 3 OF 3 STARS
      """,
  ])
}

test "an empty tank gets the tip too, and a filter that's only new isn't said to be slow" {
  output = transcript(
    "{"next 7, ".repeat(5)}look, buy 2 mudwhiskers, feed, next{", change 50, feed, next".repeat(6)}"
  )

  expect_in_order(output, [
    "{last_rinse_tip}\n== Day 36 of 42 == $45, 4 strips, 200 pinches of food\n",
    "There are no fish.\n\n== Day 36 of 42",
    "\n\n{last_rinse_tip}\n== Day 42 of 42 == $39, 4 strips, 176 pinches of food\n",
    "On food alone, Barnaby would suffer from ammonia after 2 nights.\nYou tell the woman",
  ])
}

test "a peak that's just under a limit doesn't read as reaching it" {
  output = transcript("feed 51, next")
  expect_in_order(output, [
    """
                 AMMONIA │▅│ 0.50 mg/L
               peak 0.45 │█│
                on day 1 │█│
                         │█│ 0
         harmful to most │·│ 0.5 or more
        to delicate fish │━│ 0.25 or more
                         ├─┤
          ammonia eaters │ │ 4.0 mg
      """,
    "NITRITE │ │ 0.40 mg/L\n         peak 0.00 │ │\n",
    "NITRATE │ │ 20.00 mg/L\n         peak 0.00 │ │\n",
  ])
}
