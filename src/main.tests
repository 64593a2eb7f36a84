// These tests run the real main on a simulated machine.
import server/scenarios { becomes_true, run_command, start_command }
import ./helpers { one_line }

with scenarios

fn with_game(scene: fn()) { scenarios.run(main, autostart: false, scene) }

// All that the program prints when these commands, which are split by commas, are its input.
pub fn transcript(typed: Str) -> Text {
  var output = ""
  with_game(() => {
    output = run_command("", input: "{typed.replace(", ", "\n")}\n").stdout
  })

  output
}

// Finds each passage after the one before.
pub fn expect_in_order(output: Str, passages: [Str]) {
  var rest = output
  for passage in passages {
    expect rest.contains(passage)
    rest = rest.cut_text(passage).1 else panic("it was just found")
  }
}

test "each line is answered before the next is read, and quit ends the game" {
  with_game(() => {
    game = start_command("", has_terminal: true)
    expect becomes_true(1s, () => game.terminal_output().contains("== Day 1 of 42"))
    game.type_text("next\n")
    expect becomes_true(1s, () => game.terminal_output().contains("== Day 2 of 42"))
    game.type_text("quit\n")
    expect game.wait_for_exit(1s) == 0
  })
}

test "blank lines are ignored, and bytes that aren't text are an unknown command" {
  with_game(() => {
    result = run_command("", input: concat(["\n \r\n", [0xff, 0], "\nnext"]))
    expect result.exit_code == 0 and result.stderr == ""
    expect result.stdout.count("I don't know that one") == 1
    expect result.stdout.contains("== Day 2 of 42")
  })
}

test "the program takes no arguments" {
  with_game(() => {
    expect run_command("--help").stdout.contains("usage")
    expect run_command("x").exit_code == 2
  })
}

test "the chart comes at the end, however the game ends" {
  ending = each("", ", quit, feed 1", ", next 99".repeat(7))
  output = transcript("feed 5, next 3{ending}")
  (game, some(review)) = output.cut_text("WHAT YOU COULDN'T SEE") else panic("no review")
  expect not game.contains("mg/L") and review.contains("AMMONIA")
  expect review.contains("STARS") == ending.contains("next")
}

test "the README's careless game warns, then kills, and then says why" {
  output = transcript("buy 5 emberfins{", feed, next".repeat(4)}")
  expect_in_order(one_line(output), [
    "Your wish list is taped to the wall: 3 glimmerpips, 2 mudwhiskers, 2 emberfins and 1 moonveil.",
    "Do as much as you like each day",
    "== Day 4 of 42 ==",
    "! Ash, Cinder, Flint, Scorch and Tinder the emberfins are lying on the gravel",
    "x Ash the emberfin died in the night.",
    "== Day 5 of 42 ==",
    "WHAT YOU COULDN'T SEE",
    "died │ 5│",
    "WHERE THE NITROGEN WENT (mg) Came in 270.032 food 120.000 new fish 150.000",
    "dead fish 150.000",
    "On the night of day 4, ammonia killed Ash, Cinder, Flint, Scorch and Tinder.",
  ])
}

test "a game with no moves has no chart" {
  with_game(() => {
    expect run_command("").stdout.ends_with("nothing to chart.\n")
  })
}

test "the chart marks the water that killed a moonveil as harmful" {
  output = transcript("buy moonveil{", feed 3, change 50, next".repeat(12)}")
  expect output.contains("ammonia killed Opal")
  expect output.contains("━")
}

test "quitting after a water change doesn't pass off clean water as the next morning's" {
  played = "feed 100, next 2, change 100"
  expect transcript("{played}, next").contains("harmful to most │━━━│")

  output = transcript("{played}, quit")
  expect output.contains("harmful to most │━━·│")
  expect one_line(output).contains("You stopped during day 3,")
}

test "the shop says how to save dying fish, and that saves them" {
  output =
    transcript("buy 5 emberfins, {"feed, next, ".repeat(3)}look, change 100, vacuum, look, next")
  dying = """
      ! Ash, Cinder, Flint, Scorch and Tinder the emberfins are lying on the
          gravel with raw red gills, close to death.
    You ring the shop. "No food today, since it turns into ammonia. Change all of
    the water at once, with change 100, and vacuum until the gravel is clean."


    """
  expect output.count(dying) == 3 and output.count("You ring") == 3
  expect output.contains("== Day 5 of 42") and not output.contains("in the night")
}

test "a starving or dying fish that's hiding is said not to eat" {
  output = transcript("buy moonveil, next 6, change 60, next, feed 100, next, change 60, next")
  starving = """
      ! Opal the moonveil is too weak to do more than drift, and starving, and
          won't eat after yesterday's upheaval.

    You drop in 100 pinches. It all sinks into the gravel.
    """
  dying = """
      ! Opal the moonveil is lying on the gravel with raw red gills, close to
          death, and starving, and won't eat after yesterday's upheaval.
    You ring the shop. "No food today, since it turns into ammonia. Change all of
    the water at once, with change 100, and vacuum until the gravel is clean.
    Rinse that sponge too, in tank water." But a starving fish may not survive the
    fast.

    WHAT YOU COULDN'T SEE
    """
  expect output.contains(starving) and output.contains(dying)
  expect output.count("upheaval") == 2 and output.count("You ring") == 1
}

test "skipping stops on a morning when the fish are hiding" {
  output = transcript("buy 2 glimmerpips, feed, change 60, next 5, next")
  mornings = """
    1 day goes by.
    == Day 2 of 42 == $16, 4 strips, 198 pinches of food
    The glass is spotless, and the gravel is clean. The filter sponge is white.
        Pip and Dot the glimmerpips are hiding after yesterday's upheaval, and
          won't eat today.

    == Day 3 of 42 == $16, 4 strips, 198 pinches of food
    """
  expect output.contains(mornings) and output.contains("FISH in trouble │  │")
}

test "a change warns if it frightens the old fish, though not the new one" {
  output = transcript("buy glimmerpip, change 30, buy mudwhisker, change 30, next")
  ending = """
    You siphon off 30% of the water, and refill. The fish bolt for cover.

    == Day 2 of 42 == $15, 4 strips, 200 pinches of food
    The glass is spotless, and the gravel is clean. The filter sponge is white.
        Pip the glimmerpip is hiding after yesterday's upheaval, and won't eat
          today.
        Barnaby the mudwhisker is pushing a pebble the length of the tank.
    """
  expect output.contains(ending) and output.count("bolt") == 1
}

test "two emberfins share a short meal, so that neither has to beg" {
  morning = """
    == Day 3 of 42 == $12, 4 strips, 198 pinches of food
    The glass is spotless, and the gravel is clean. The filter sponge is white.
        Ash and Cinder the emberfins are patrolling the front glass, fins
          spread.
    """
  expect transcript("buy 2 emberfins, feed 2, next, next").contains(morning)
}

test "mudwhiskers look pale on the morning after their distress" {
  typed = "buy 5 mudwhiskers, feed, next, feed, next, change 50, next"
  morning = """
    == Day 4 of 42 == $5, 4 strips, 180 pinches of food
    The glass is spotless, and the gravel is clean. The filter sponge is white.
        Barnaby, Mabel, Grub, Humphrey and Doris the mudwhiskers are breathing
          more easily, but still pale.
    """
  expect transcript(typed).contains(morning)
}

test "a tank rinse and a scrub can frighten a fish, and a tap rinse doesn't" {
  output = transcript(
    "buy glimmerpip, change 40, rinse tank, next, change 41, rinse tank, next, rinse tap, "
      + "next, scrub, next"
  )

  expect_in_order(output, [
    """
      You siphon off 40% of the water, and refill.

      You squeeze the sponge out in a bucket of tank water, and refill.

      == Day 2 of 42 == $18, 4 strips, 200 pinches of food
      """,
    """
      You siphon off 41% of the water, and refill.

      You squeeze the sponge out in a bucket of tank water, and refill. The fish
      bolt for cover.
      """,
    """
          Pip the glimmerpip is hiding after yesterday's upheaval, and won't eat
            today.

      You run the sponge under the tap. It smells of chlorine.

      == Day 4 of 42 == $18, 4 strips, 200 pinches of food
      """,
    """
          Pip the glimmerpip is begging at the glass.

      Everything goes into buckets. You scour the glass, boil the gravel, and run
      the sponge under the hot tap until it's white. The tank has never looked
      better. The fish bolt for cover.
      """,
    """
           changed water │56 +│ 3: up to 30%
      vacuumed, SCRUBBED │   S│
           rinsed sponge │rrT │ T: tap
                  tested │    │
                         ├────┤
             filter flow │████│ █ full
      """,
    """
      Went out                          0.022
        rinsing                 0.014
        scrubbing               0.008
      """,
  ])
}

test "the shop names the water change that saves a moonveil, which two halves don't" {
  (change, morning) = each(
    ("change 100", "Opal the moonveil is hiding after yesterday's upheaval"),
    ("change 50, change 50", "x Opal the moonveil died in the night."),
  )

  output = transcript(
    "buy moonveil, buy 2 emberfins, feed, next, feed, next, feed, next, {change}, vacuum, next"
  )

  expect_in_order(output, [
    """
      You ring the shop. "No food today, since it turns into ammonia. Change all of
      the water at once, with change 100, and vacuum until the gravel is clean."
      """,
    morning,
  ])
}

test "the empty ration of a day when the fish hid isn't repeated" {
  output = transcript("buy 3 glimmerpips, change 60, feed, next, feed, next 7, feed, next 3")
  expect_in_order(output, [
    """
      No fish wants food now. To drop some in anyway, say how much, as in feed 2.

      1 day goes by.
      == Day 3 of 42 == $14, 4 strips, 197 pinches of food
      """,
    """
      3 days go by.
      == Day 6 of 42 == $14, 4 strips, 188 pinches of food
      The glass is spotless, and the gravel is clean. The filter sponge is white.
          Pip, Dot and Fizz the glimmerpips are riding the filter's current, over
            and over.
      """,
  ])
}

test "no day is skipped while one fish hides, though another has eaten" {
  output = transcript(
    "buy moonveil, change 60, next, buy glimmerpip, feed, next 4, feed, next 2, feed, next 2"
  )

  expect_in_order(output, [
    """
      You drop in 1 pinch. Every flake is eaten.

      1 day goes by.
      == Day 3 of 42 == $6, 4 strips, 199 pinches of food
      """,
    "1 day goes by.\n== Day 4 of 42 == $6, 4 strips, 194 pinches of food\n",
    "1 day goes by.\n== Day 5 of 42 == $6, 4 strips, 189 pinches of food\n",
  ])
}

test "a peak that's just under a limit doesn't read as reaching it" {
  output = transcript("feed 51, next")
  expect_in_order(output, [
    """
                 AMMONIA │▅│ 0.50 mg/L
               peak 0.45 │█│
                on day 1 │█│
                         │█│ 0
         harmful to most │·│ 0.5 or more
        to delicate fish │━│ 0.25 or more
                         ├─┤
          ammonia eaters │ │ 4.0 mg
      """,
    "NITRITE │ │ 0.40 mg/L\n         peak 0.00 │ │\n",
    "NITRATE │ │ 20.00 mg/L\n         peak 0.00 │ │\n",
  ])
}
