// These tests run the real main on a simulated machine.
import server/scenarios { becomes_true, run_command, start_command }

fn with_game(scene: fn()) { scenarios.run(main, autostart: false, scene) }

test "each line is answered before the next is read, and quit ends the game" with scenarios {
  with_game(() => {
    game = start_command("", has_terminal: true)
    expect becomes_true(1s, () => game.terminal_output().contains("== Day 1 of 42"))
    game.type_text("next\n")
    expect becomes_true(1s, () => game.terminal_output().contains("== Day 2 of 42"))
    game.type_text("quit\n")
    expect game.wait_for_exit(1s) == 0
  })
}

test "blank lines are ignored, and bytes that aren't text are an unknown command" with scenarios {
  with_game(() => {
    result = run_command("", input: concat(["\n \r\n", [0xff, 0], "\nnext"]))
    expect result.exit_code == 0 and result.stderr == ""
    expect result.stdout.count("I don't know that one") == 1
    expect result.stdout.contains("== Day 2 of 42")
  })
}

test "the program takes no arguments" with scenarios {
  with_game(() => {
    expect run_command("--help").stdout.contains("usage")
    expect run_command("x").exit_code == 2
  })
}

test "the chart comes at the end, however the game ends" with scenarios {
  ending = each("", "quit\nfeed 1\n", "next 99\n".repeat(7))
  with_game(() => {
    output = run_command("", input: "feed 5\nnext 3\n{ending}").stdout
    (game, some(review)) = output.cut_text("WHAT YOU COULDN'T SEE") else panic("no review")
    expect not game.contains("mg/L") and review.contains("AMMONIA")
    expect review.contains("STARS") == ending.starts_with("next")
  })
}

test "the README's careless game warns, then kills, and then says why" with scenarios {
  with_game(() => {
    output = run_command("", input: "buy 5 emberfins\n{"feed\nnext\n".repeat(4)}").stdout
    var rest = output.words().list().join(" ")
    for passage in [
      "Your wish list is taped to the wall: 3 glimmerpips, 2 mudwhiskers, 2 emberfins and 1 moonveil.",
      "Do as much as you like each day",
      "== Day 4 of 42 ==",
      "! Ash, Cinder, Flint, Scorch and Tinder the emberfins are lying on the gravel",
      "x Ash the emberfin died in the night.",
      "== Day 5 of 42 ==",
      "WHAT YOU COULDN'T SEE",
      "died │ 5│",
      "WHERE THE NITROGEN WENT (mg) Came in 270.032 food 120.000 new fish 150.000",
      "dead fish 150.000",
      "On the night of day 4, ammonia killed Ash, Cinder, Flint, Scorch and Tinder.",
    ] {
      expect rest.contains(passage)
      rest = "{rest.cut_text(passage).1 else panic("it was just found")}"
    }
  })
}

test "a game with no moves has no chart" with scenarios {
  with_game(() => {
    expect run_command("").stdout.ends_with("nothing to chart.\n")
  })
}

test "the chart marks the water that killed a moonveil as harmful" with scenarios {
  with_game(() => {
    output = run_command("", input: "buy moonveil\n{"feed 3\nchange 50\nnext\n".repeat(12)}").stdout
    expect output.contains("ammonia killed Opal")
    expect output.contains("━")
  })
}

test "quitting after a water change doesn't pass off clean water as the next morning's"
    with scenarios {
  with_game(() => {
    played = "feed 100\nnext 2\nchange 100\n"
    expect run_command("", input: "{played}next\n").stdout.contains("harmful to most │━━━│")

    output = run_command("", input: "{played}quit\n").stdout
    expect output.contains("harmful to most │━━·│")
    expect output.words().list().join(" ").contains("You stopped during day 3,")
  })
}

test "the shop says how to save dying fish, and that saves them" with scenarios {
  with_game(() => {
    input = "buy 5 emberfins\n{"feed\nnext\n".repeat(3)}look\nchange 100\nvacuum\nlook\nnext\n"
    output = run_command("", input: input).stdout
    dying = """
        ! Ash, Cinder, Flint, Scorch and Tinder the emberfins are lying on the
            gravel with raw red gills, close to death.
      You ring the shop. "No food today, since it turns into ammonia. Change all of
      the water, and vacuum until the gravel is clean."


      """
    expect output.count(dying) == 3 and output.count("You ring") == 3
    expect output.contains("== Day 5 of 42") and not output.contains("in the night")
  })
}

test "a starving or dying fish that's hiding is said not to eat" with scenarios {
  with_game(() => {
    input = "buy moonveil\nnext 6\nchange 60\nnext\nfeed 100\nnext\nchange 60\nnext\n"
    output = run_command("", input: input).stdout
    starving = """
        ! Opal the moonveil is too weak to do more than drift, and starving, and
            won't eat after yesterday's upheaval.

      You drop in 100 pinches. It all sinks into the gravel.
      """
    dying = """
        ! Opal the moonveil is lying on the gravel with raw red gills, close to
            death, and starving, and won't eat after yesterday's upheaval.
      You ring the shop. "No food today, since it turns into ammonia. Change all of
      the water, and vacuum until the gravel is clean. Rinse that sponge too, in
      tank water." But a starving fish may not survive the fast.

      WHAT YOU COULDN'T SEE
      """
    expect output.contains(starving) and output.contains(dying)
    expect output.count("upheaval") == 2 and output.count("You ring") == 1
  })
}

test "skipping stops on a morning when the fish are hiding" with scenarios {
  with_game(() => {
    output = run_command("", input: "buy 2 glimmerpips\nfeed\nchange 60\nnext 5\nnext\n").stdout
    mornings = """
      1 day goes by.
      == Day 2 of 42 == $16, 4 strips, 198 pinches of food
      The glass is spotless, and the gravel is clean. The filter sponge is white.
          Pip and Dot the glimmerpips are hiding after yesterday's upheaval, and
            won't eat today.

      == Day 3 of 42 == $16, 4 strips, 198 pinches of food
      """
    expect output.contains(mornings) and output.contains("FISH in trouble │  │")
  })
}

test "a wish list that's never fed wins no stars" with scenarios {
  with_game(() => {
    shopping = "buy 3 glimmerpips\nbuy 2 mudwhiskers\nbuy 2 emberfins\nbuy moonveil\n"
    output = run_command("", input: "{"next 7\n".repeat(5)}{shopping}next 7\nnext\n").stdout
    verdict = """
      YOU WON 0 OF 3 STARS
        ☆ missed  Every fish on your wish list has lived in the tank for a week.
        ☆ missed  You kept fish for a week or more, and none died.
        ☆ missed  Your fish could go another week on food alone, with no distress.
      Starving on the last morning, and so not counted: Pip, Dot, Fizz, Barnaby,
      Mabel, Ash, Cinder and Opal.
      You tell the woman at the shop. "Nearly everyone's first tank goes like that,"
      she says. "Now you know why."

      """
    expect output.ends_with(verdict)
  })
}

test "a fish that has got over its distress by the last morning wins the third star"
    with scenarios {
  with_game(() => {
    input = "{"next 7\n".repeat(3)}buy 2 plants\nbuy glimmerpip\nfeed\nnext 7\nfeed\nnext 7\n"
      + "feed\nnext 3\nfeed 30\nnext\nfeed\nnext\nnext\nfeed\nnext\n"
    verdict = """
      YOU WON 2 OF 3 STARS
        ☆ missed  Every fish on your wish list has lived in the tank for a week.
        ★ won     You kept fish for a week or more, and none died.
        ★ won     Your fish could go another week on food alone, with no distress.
      You tell the woman at the shop. "Not bad at all," she says. "You're very
      nearly a fishkeeper."

      """
    expect run_command("", input: input).stdout.ends_with(verdict)
  })
}

test "a change warns if it frightens the old fish, though not the new one" with scenarios {
  with_game(() => {
    input = "buy glimmerpip\nchange 30\nbuy mudwhisker\nchange 30\nnext\n"
    ending = """
      You siphon off 30% of the water, and refill. The fish bolt for cover.

      == Day 2 of 42 == $15, 4 strips, 200 pinches of food
      The glass is spotless, and the gravel is clean. The filter sponge is white.
          Pip the glimmerpip is hiding after yesterday's upheaval, and won't eat
            today.
          Barnaby the mudwhisker is pushing a pebble the length of the tank.
      """
    output = run_command("", input: input).stdout
    expect output.contains(ending) and output.count("bolt") == 1
  })
}

test "two emberfins share a short meal, so that neither has to beg" with scenarios {
  with_game(() => {
    morning = """
      == Day 3 of 42 == $12, 4 strips, 198 pinches of food
      The glass is spotless, and the gravel is clean. The filter sponge is white.
          Ash and Cinder the emberfins are patrolling the front glass, fins
            spread.
      """
    expect run_command("", input: "buy 2 emberfins\nfeed 2\nnext\nnext\n").stdout.contains(morning)
  })
}

test "mudwhiskers look pale on the morning after their distress" with scenarios {
  with_game(() => {
    input = "buy 5 mudwhiskers\nfeed\nnext\nfeed\nnext\nchange 50\nnext\n"
    morning = """
      == Day 4 of 42 == $5, 4 strips, 180 pinches of food
      The glass is spotless, and the gravel is clean. The filter sponge is white.
          Barnaby, Mabel, Grub, Humphrey and Doris the mudwhiskers are breathing
            more easily, but still pale.
      """
    expect run_command("", input: input).stdout.contains(morning)
  })
}
