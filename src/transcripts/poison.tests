// Games in which the water turns bad, and the fish die of it or are saved.
import server/scenarios
import ../helpers { one_line }
import ../main { expect_in_order, transcript }

with scenarios

test "the README's example prints what it shows" {
  shown = """
    You carry Opal home in a plastic bag, very carefully. You have $8 left.

    You drop in 4 pinches. Every flake is eaten.

    2 days go by.
    == Day 3 of 42 == $8, 4 strips, 192 pinches of food
    The glass is spotless, and the gravel is clean. The filter sponge is white.
      ! Opal the moonveil is darting and scraping on the stones, gills red and
          sore.

    You dip a strip, and hold it against the chart on the box.
      ammonia   light green   0.25 to 0.5 mg/L: too much for delicate fish
      nitrite   white         none to speak of
      nitrate   cream         none to speak of
    """
  expect transcript("buy moonveil, feed, next 7, test").contains(shown)
}

test "a careless game warns, then kills, and then says why" {
  output = transcript("buy 5 emberfins{", feed, next".repeat(4)}")
  expect_in_order(one_line(output), [
    "Your wish list is taped to the wall: 3 glimmerpips, 2 mudwhiskers, 2 emberfins and 1 moonveil.",
    "Do as much as you like each day",
    "== Day 4 of 42 ==",
    "! Ash, Cinder, Flint, Scorch and Tinder the emberfins are lying on the gravel",
    "x Ash the emberfin died in the night.",
    "== Day 5 of 42 ==",
    "WHAT YOU COULDN'T SEE",
    "died │ 5│",
    "WHERE THE NITROGEN WENT (mg) Came in 270.032 food 120.000 new fish 150.000",
    "dead fish 150.000",
    "On the night of day 4, ammonia killed Ash, Cinder, Flint, Scorch and Tinder.",
  ])
}

test "the shop says how to save dying fish, and that saves them" {
  output =
    transcript("buy 5 emberfins, {"feed, next, ".repeat(3)}look, change 100, vacuum, look, next")
  dying = """
      ! Ash, Cinder, Flint, Scorch and Tinder the emberfins are lying on the
          gravel with raw red gills, close to death.
    You ring the shop. "No food today, since it turns into ammonia. Change all of
    the water at once, with change 100, and vacuum until the gravel is clean."


    """
  expect output.count(dying) == 3 and output.count("You ring") == 3
  expect output.contains("== Day 5 of 42") and not output.contains("in the night")
}

test "the shop names the water change that saves a moonveil, which two halves don't" {
  (change, morning) = each(
    ("change 100", "Opal the moonveil is hiding after yesterday's upheaval"),
    ("change 50, change 50", "x Opal the moonveil died in the night."),
  )

  output = transcript(
    "buy moonveil, buy 2 emberfins, feed, next, feed, next, feed, next, {change}, vacuum, next"
  )

  expect_in_order(output, [
    """
      You ring the shop. "No food today, since it turns into ammonia. Change all of
      the water at once, with change 100, and vacuum until the gravel is clean."
      """,
    morning,
  ])
}

test "mudwhiskers look pale on the morning after their distress" {
  typed = "buy 5 mudwhiskers, feed, next, feed, next, change 50, next"
  morning = """
    == Day 4 of 42 == $5, 4 strips, 180 pinches of food
    The glass is spotless, and the gravel is clean. The filter sponge is white.
        Barnaby, Mabel, Grub, Humphrey and Doris the mudwhiskers are breathing
          more easily, but still pale.
    """
  expect transcript(typed).contains(morning)
}

test "nitrite kills a moonveil in water that has no ammonia to speak of" {
  output = transcript(
    "feed 2, next 7, feed 2, next 7, feed 2, next 7, rinse tank, feed 2, next 7, test, "
      + "buy moonveil, feed, next 7, test, feed, next 7, test"
  )

  expect_in_order(output, [
    """
        ammonia   yellow        none to speak of
        nitrite   magenta       1.2 to 2.4 mg/L: harmful to every fish
        nitrate   cream         none to speak of
      """,
    """
        ! Opal the moonveil is barely gulping, with brown gills, close to death.
      You ring the shop. "No food today, since it turns into ammonia. Change all of
      the water at once, with change 100, and vacuum until the gravel is clean."
      """,
    """
        x Opal the moonveil died in the night. You fetch the net.
      == Day 24 of 42 == $23, 2 strips, 150 pinches of food
      """,
    """
                 NITRITE │                     ▄██│ 1.71 mg/L
               peak 1.71 │                   ▄████│
               on day 23 │                ▁▄▇█████│
                         │        ▁▁▁▂▃▄▅▇████████│ 0
         harmful to most │················━━━━━━━━│ 0.4 or more
        to delicate fish │··············━━━━━━━━━━│ 0.2 or more
      """,
    "- On the night of day 23, nitrite killed Opal.",
  ])
}
