// Games about what the player can type, and the replies to it.
import server/scenarios
import ../main { expect_in_order, transcript }

with scenarios

test "a mistyped command gets advice, and a shortened one is carried out" {
  output = transcript(
    "feed 0, feed 1000, change 101, change lots, buy shark, buy two plants, next 0, "
      + "next 1 2, q, ?, B an Emberfin, buy 2 strip, F, change water 40%, c, T, v, s, n, L, N 2"
  )

  expect_in_order(output, [
    """
      Try feed, or feed 3 for three pinches (1 to 999).

      Try feed, or feed 3 for three pinches (1 to 999).

      Try change 25, to change 25% of the water (1 to 100).

      Try change 25, to change 25% of the water (1 to 100).

      Try buy plant, or buy 2 glimmerpips. Type shop to see what's for sale.

      Try buy plant, or buy 2 glimmerpips. Type shop to see what's for sale.

      Try next, or next 3 to go on for three days (1 to 999).

      Try next, or next 3 to go on for three days (1 to 999).

      I don't know that one. Type help for the commands.

      Do as much as you like each day, and then type next.
      """,
    """
      You carry Ash home in a plastic bag, very carefully. You have $16 left.

      That makes 12 strips. You have $12 left.

      You drop in 2 pinches. Every flake is eaten.

      You siphon off 40% of the water, and refill.

      You siphon off 25% of the water, and refill. The fish bolt for cover.

      You dip a strip, and hold it against the chart on the box.
        ammonia   yellow        none to speak of
        nitrite   white         none to speak of
        nitrate   cream         none to speak of

      You vacuum the gravel and wipe the glass. The filter can wait.

      You have $12. The shop sells:
      """,
    "emberfin     $4  likes its water clean; eats 2 a day; you have 1 of 2",
    "== Day 2 of 42 == $12, 11 strips, 198 pinches of food",
    "== Day 2 of 42 == $12, 11 strips, 198 pinches of food",
    """
      1 day goes by.
      == Day 3 of 42 == $12, 11 strips, 198 pinches of food
      """,
    "changed water │7 │ 3: up to 30%",
  ])
}

test "names come round again with a number, once a species has used them all" {
  output = transcript(
    "buy 10 glimmerpips, feed 60, next, test, next, test, next, test, next, buy glimmerpip"
  )

  expect_in_order(output, [
    """
      You carry Pip, Dot, Fizz, Blink, Zip, Speck, Wink, Tick, Pip 2 and Dot 2 home
      in a plastic bag, very carefully. You have $0 left.
      """,
    """
        ! Pip, Dot, Fizz, Blink, Zip, Speck, Wink, Tick, Pip 2 and Dot 2 the
            glimmerpips are darting and scraping on the stones, gills red and sore.
      """,
    "ammonia   dark green    1.5 to 3 mg/L: harmful to every fish",
    "That costs $2, and you have $0.",
    "bought fish │+   │",
    "FISH in trouble │  ++│",
  ])
}
