#!/bin/sh
set -e
# Plays the built program, $PROGRAM, through a pipe.

expect_text() {
  grep -qF -- "$1" out || { echo "expected '$1', but got:"; tail -n 80 out; exit 1; }
}

printf 'buy glimmerpip\nfeed\nnext 7\n' | "$PROGRAM" > out
expect_text 'You carry Pip home'
expect_text '== Day 8 of 42'
expect_text "WHAT YOU COULDN'T SEE"

# The most food that the first day's money buys, left to rot for the whole game.
{
  printf 'buy 10 food\nfeed 999\nfeed 999\nfeed 202\n'
  yes 'next 999' | head -n 7
} | "$PROGRAM" > out
expect_text '== Day 2 of 42'  # There's too little food to repeat that.
expect_text '2,200 of 2,200 pinches went uneaten'
expect_text 'YOU WON 0 OF 3 STARS'

# Water changes are free, so nothing limits how many a day can hold.
yes 'change 1' | head -n 500000 | timeout 30 "$PROGRAM" > out
expect_text 'changed water │+│'

# A very long line is one unknown command.
head -c 20000000 /dev/zero | tr '\0' a | "$PROGRAM" > out
expect_text "I don't know that one."

# Rinses are free too, and a finished game is played on for a week.
{
  printf 'next 7\nnext 7\nnext 7\nnext 7\nnext 7\nbuy 5 glimmerpips\nfeed\n'
  yes "$(printf 'rinse tank\nrinse tap')" | head -n 500000
  yes "$(printf 'feed\nnext')" | head -n 14
} | timeout 30 "$PROGRAM" > out
expect_text 'T      │ T: tap'
expect_text 'OF 3 STARS'

# However long the day has been, an action and its undo take no longer.
yes "$(printf 'change 1\nscrub\nundo')" | head -n 600000 | timeout 30 "$PROGRAM" > out
expect_text 'changed water │+│'
expect_text 'vacuumed, SCRUBBED │ │'
