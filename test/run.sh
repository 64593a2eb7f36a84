#!/bin/sh
set -e
# Plays the built program, $PROGRAM, through a pipe.

expect_text() {
  grep -qF -- "$1" out || { echo "expected '$1', but got:"; tail -n 80 out; exit 1; }
}

printf 'buy glimmerpip\nfeed\nnext 7\n' | "$PROGRAM" > out
expect_text 'You carry Pip home'
expect_text '== Day 8 of 42'
