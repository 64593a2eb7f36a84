# Reviews

## 2027-01-07, at b9494a0 (after `undo`)
**No bug found.**

### What I tried
- The ticket's 7 cases and the 16 changed old ones all match byte for byte.
- 4,000 drawn games, careful and careless, against a throwaway model in Python. Each morning's money,
  supplies, flow, warnings and deaths agreed, and so did the accounts and the stars. The model's
  chemistry was copied from the code, so it checks how the rules fit together, and not the numbers.
- Those games took back 43,000 steps. Each game gave the same mornings, chart, accounts, lessons and
  stars when it was replayed without the steps taken back. In 458 rescues by the shop's advice, the
  water killed no fish.
- By hand: undoing twice, after a test, after a refused command, and after a rinse of a slow filter.
- Odd input: CRLF, tabs, capitals, NUL, bad UTF-8, huge and signed numbers, no last newline, a folder as
  input, the program's own output as input, and Ctrl-D at a terminal.
- Size: 400,000 commands in a day, 420,000 scrubs in a game, and a line of 5 million words. Each took
  under a second.

### For the owner to decide
Each of these follows NOTES.md, so none is a bug, but each could cost or surprise a player. Commands are
separated by commas.

1. **Doing as the shop says every time can starve the fish.** A rescue costs two days' food: the fast,
   and then a day of hiding. Buy 5 emberfins, follow the advice on each day that it's given, and `feed`
   on the others. All five starve on the night of day 31. The shop does warn that a starving fish may
   not survive the fast, but offers nothing else.
2. **The shop's advice doesn't say when it's too late.** After `buy moonveil, buy 2 emberfins, feed, next,
   feed, next, feed, next, feed, change 100, vacuum, vacuum, look`, the water is new and the gravel is
   clean, and the advice is the same as before the meal. Opal dies that night. An `undo` straight after
   the meal would have taken it back, but nothing suggests one.
3. **`next N` repeats a day of no food.** After `buy 3 glimmerpips, change 60, feed, next, feed, next 7`,
   the fish are starving on day 8 beside 197 pinches, since they were hiding and ate nothing on day 2.
   `feed, next 3, next 7` also gives no food after the first three days. Skipping does stop before any
   fish dies.
4. **A tank with almost no bacteria can win the third star.** Skip to day 36, buy one glimmerpip, feed it
   daily, and scrub on day 42. That wins two stars, with 0.011 mg of bacteria, since one hardy fish
   can stand a week of its own waste.
5. **Hiding on the last morning can lose the third star, and is never named.** Skip to day 36, buy one
   glimmerpip, feed it on that day and the next, and type `change 60` on day 42. The verdict is "On
   food alone, Pip would suffer from hunger after 1 night", with no word that Pip would refuse the food.
6. **`undo` can say more than the ticket's sentence.** `feed 100, next, next, rinse tank, undo` gives "You
   take back the rinse. The filter is running slowly." This is the open question in NOTES.md. I'd keep it.
