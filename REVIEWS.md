# Reviews

## 2027-01-07, at b9494a0 (after `undo`)
**No bug found.**

### What I tried
- The ticket's 7 cases and the 16 changed old ones all match byte for byte.
- 4,000 drawn games, careful and careless, against a throwaway model in Python. Each morning's money,
  supplies, flow, warnings and deaths agreed, and so did the accounts and the stars. The model's
  chemistry was copied from the code, so it checks how the rules fit together, and not the numbers.
- Those games took back 43,000 steps. Each game gave the same mornings, chart, accounts, lessons and
  stars when it was replayed without the steps taken back. In 458 rescues by the shop's advice, the
  water killed no fish.
- By hand: undoing twice, after a test, after a refused command, and after a rinse of a slow filter.
- Odd input: CRLF, tabs, capitals, NUL, bad UTF-8, huge and signed numbers, no last newline, a folder as
  input, the program's own output as input, and Ctrl-D at a terminal.
- Size: 400,000 commands in a day, 420,000 scrubs in a game, and a line of 5 million words. Each took
  under a second.

### For the owner to decide
Each of these follows NOTES.md, so none is a bug, but each could cost or surprise a player. Commands are
separated by commas.

1. **Doing as the shop says every time can starve the fish.** A rescue costs two days' food: the fast,
   and then a day of hiding. Buy 5 emberfins, follow the advice on each day that it's given, and `feed`
   on the others. All five starve on the night of day 31. The shop does warn that a starving fish may
   not survive the fast, but offers nothing else.
2. **The shop's advice doesn't say when it's too late.** After `buy moonveil, buy 2 emberfins, feed, next,
   feed, next, feed, next, feed, change 100, vacuum, vacuum, look`, the water is new and the gravel is
   clean, and the advice is the same as before the meal. Opal dies that night. An `undo` straight after
   the meal would have taken it back, but nothing suggests one.
3. **`next N` repeats a day of no food.** After `buy 3 glimmerpips, change 60, feed, next, feed, next 7`,
   the fish are starving on day 8 beside 197 pinches, since they were hiding and ate nothing on day 2.
   `feed, next 3, next 7` also gives no food after the first three days. Skipping does stop before any
   fish dies.
4. **A tank with almost no bacteria can win the third star.** Skip to day 36, buy one glimmerpip, feed it
   daily, and scrub on day 42. That wins two stars, with 0.011 mg of bacteria, since one hardy fish
   can stand a week of its own waste.
5. **Hiding on the last morning can lose the third star, and is never named.** Skip to day 36, buy one
   glimmerpip, feed it on that day and the next, and type `change 60` on day 42. The verdict is "On
   food alone, Pip would suffer from hunger after 1 night", with no word that Pip would refuse the food.
6. **`undo` can say more than the ticket's sentence.** `feed 100, next, next, rinse tank, undo` gives "You
   take back the rinse. The filter is running slowly." This is the open question in NOTES.md. I'd keep it.

## 2027-01-07, at 5b6c077 (a second look)
**No bug found.** But rule 7 in NOTES.md promises more than the game gives: see the first point below.

### What I tried
The review above covered undo, the accounts and the stars, so I looked at the rest of the screen.
- 3,000 drawn games, with no model, checking the ending against what each morning had shown. The chart's
  marks for actions, flow, trouble and deaths agreed, and so did the lessons' days, deaths and food given.
  Its "harmful" marks agreed with 21,000 strips, and with how emberfins and moonveils looked. The heights
  of the chemistry's bars were only checked to be tallest on the peak's day.
- In those games, all 7,260 deaths came after a warning on the screen, the shop's advice came just when a
  fish was close to death, no name was used twice, and no line was over 80 columns.
- 276 variations on the two patient ways of playing, each rinsing in tank water whenever the filter was
  shown slow. 159 won every star, and 109 won two. The other 8 spent their food money on a fourth plant.
- A terminal left idle for over five minutes, stopped and resumed; a closed input; a full output disk; a
  byte-order mark, no-break spaces and wide digits; and 80,000 `look`s between as many water changes.

### For the owner to decide
Each of these follows a ticket or the shop's list, so I don't call it a bug.

1. **Patience and rinsing don't always win every star,** though rule 7 says that they do.
   - `feed 4` on days 1 to 29, and `change 100` on day 29.
   - Buy 3 glimmerpips, 2 mudwhiskers, 3 plants and food on day 30, 2 emberfins on day 34, and the
     moonveil on day 36. From day 30, `feed` last thing each day.
   - `rinse tank` on each morning that shows a slow filter: days 12, 17, 22, 27, 32 and 38.

   No fish is ever in distress. On day 42 the flow is full, and a strip shows no ammonia or nitrite. Yet
   the game gives two stars: "On food alone, Ash would suffer from ammonia after 6 nights." One more
   `rinse tank` on day 42, of a filter that isn't slow, wins the third. This is the tests' own fishless
   plan, with the emberfins bought two days later. The filter's ticket asked for clogging in the extra
   week, and tied its promise to one case. So either narrow rule 7, or have the game hint at a last rinse.
2. **Changing "all of the water" in parts can kill, and the chart doesn't show why.** After `buy moonveil,
   buy 2 emberfins, feed, next, feed, next, feed, next, change 50, change 50, vacuum, next`, Opal is dead.
   With `change 100` she lives. Two halves leave a quarter of the poison, as they should, but the fish
   bolt and the chart marks `+` in both games. The advice could name `change 100`.
3. **The lessons blame sludge that never cost the bacteria anything.** In the game of point 1, each rinse
   restores the flow before bedtime, so no night is slow. It's still told "Sludge slowed the filter, so
   less food reached the bacteria", even when it wins all three stars.
4. **`buy 4 strips` buys 16, for $8.** The count is of packs, though the top line counts single strips.
   The reply gives the new total, and `undo` takes it back, but only if nothing else is done first.
5. **A rounded peak can seem to contradict the marks under it.** `feed 51, next` charts ammonia at "peak
   0.5", and leaves "0.5 or more" unmarked, since the level is just under. About 1 drawn game in 30 did so.
