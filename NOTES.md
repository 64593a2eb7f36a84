# Notes

## Open questions
None.

## Rules that must always hold
1. Nitrogen never appears or vanishes. What's in my tank is what the record says came in, less what
   it says went out.
2. When I change part of the water, that same part of the ammonia, the nitrite and the nitrate goes,
   and nothing else does.
3. Bad water never kills a fish unless I was shown its distress and had a turn to act.
4. That turn is enough. If I do as the shop says (`change 100`, and clean gravel), and have given no
   food that day, the water kills no fish that night.
5. I never spend money, food or strips that I don't have, and a refused command costs me nothing.
6. The bacteria grow slowly, and only on what they eat.
7. Both patient ways of playing (`patient` and `fishless` in src/players.tests) win every star with the
   emberfins bought on any day from 30 to 36, if I change half of the water for distress, and rinse in
   tank water when the filter is slow and on day 42. Rushing kills fish, and so can a thorough
   cleaning, or a rinse under the tap.
8. Whenever a fish hides, I'm shown it that morning, however many days I asked to skip. The last
   morning is never shown, so hiding then goes unmentioned.
9. The filter never works worse in a night than I was last shown, however many days I skip.
10. A rinse in tank water never costs more than a twentieth of either colony.
11. After an undo, the game goes on exactly as it would have from just before the command that I took
    back, except that I can't undo a second step.
12. Undoing never gets me anything for free: not Dad's money, a purchase or a strip's reading.
13. A ration given while a fish was hiding is never repeated on a skipped day.
14. A peak reads at or over a limit just if some day is marked as reaching it.

## Other rules
- A turn is a day, and a day holds any number of actions. The game lasts 42 days, and the chart comes
  then or on quitting.
- Nothing is random, and nothing is saved. The end of input counts as `quit`.
- Blank lines are ignored, and capitals don't matter. Commands can be cut to their first letter,
  apart from `scrub` and `quit`. A count is from 1 to 999, and a water change from 1% to 100%.
- `undo` takes back the last thing done today, unless that was a test or an undo. A command that changes
  nothing isn't a thing done: `look`, `shop`, `help`, a refused or unknown command, or a plain `feed`
  that no fish wants. `feed 3` always counts, and so does cleaning a tank that's already clean.
- What's taken back is left out of the ration for `next N`, the chart, the accounts and the lessons. A
  fish's name is free again, and so is Dad's offer.
- The game starts with 4 strips and 200 pinches of food. $5 arrives on days 8, 15, 22, 29 and 36.
- `next N` stops early for pocket money, a death, a fish that's in distress, starving or hiding,
  too little food, or a flow that's lower than at bedtime. On a day when any fish is hiding, it passes
  just one night, even if other fish have eaten. Any other day's ration is repeated, even if it's nothing.
- Fish are judged on the water at the end of each night, and show the effect all the next day.
- Whenever a fish is shown close to death, the shop's advice follows the fish: no food, change all of
  the water at once with `change 100`, and vacuum until the gravel is clean. While the flow is under
  100%, it also says to rinse the sponge in tank water. If any fish is starving, it adds that such a
  fish may not survive the fast. Feeding is still allowed.
- A fish is poisoned faster the worse the water is, and mends in clean water.
- An unfed fish begs after 2 nights, is starving after 6, and dies on the 10th. The hungriest eat
  first, and equally hungry fish take turns. Two thirds of a full ration is enough to live on.
- Uneaten food rots into ammonia, even in a tank with no fish. Tap water holds no nitrogen.
- Water changes are free. A fish that's in the tank for more than 50% in one day eats nothing on the
  next. The percentages are simply added up: a scrub counts as 100, and `rinse tank` as 10. Those two
  and `change` say "The fish bolt for cover." if any fish will hide. Its line says that it won't eat,
  after any trouble. Hiding alone isn't trouble, for the `!` mark, the chart or the stars.
- `vacuum` takes 75% of the muck, 90% of the algae and 5% of the bacteria. `scrub` changes all of
  the water, and takes all of the muck, sludge and algae and 99% of the bacteria.
- As each night's last step, the sponge traps 5% of the muck as sludge, which doesn't rot, and which a
  vacuum leaves. Amounts round down to a microgram.
- The flow is 100% under 20 mg of sludge, 50% from 20 mg and 10% from 40 mg. The flow at bedtime is the
  part of each colony that feeds that night, but the whole colony dies back.
- A flow under 100% is told after the sponge's colour, after `rinse tank`, and after an undo that lowers
  it, even an undo of a tap rinse or a scrub. `vacuum` only says "The filter can wait." at 100%.
- Rinsing is free. `rinse tank` is a 10% water change for every purpose, and takes 75% of the sludge
  and 5% of each colony. `rinse tap` changes no water, and takes all of the sludge and 90% of each
  colony. Any other rinse does nothing. The accounts put a rinse's bucket under water changes.
- From day 29, Dad pays $10 for a scrub, once, and never for a rinse.
- On the mornings of days 36 and 42, with fish or without, the shop's tip to rinse the sponge on day 42
  comes just before the day's heading. `look` doesn't repeat it, and `next N` may skip day 42.
- The greenery is described by its size alone, so four plants are a "jungle" even as they shrink.
- A trace of bacteria arrives from the air each night, and the shop's starter adds more. A little
  nitrate escapes as gas. Dead fish are netted out at once.
- The chart marks the days whose water would distress an emberfin ("most") and a moonveil ("delicate").
  It marks a day with any tap rinse `T`, or else with a tank rinse `r`, and gives the next morning's flow.
- Each poison's peak, and the top of its scale, are given to two decimals, rounded down.
- After the scrubs, the lessons give each tap rinse that killed 1 mg of bacteria or more. Then they
  blame the sludge, once, if some night of the game began with a flow under 100%. The extra week
  doesn't count.
- A finished game earns a star each for the whole wish list, for no deaths, and for a tank that could
  go another week on food alone. In that extra week the food is free, and the filter goes on
  clogging. A distressed, dying, starving or newly dead fish loses that star, on the last morning or any
  of the seven after it.
- No star needs a rinse: light feeding and water changes are fair ways to keep a tank.
- The last morning is the one after day 42's night. A fish counts if it has spent 7 nights in the tank
  and isn't starving on that morning, and no star is won without such a fish.
- After the stars, the verdict names every fish that's starving on the last morning, and then every one
  that's distressed or dying. Both lists are in the order bought, and include fish too new to count.
- If the extra week alone loses the third star (a fish counts, and the last morning has no trouble or
  death), the verdict says why. It takes the first morning with trouble and the first-bought fish in
  trouble then, and names its poison if it's in distress, or else hunger. After a poison, it adds that
  sludge would be slowing the filter, if the night that it names would begin with a flow under 100%.
