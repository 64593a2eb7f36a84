# Notes

## Rules that must always hold
1. Nitrogen never appears or vanishes. What's in my tank is what the record says came in, less what
   it says went out.
2. When I change part of the water, that same part of the ammonia, the nitrite and the nitrate goes,
   and nothing else does.
3. Bad water never kills a fish unless I was shown its distress and had a turn to act, and that turn is
   enough. If I do as the shop says (`change 100`, and clean gravel), and have given no food that day,
   the water kills no fish that night.
4. I never spend money, food or strips that I don't have, and a refused command costs me nothing.
5. The bacteria grow slowly, and only on what they eat.
6. A rinse in tank water never costs more than a twentieth of either colony.
7. The filter never works worse in a night than I was last shown, however many days I skip, and
   whatever I undo.
8. However many days I ask to skip, I'm shown each morning when a fish hides, and a ration given while
   one was hiding is never repeated. The morning after day 42 is never shown.
9. After an undo, the game goes on exactly as it would have from just before the command that I took
   back, except that I can't undo a second step. So it never gets me anything for free: not Dad's
   money, a purchase or a strip's reading.
10. On the chart, a peak reads at or over a limit just if some day is marked as reaching it.
11. Both patient ways of playing (`patient` and `fishless` in src/players.tests) win every star with the
    emberfins bought on any day from 30 to 36, if I change half of the water for distress, and rinse in
    tank water when the filter is slow and on day 42. Rushing kills fish, and so can a thorough
    cleaning, or a rinse under the tap.

## Other rules

### Commands
- Nothing is random, and nothing is saved. The end of input counts as `quit`.
- Blank lines are ignored, and capitals don't matter. Commands can be cut to their first letter,
  apart from `scrub` and `quit`. A count is from 1 to 999, and a water change from 1% to 100%.
- For `undo`, a command that changes nothing isn't a thing done: `look`, `shop`, `help`, a refused or
  unknown command, or a plain `feed` that no fish wants. `feed 3` always counts, and so does cleaning a
  tank that's already clean.
- `next N` repeats the day's ration even if it's nothing, unless a fish is hiding.

### Money and the calendar
- The game starts with 4 strips and 200 pinches of food. $5 arrives on days 8, 15, 22, 29 and 36.
  Water changes and cleaning are free.
- From day 29, Dad pays $10 for a scrub, once, and never for a rinse.
- On the mornings of days 36 and 42, with fish or without, the shop's tip to rinse the sponge on day 42
  comes just before the day's heading. `look` doesn't repeat it, and `next N` may skip day 42.

### Fish
- Fish are judged on the water at the end of each night, and show the effect all the next day. A fish
  is poisoned faster the worse the water is, and mends in clean water. Dead fish are netted out at once.
- Whenever a fish is shown close to death, the shop's advice follows the fish: no food, change all of
  the water at once with `change 100`, and vacuum until the gravel is clean. While the flow is under
  100%, it also says to rinse the sponge in tank water. If any fish is starving, it adds that such a
  fish may not survive the fast.
- An unfed fish begs after 2 nights, is starving after 6, and dies on the 10th. Equally hungry fish
  take turns to eat. Two thirds of a full ration is enough to live on.
- A fish that's in the tank for changes of more than 50% in one day hides on the next, and eats nothing.
  The percentages are simply added up: a scrub counts as 100, and `rinse tank` as 10. Those two and
  `change` say "The fish bolt for cover." if any fish will hide. Its line says that it won't eat, after
  any trouble. Hiding alone isn't trouble, for the `!` mark, the chart or the stars.

### The water and the filter
- Uneaten food rots into ammonia, even in a tank with no fish. Tap water holds no nitrogen. A trace of
  bacteria arrives from the air each night, and the shop's starter adds more. A little nitrate escapes
  as gas.
- As each night's last step, the sponge traps 5% of the muck as sludge, which doesn't rot. Amounts round
  down to a microgram.
- The flow is 100% under 20 mg of sludge, 50% from 20 mg and 10% from 40 mg. The flow at bedtime is the
  part of each colony that feeds that night, but the whole colony dies back. A flow under 100% is told
  after the sponge's colour, after `rinse tank`, and after any undo that lowers it. `vacuum` only says
  "The filter can wait." at 100%.
- Each kind of cleaning takes these parts. The water that it takes is a water change for every purpose,
  including the accounts.

  | Command | Water | Muck | Algae | Sludge | Each colony |
  |-|-|-|-|-|-|
  | `vacuum` | none | 75% | 90% | none | 5% |
  | `rinse tank` | 10% | none | none | 75% | 5% |
  | `rinse tap` | none | none | none | all | 90% |
  | `scrub` | all | all | all | all | 99% |

### The chart and the lessons
- The chart marks the days whose water would distress an emberfin ("most") and a moonveil ("delicate").
  It marks a day with any tap rinse `T`, or else with a tank rinse `r`, and gives the next morning's flow.
  Each poison's peak, and the top of its scale, are given to two decimals, rounded down.
- After the scrubs, the lessons give each tap rinse that killed 1 mg of bacteria or more. Then they
  blame the sludge, once, if some night of the game began with a flow under 100%. The extra week
  doesn't count.

### The stars
- The last morning is the one after day 42's night. A fish counts if it has spent 7 nights in the tank
  and isn't starving on that morning, and no star is won without such a fish.
- In the third star's extra week the food is free, and the filter goes on clogging. A distressed,
  dying, starving or newly dead fish loses that star, on the last morning or any of the seven after it.
- After the stars, the verdict names every fish that's starving on the last morning, and then every one
  that's distressed or dying. Both lists are in the order bought, and include fish too new to count.
- If the extra week alone loses the third star (a fish counts, and the last morning has no trouble or
  death), the verdict says why. It takes the first morning with trouble and the first-bought fish in
  trouble then, and names its poison if it's in distress, or else hunger. After a poison, it adds that
  sludge would be slowing the filter, if the night that it names would begin with a flow under 100%.
