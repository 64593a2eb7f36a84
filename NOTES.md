# Notes

## Open questions
- Should a scrub warn that it frightens the fish? It counts as changing all of the water, so they hide
  the next day, but only `change` says "The fish bolt for cover."
- Should the verdict say who is hiding on the last morning? The player never sees that morning, so
  it's the one exception to rule 8. Here nothing is said, since the game is over.

## Rules that must always hold
1. Nitrogen never appears or vanishes. What's in my tank is what the record says came in, less what
   it says went out.
2. When I change part of the water, that same part of the ammonia, the nitrite and the nitrate goes,
   and nothing else does.
3. Bad water never kills a fish unless I was shown its distress and had a turn to act.
4. That turn is enough. If I do as the shop says (all new water, and clean gravel), and have given no
   food that day, the water kills no fish that night.
5. I never spend money, food or strips that I don't have, and a refused command costs me nothing.
6. The bacteria grow slowly, and only on what they eat.
7. Patience wins. Rushing kills fish, and so can a thorough cleaning.
8. Whenever a fish hides, I'm shown it that morning, however many days I asked to skip.

## Other rules
- A turn is a day, and a day holds any number of actions. The game lasts 42 days, and the chart comes
  then or on quitting.
- Nothing is random, and nothing is saved. The end of input counts as `quit`.
- Blank lines are ignored, and capitals don't matter. Commands can be cut to their first letter,
  apart from `scrub` and `quit`. A count is from 1 to 999, and a water change from 1% to 100%.
- The game starts with 4 strips and 200 pinches of food. $5 arrives on days 8, 15, 22, 29 and 36.
- `next N` stops early for pocket money, a death, a fish that's in distress, starving or hiding, or
  too little food.
- Fish are judged on the water at the end of each night, and show the effect all the next day.
- Whenever a fish is shown close to death, the shop's advice follows the fish: no food, change all of
  the water, and vacuum until the gravel is clean. If any fish is starving, it adds that such a fish
  may not survive the fast. Feeding is still allowed.
- A fish is poisoned faster the worse the water is, and mends in clean water.
- An unfed fish begs after 2 nights, is starving after 6, and dies on the 10th. The hungriest eat
  first, and equally hungry fish take turns. Two thirds of a full ration is enough to live on.
- Uneaten food rots into ammonia, even in a tank with no fish. Tap water holds no nitrogen.
- Water changes are free. A fish that's in the tank for more than 50% in one day eats nothing on the
  next. The percentages are simply added up, and a scrub counts as 100. Its line says that it won't
  eat, after any trouble. Hiding alone isn't trouble, for the `!` mark, the chart or the stars.
- `vacuum` takes 75% of the muck, 90% of the algae and 5% of the bacteria. `scrub` changes all of
  the water, and takes all of the muck and algae and 99% of the bacteria.
- From day 29, Dad pays $10 for a scrub, once.
- The greenery is described by its size alone, so four plants are a "jungle" even as they shrink.
- A trace of bacteria arrives from the air each night, and the shop's starter adds more. A little
  nitrate escapes as gas. Dead fish are netted out at once.
- The chart marks the days whose water would distress an emberfin ("most") and a moonveil ("delicate").
- A finished game earns a star each for the whole wish list, for no deaths, and for a tank that could
  go another week on food alone. In that extra week the food is free. A distressed, dying, starving or
  newly dead fish loses that star, on the last morning or any of the seven after it.
- The last morning is the one after day 42's night. A fish counts if it has spent 7 nights in the tank
  and isn't starving on that morning, and no star is won without such a fish.
- After the stars, the verdict names every fish that's starving on the last morning, and then every one
  that's distressed or dying. Both lists are in the order bought, and include fish too new to count.
