# Notes

## Open questions
- Is a day one action or several? The spec says that each day the player "feeds, changes water, buys
  stock or spends a test strip". Here a turn is a day, and a day holds any number of actions, so that
  testing the water never costs the fish their dinner.
- The spec gives no ending. Here the game lasts six weeks, and the chart comes then or on quitting.

## Rules that must always hold
1. Nitrogen never appears or vanishes. What's in my tank is what the record says came in, less what
   it says went out.
2. When I change part of the water, that same part of the ammonia, the nitrite and the nitrate goes,
   and nothing else does.
3. Bad water never kills a fish unless I was shown its distress and had a turn to act.
4. If I get the water clean in that turn, the water doesn't kill it.
5. I never spend money, food or strips that I don't have, and a refused command costs me nothing.
6. The bacteria can't be hurried: they grow slowly, and only on what they eat.
7. Patience wins. Rushing kills fish, and so can a thorough cleaning.
