# Notes

## Open questions about the spec
- If robots only accept what they can afford, how is one ever stranded? Here an estimate assumes a
  dry floor, a warm day and a new battery. Caution is the reserve that has to cover the difference.
- What if no friend can tow a stranded robot? Here the gardener wheels it home after four hours.
- Should a garden outlast the program? The spec doesn't ask for that, so nothing is saved.

## Rules that must always hold
1. A robot accepts a chore only if its estimate covers the work, the trip back and the wait for its
   turn.
2. Only one robot charges at a time, and only in a minute that it has booked.
3. No two robots ever hold the same minute, however they book and trade.
4. A trade never costs a robot its turn, or leaves the giver with a wait that it can't afford.
5. Charging slows as a battery fills, and a deep drain shortens its life more than a shallow one.
6. The game never gets stuck: a stranded robot always gets home, and there's always a bed that you
   can afford.
