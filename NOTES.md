# Notes

## Open questions about the spec
None.

## Rules that must always hold
1. A robot accepts a chore only if its estimate covers the work, the trip back and the wait for its
   turn. That goes for following a moved bed too.
2. Only one robot charges at a time, and only in a minute that it has booked.
3. No two robots ever hold the same minute, however they book and trade.
4. A trade never costs a robot its turn, or leaves the giver with a wait that it can't afford.
5. Charging slows as a battery fills, and a deep drain shortens its life more than a shallow one.
6. The game never gets stuck: a stranded robot always gets home within six hours, and there's always
   a bed that you can afford.
7. No key changes the game while the terminal is too small to show it.
8. The warning is there just when a bed is too far, and its count is right.
9. Nothing on the screen is cut off at 80 by 24.
10. A robot's chore is always at a bed.
11. A garden that's reopened or gone back to plays on exactly as it would have from that minute,
    given the same orders. Only its best 24 hours and rank may differ, and those never fall by going
    back.
12. Being killed at any moment leaves the last whole save, which opens.
13. A move never makes or loses a bed, a crop or a coin, and a refused one leaves the garden and the
    robots as they were.
14. A garden that an earlier version of the game saved still opens, with its diary and news.
15. No game saves over another's play that it never opened, lock or no lock.
16. All of these hold for a reopened or restored garden too.

## Other rules that a player would notice
- An estimate assumes a dry floor, a warm day and a new battery. Caution has to cover the difference,
  or the robot is stranded. If no friend tows it, the gardener wheels it home after four hours.
- Caution is a reserve of 0 to 40% of the battery. Preferred charge, from 50 to 100%, is where a
  robot unplugs and gives up the rest of its turn.
- Generosity, from 0 to 100, is both the minutes that a robot will put its turn off in one trade and
  the percentage of its battery that it will spend on a tow.
- A robot holds one turn at a time, booked for when it expects to run low. It moves the turn into
  free minutes as its plans change. It will settle for a gap of half the length that it wants, but
  keeps a shorter turn that it already holds rather than wait longer.
- Any turn counts as a robot's turn, however short, and it isn't lengthened when the robot takes a
  chore. So now and then one comes home nearly flat to a turn of two minutes, and queues again.
- A robot only gives its turn to a friend that's at least 5 points emptier, and never once it has
  begun to charge.
- A tow comes before any chore, and a robot will charge first to afford one. A stranded robot loses
  its turn. The gardener waits while a friend is on its way or towing.
- Driving off a bed that was watered in the last two hours costs 2.5 times as much. From 21:00 to
  06:00 everything costs 25% more, and a battery wastes 1% for each 2% of health that it has lost.
- Waiting at the wall uses charge too. A robot that goes flat there isn't stranded.
- A battery's health is rounded up, and stops falling at 30%. A new one is fitted wherever the robot
  is, and keeps the old one's charge.
- Lettuce is free and grows anywhere but on the ramp. Tomatoes need to be 8 tiles from the wall, and
  melons 16.
- A bed stops growing while it's dry or choked by weeds. Its crop is lost after four hours dry, or
  four hours ripe, and it starts again from seed, as it does after a harvest.
- `m` marks a bed, and `m` on another tile moves it there at once, for free, just as it is. It can go
  wherever its crop could be laid, even if that's too far. A refused move keeps the mark.
- A marked bed grows and is tended as usual. The mark is cleared by the move, Esc with no dialog
  open, `m` on that bed, digging it up, going back and reopening.
- While a bed is marked, the floor's lower edge says how to finish or cancel, in place of where each
  crop grows. A refusal then also says if the cursor's tile is too far.
- A robot with a chore at a moved bed starts it again at the new tile. It takes the first of these
  that its estimate covers: the turn that it holds, the first free one as long once it's back, or
  the first gap of any length, however short. If none will do, it gives the chore up and keeps its
  turn. Robots choose in order, from Acorn, and no other's turn changes.
- Each robot that gives up on a moved bed gets an item of news at once, paused or not, with the
  clock's time, in order from Acorn. Following a bed and digging one up make no news.
- Robots drive over beds and past each other, a tile a minute. Those at the ramp are drawn in their
  bays, so the cursor shows no count there.
- A robot can tend a tile if its estimate for each of the three chores, from the socket and back with
  no wait, is at most its preferred charge less its reserve. That goes by its battery's present
  capacity, and not by where it is, what it's doing or the charge that it holds.
- A tile is too far if no robot can tend it. The line about the tile under the cursor says so, except
  on the ramp.
- While any bed is too far, a warning takes a row from the news, and says how many are and what would
  help. It follows the dials, batteries and beds at once, paused or not.
- Each item of news has its day and time, and never changes afterwards.
- The news of a stranding advises a new battery if the robot's health is below 60%, or else more
  caution if that's below 40%, or else nothing. That goes by the robot just after it ran flat. A
  stranding in an earlier version's save has no advice.
- A rank is earned by the best 24 hours so far, and is never lost. The game has no end, and nothing
  in it is random.
- A robot at the wall is "waiting" if it would plug in were the socket free, and otherwise "resting".
- The strip reaches two and a half hours each way at 80 columns. Each further column goes to its
  past, up to 24 hours. Where two robots share a column, the socket's lane names the first.
- A refusal is shown until the cursor or the selection moves, a bed or a battery is ordered, `m` is
  pressed, the mark is cleared, the player goes back to a morning, or its reason has gone.
- The clock stops while a dialog is open or the terminal is too small. A dialog may cover the
  warnings.
- While the terminal is too small, keys are ignored and not kept for later. The exceptions are `q`,
  Ctrl-C, Ctrl-Z, Ctrl-L and the keys that answer or close an open dialog, other than the diary's `d`
  and the `y` that goes back.
- A morning is the garden as the clock reaches 06:00, at any speed, before any order in that minute.
  A new garden's start is day 1's. The diary keeps the last seven.
- A stranding counts in the 24 hours in which it began.
- Going back restores a morning, paused, with its strip and news, and drops the later ones. It keeps
  the best 24 hours, rank, cursor, selected robot and speed.
- A garden reopens as it was left, with its diary, cursor, selected robot and speed, but paused, with
  no dialog, mark or refusal.
- The game saves each morning, on going back and on leaving. A morning's save is of 06:00 exactly, at
  any speed. It also saves as it opens, so that it can warn at once if saving is impossible.
- From a save that fails until one succeeds, a warning takes a row from the news, and the question on
  leaving says so. If the last save fails, `y` exits with 1, and Ctrl-C and signals exit as usual.
- At 80 by 24, the two warnings together leave the news no row.
- A game that couldn't lock its garden, or whose lock was deleted, takes the lock with its next save,
  unless another game has it or has saved the garden.
- A garden is refused if the game may not look in its folder.
- A save is also refused if it holds what no play could lead to and the game relies on: a bed on the
  ramp or in too much shade, two robots with one chore, a turn that's over a day from the clock, news
  from the future, a best 24 hours that's too low, or a diary whose days don't lead up to the clock.
