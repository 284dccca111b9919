# Notes

## Rules that must always hold
They hold for a garden that's reopened or gone back to, as for any other.

1. A robot accepts a chore, or follows a moved bed, only if its estimate covers the work, the trip
   back and the wait for its turn.
2. No two robots ever hold the same minute, however they book and trade. A robot charges only in a
   minute that it holds, so only one charges at a time.
3. A trade never costs a robot its turn, or leaves the giver with a wait that it can't afford.
4. Charging slows as a battery fills, and a deep drain shortens its life more than a shallow one.
5. The game never gets stuck: a stranded robot always gets home within six hours, and there's always
   a bed that you can afford.
6. A robot's chore is always at a bed.
7. A move never makes or loses a bed, a crop or a coin, and a refused one leaves the garden and the
   robots as they were.
8. No key changes the game while the terminal is too small to show it.
9. The warning about beds that are too far is there just when one is, and its count is right.
10. Nothing on the screen is cut off at 80 by 24.
11. A garden that's reopened or gone back to plays on exactly as it would have from that minute,
    given the same orders. Only its best 24 hours and rank may differ, and those never fall.
12. Being killed at any moment leaves the last whole save, which opens.
13. A garden that an earlier version of the game saved still opens, with its diary and news.
14. No game saves over another's play that it never opened, lock or no lock.

## Other rules that a player would notice

### Robots
- A robot holds one turn at a time, booked for when it expects to run low. It moves the turn into
  free minutes as its plans change. It will settle for a gap of half the length that it wants, but
  keeps a shorter turn that it already holds rather than wait longer.
- Any turn counts, however short, and it isn't lengthened when the robot takes a chore. So now and
  then one comes home nearly flat to a turn of two minutes, and queues again.
- A robot will charge first to afford a tow. A stranded robot loses its turn, and after four hours
  the gardener wheels it home, but not while a friend is on its way or towing.
- Robots drive over beds and past each other, a tile a minute. Driving off a bed that was watered in
  the last two hours costs 2.5 times as much. From 21:00 to 06:00 everything costs 25% more, and a
  battery wastes 1% for each 2% of health that it has lost.
- A robot at the wall uses charge too, but isn't stranded if it goes flat there. It's "waiting" if
  it would plug in were the socket free, and otherwise "resting".
- A battery's health is rounded up, and stops falling at 30%. A new one is fitted wherever the robot
  is, and keeps the old one's charge.

### Beds
- A bed stops growing while it's dry or choked by weeds. Its crop is lost after four hours dry, or
  four hours ripe, and it starts again from seed.
- To follow a moved bed, a robot takes the first of these that its estimate covers: the turn that it
  holds, the first free one as long once it's back, or the first gap of any length. Robots choose in
  order, from Acorn, and any that give up are in the news at once, paused or not.
- The mark on a bed outlasts a refused move, and the Esc that closes a dialog. It's cleared by the
  move, digging the bed up, going back and reopening.
- Whether a tile is too far goes by each battery's present capacity, and not by where the robot is,
  what it's doing or the charge that it holds. The ramp is never called too far.

### The screen
- Robots at the ramp are drawn in their bays, so the cursor shows no count there.
- While a bed is marked, the floor's lower edge says how to finish or cancel, in place of where each
  crop grows. A refusal then also says if the cursor's tile is too far.
- A refusal is shown until the cursor or the selection moves, a bed or a battery is ordered, `m` is
  pressed, the mark is cleared, the player goes back to a morning, or its reason has gone.
- The strip reaches two and a half hours each way at 80 columns, and each further column goes to its
  past. Where two robots share a column, the socket's lane names the first.
- Each item of news has its day and time, and never changes afterwards.
- The table shows health in red at 60% and below. The news of a stranding advises a new battery only
  below 60%, or else more caution if that's below 40%, or else nothing. That goes by the robot just
  after it ran flat. A stranding in an earlier version's save has no advice.
- Each warning takes a row from the news, so at 80 by 24 the two together leave it none. The one
  about beds that are too far follows the dials, batteries and beds at once, paused or not. The one
  about saving lasts from a save that fails until one succeeds, and the question on leaving says so
  too.
- The clock stops while a dialog is open, and a dialog may cover the warnings.
- While the terminal is too small, keys are ignored and not kept for later. The exceptions are `q`,
  Ctrl-C, Ctrl-Z, Ctrl-L and the keys that answer or close an open dialog, other than the diary's `d`
  and the `y` that goes back.

### The diary and saving
- A morning, in the diary and in its save, is the garden as the clock reaches 06:00, at any speed,
  before any order in that minute. A new garden's start is day 1's.
- A stranding counts in the 24 hours in which it began.
- A garden that's gone back to or reopened has its strip and news, and is paused, with no dialog or
  refusal.
- If the last save fails, Ctrl-C and signals exit with their usual codes.
- A game that couldn't lock its garden, or whose lock was deleted, takes the lock with its next save,
  unless another game has it or has saved the garden.
- A garden is refused if the game may not look in its folder. So is a save that holds what no play
  could lead to and the game relies on: a bed on the ramp or in too much shade, two robots with one
  chore, a turn that's over a day from the clock, news from the future, a best 24 hours that's too
  low, or a diary whose days don't lead up to the clock.
