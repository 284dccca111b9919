# Reviews

## 2027-01-08, after "Let me move a bed"
**No bug found.**

### What was tried
- The built game in a terminal: marking, refusals, moving and cancelling, Esc in each dialog, several
  keys at once, and sizes from 1 by 1 to 400 by 60.
- The largest garden, of 167 beds, at top speed for nine days, with a move, going back, a kill and
  reopening. The clock kept its pace, even with keys held down.
- Saves that were empty, cut short, doubled, deleted during play, a link, a pipe or a folder, and the
  one from the earlier version. Also a second game, odd names and state folders, no terminal, and
  leaving by `q`, Ctrl-C, four signals and a closed terminal.
- 200 random games of 12 days, with every kind of order and going back, in which 23,000 chores had
  their bed moved. Each ran beside a twin that was saved and reopened along the way, 2,252 times in
  all, and ended just like its twin. Nothing panicked, no save was refused, and no robot lay
  stranded for more than 267 minutes.
- Every allowed move of a bed that a robot was tending, in each minute of a new garden's first 24
  hours, which is 160,149 cases.
- A lone bed in each column, with nine settings of the dials. While it wasn't too far, none of its
  chores waited over 150 minutes.

### For the owner to decide
The first three begin with a new garden. A tile is (column, row), from 0.

1. **Should the player be told when a robot gives up on a moved bed?** At 06:01 on day 1, Basil is
   off to harvest (4, 5). Move that bed to (18, 0), which isn't too far. Basil is now "heading home",
   and there's no news or warning. The ticket says that robots follow, but the spec forbids a chore
   that the estimate doesn't cover, so this is NOTES.md's first open question. It happened in 4.6% of
   the 160,149 cases, and in 23% in the random games, whose gardens were crowded.
2. **Should following a bed be able to cost a robot nearly all of its turn?** At 09:21 on day 1, move
   (4, 5) to (16, 0). Basil follows, and its turn goes from 32 minutes at 09:30 to 1 minute at 10:01.
   It then has to book again. This is NOTES.md's second open question. A turn got shorter in 3.5% of
   the 160,149 cases.
3. **May the mark hide a robot?** At 11:44 on day 1, mark (5, 1). At 11:47 Basil and Clover are both
   there, but the floor shows `»C«`, and Basil nowhere. The table still says what Basil is doing.
4. **Should a game whose lock file was deleted save over another game?** Open a garden, delete
   `home.lock`, and open it in a second game, which is now let in. Play that one from 08:42 to 15:22
   and leave, and then leave the first. Both leave with no warning, and the garden reopens at 08:42,
   so the second game's play is lost. It takes deleting the lock during play, which README.md doesn't
   suggest. But a game that never had the lock does notice another's save, and leaves it alone.

## 2027-01-08, a second review, of what the first left out
**One minor bug,** in where gardens are kept. None was found in the game itself.

### Bug
**On Linux, setting `LOCALAPPDATA` hides the player's gardens.** It's unusual there, but a WSL user
may export it.
- **Input:** With `XDG_STATE_HOME` unset, start a new garden, press `2`, and leave with 15 coins. Then
  run `LOCALAPPDATA=$HOME/elsewhere tmp/main`.
- **Right answer:** The same garden, paused, with 15 coins. README.md says that gardens are in
  `~/.local/state/three-robots` unless `XDG_STATE_HOME` is set, that `LOCALAPPDATA` is for Windows,
  and that the game touches no other files.
- **What it did:** It began a new garden with 30 coins, with no warning, and saved that in
  `elsewhere/three-robots`. With the value `C:\Users\me\AppData\Local`, it made a folder of that name
  in the current one. The first garden isn't harmed, and opens again once the variable is unset.

### What was tried
- Ctrl-Z, followed by `fg`, `bg`, a resize, a second game, `kill`, leaving the shell or closing the
  terminal. No play was lost. Pasted text, and Ctrl, Alt and function keys, gave no orders.
- A save that outgrew a limit on file size, and one that was a link to another garden's. Each warned,
  exited with 1 and kept the old save. Also a copied save, a linked state folder, an empty
  `XDG_STATE_HOME`, and starting with `NO_COLOR`, `LANG=C` and old terminal types.
- Ten days at top speed in the built game, which stayed under 7 MB, and then going back from a full
  diary to its oldest morning.
- 200 games of 60 days with random dials and no new batteries, and three of 200 days. Nothing
  panicked. In the 200, no robot queued for over 96 minutes or went six hours without charging.
- The day's earnings, losses, strandings, busy share and best 24 hours, against a separate count in
  every minute of 100 ten-day games. They always agreed.
- A bed at the edge of reach, with unlike robots, for up to three days. Alone, in 4,000 games, it never
  lost a crop. Added to the starting beds, it lay dry for four hours in 22 of 2,884 games, with no
  warning, since it wasn't too far. No chore of its waited over 490 minutes.

### For the owner to decide
5. **Should the news advise more caution when there's no more to give?** In a new garden, set every
   robot to 40% caution and 100% preferred charge, and let it run to 01:23 on day 60. The news says
   "Acorn ran flat and is stranded. More caution would help.", though 40% is the most. The line above
   it says "try less caution, more preferred charge or a new battery". Acorn's battery is at 36%
   health, which its estimate leaves out, and the news of a stranding never mentions that.
