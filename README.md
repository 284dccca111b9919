# Three Robots and One Socket

A full-screen terminal game. Acorn, Basil and Clover water, weed and harvest on their own, but the
greenhouse has only one socket. They book turns at it, trade them, and sometimes tow a stranded
friend home. You lay out the beds and tune the robots, and your best 24 hours earn your rank.

    stet build
    tmp/main [GARDEN]

It needs a UTF-8 terminal of at least 80 by 24. In a smaller one it pauses and takes no orders,
though you can still quit.

| Key | What it does |
|-|-|
| arrows, or `h` `j` `k` `l` | move the cursor |
| `1` `2` `3` | lay a bed of lettuce, tomatoes or melons; the better crops grow farther from the wall |
| `x` | dig a bed up, for a refund |
| `m` | mark a bed, and then move it to the cursor; Esc cancels |
| Tab | select the next robot |
| `c`/`C`, `g`/`G`, `p`/`P` | lower/raise its caution, generosity and preferred charge |
| `b` | buy it a new battery |
| Space, `f` | pause, change speed |
| `d` | open the diary, where up and down select a morning, and Enter goes back to it |
| `?`, `q` | help (Space turns the page), quit |

Robots that share a tile show as their initials, such as `BC`. Under the cursor or the mark they
show as a count, such as `[3]` or `»2«`.

The booking strip plots each robot's charge up to now, and its booked turn after that. A column
is five minutes, and `░` is one that the robot has only part of. A wider terminal shows more
of the past, up to 24 hours:

     Turns ───────────┬11:00──────┬12:00─now───┬13:00──────┬14:00──────┬15:00───────
     Acorn  ▅▅▅▅▅▅▅▅▅▅▄▄▃▃▃▃▂▃▄▅▅▅▄▄▄▄▃▃▃▃┃  ░▒▒░                         waits  13%
     Basil  ▇▇▇▇▇▇▇▇▇▆▆▆▆▇▇▇▇▇▇▇▇▆▆▆▆▅▅▅▆▆┃▒▒░                            waits   3%
     Clover ▄▄▃▃▃▄▅▆▆▇▇▆▆▆▆▅▅▅▅▅▅▄▄▅▆▆▇▇▇▇┃            ░▒▒▒▒▒▒░           waits  22%
     Socket A··CCCCCCCBBBBBBAAA··CCCCCBBBB┃BBBAAA······CCCCCCCC·········· busy   73%

Acorn starts out reckless, Basil hogs the socket for the last few percent, and Clover seldom gives
way. That does for ten beds, but a field of melons needs a better rhythm.

A tile is "too far" if no robot can get there from the socket, do the hardest chore and get back on
its preferred charge, less its reserve. The line about the tile under the cursor says so, and a
warning counts the beds that are. Less caution, more preferred charge or a new battery helps.
This is only advice: you can still lay a bed there, and a robot that happens to hold more than its
preferred charge may still go. One may also go for a lighter chore, such as watering.

## Moving a bed
Press `m` on a bed to mark it, as `»ψ«`, and `m` on another tile to move it there. That's free, and
the bed keeps its crop, growth, water and weeds. Esc, or `m` on the marked bed, clears the mark.

A robot that's on its way to the bed, or at work on it, follows and does the whole chore at the new
tile, rebooking its turn if it has to. If no free turn would let its estimate cover that, it gives
the chore up, and the news says so.

## The diary and saving
The diary compares the last seven mornings, each of which is the garden as it was at 06:00. Going
back to one loses everything since, except your best 24 hours and your rank.

A garden's name is 1 to 20 of a-z and 0-9, and is `home` if you give none. An unused name begins a
new garden, and any other reopens paused, as you left it. The game saves as it opens, each morning,
on going back, and on leaving by `q`, Ctrl-C, SIGTERM or a closed terminal. If a save fails, the old
one stays and you play on with a warning.

Gardens are in `$XDG_STATE_HOME/three-robots` if that variable is set. Otherwise they're in
`~/.local/state/three-robots`, or on Windows in `%LOCALAPPDATA%\three-robots`. LOCALAPPDATA counts
only in a game that's built for Windows, so not under WSL. The game touches no other files, and
follows no link out of that folder. `NAME.garden` is the save, and the empty `NAME.lock` keeps a
second game out. **To start afresh,** use a new name, or leave the game and delete `NAME.garden`.

**To get back a garden that was kept in the wrong place:** earlier versions went by `LOCALAPPDATA` on
every system, and the game moves no files. Look in `$LOCALAPPDATA/three-robots`. If the variable held
a Windows path, that's below a folder with a name like `C:\Users\me\AppData\Local`, in whichever
folder you started the game from. Leave the game, and copy the save under a name that's unused:

    mkdir -p ~/.local/state/three-robots
    cp -i "$LOCALAPPDATA/three-robots/home.garden" ~/.local/state/three-robots/found.garden
    tmp/main found

A save that can't be read, is damaged or breaks the game's rules is refused and left untouched, as
is a garden that's open in another game. The game then exits with 1, as it does if the save fails
when you leave by `q`. A bad name exits with 2.

If the lock is deleted, a second game can get in. Even so, a game never replaces what another has
saved since it last read or saved the garden itself. Its own saves fail, for as long as that one is
there. A garden whose files were just deleted is saved again. There are some limits:
- The game goes by the save's bytes. If another game saves just what this one last read or saved, or
  has tried to save since, that may be replaced. Any other change counts as another game's save, even
  if it's damage or a copy that you put there. Move that file away, and the next save works.
- Games on one machine take turns to check and save. A save from another machine, an older version
  or another program can still be lost, if it comes in the instant between the two.
- An older version whose lock was deleted doesn't check at all.

## What's proved
These hold in every minute of play and after every order, as long as nothing panics. An order is
laying, digging up or moving a bed, turning a dial, or buying a battery. They hold in a reopened
garden too, since what they assume of a garden is checked whenever a save is read.

A robot's estimate leaves out mud, cold and its battery's age. So a robot that keeps all of these
rules can still run flat, be stranded and miss its turn.

Jobs
- A robot accepts a chore or a tow only if, by its estimate, it will be back for the turn that it
  has booked, and its charge covers all the work, the trip back, the wait and its reserve. A free
  robot that's offered such a job does accept it.
- A robot on a job always has time to finish it and get back for its turn. A chore is always at a
  bed.
- A free robot takes no chore while a stranded friend has no help coming, if the tow is within its
  generosity and fits between its reserve and its preferred charge.

The socket
- In each minute at most one robot gains charge. That robot holds the minute, and spends all of it
  at the socket.
- Once a robot has begun to charge, it goes on until its turn ends or it has its preferred charge.
  With that charge, it takes no more and gives up the turn.
- No two robots ever hold the same minute, after any booking or trade.
- Only a stranded robot has a turn taken away, though any robot's may be moved or shortened. A turn
  that's still to come is put off only if the robot's estimate covers the longer wait.
- A robot gives way in a trade only before its turn begins, and only to a friend that's at least 5
  points emptier. Each trade delays it by no more than its generosity, in minutes, and leaves the
  third robot's turn alone.

Never getting stuck
- A stranded robot is home within six hours, whatever the player and its friends do. No two friends
  ever go for it at once.
- Lettuce can be laid on any empty tile but the ramp, even with no coins.
- A minute of the simulation never hangs.

Batteries
- A robot that isn't charging or stranded pays for each minute from its battery. That's the effort
  of its waiting, driving or work, with what NOTES.md adds for mud, cold and age.
- A battery never holds more than its capacity. A minute at the socket never gives it more when
  it's fuller.
- The same minute's work costs a battery more capacity if it ends below 20% than if it doesn't,
  as long as the battery has the charge for it and isn't worn out.
- The advice that's chosen for a stranded robot is never more caution at 40%, or a new battery at
  100% health. Which advice it is, and that it gets into the news, is only tested.

The player's orders
- No order moves a robot or charges it, and none but moving a bed gives it a job or changes a turn.
  Digging up a bed calls off just the chores at that bed.
- A bed can be moved to any empty tile with enough sun for its crop, except the ramp, and to no
  other. It arrives as it was, and the other beds and the coins don't change. A refused move changes
  nothing.
- A robot with a chore at a moved bed either follows it or gives the chore up. No other robot or
  turn changes.
- One that follows starts the chore again at the new tile, and its estimate covers that. Its turn
  may be moved or shortened.
- One that gives up keeps its turn. It gives up only if its estimate wouldn't cover the chore with
  any turn that its friends leave free.
- Each robot that gives up is put in the news, with the clock's time, and a move makes no other news.
  That it's there just once, and in order from Acorn, is only tested.
- A battery can be bought if the old one's health is below 100% and there are coins for it, and not
  otherwise. It's always paid for. Like a dial, it changes only the robot that it's for.

Too far
- A tile counts as too far if no robot's estimate covers the hardest chore there, and not otherwise.
  That's for a robot that leaves the socket with its preferred charge, and has no wait afterwards.
- No robot at the socket can afford to weed such a tile, unless it holds more than its preferred
  charge.
- The count of beds that are too far is zero if there are none, and above zero if there are any.
- Less caution, more preferred charge and a new battery never put a tile out of a robot's reach.

The diary and saving
- The diary holds one to seven mornings, each at 06:00. Adding one changes no other, except that
  the oldest is dropped if there were seven.
- Going back restores the chosen morning exactly, apart from the best 24 hours, which doesn't fall.
  It drops just the later mornings, and keeps the cursor, the selected robot and the speed.
- The save's format loses nothing: if a save opens, it gives back the garden, diary, cursor, robot
  and speed that were put in it. That it does open is checked on every save, before the old one is
  replaced.
- Reading a save, or refusing it, never changes it. At most that makes the game's folder and a lock.
- The game only saves by a call that replaces the file if it's unchanged, and only once it has found
  the file missing or recognized what it holds. Which saves it recognizes is only tested.

## What's only tested
- That the program never panics. Sums, indexes and the dials' ranges are checked at run time.
- The keys, which give the orders, and the screen, the strip and the news, which show the results.
  That includes that no key changes the game while the terminal is too small, that the warning is
  shown with the exact count, and that nothing is cut off at 80 by 24.
- The mark on a bed, what clears it, and which reason a refused move is given.
- Which chores and turns the robots choose, that no two share a chore, and that they do trade or tow
  when they may. The proofs would allow robots that never did any of those.
- How long a turn is. The proofs would allow every turn to be one minute, and a few really are too
  short to be of much use (see NOTES.md), as can happen when a robot follows a moved bed.
- When a bed is muddy, and how a battery's percentage and health are worked out. The proofs take
  these from the code, as they do the efforts in joules and the estimate that decides whether a tow
  is within a robot's generosity.
- That an estimate is exact on a dry floor, on a warm day, with a new battery, how much charging
  slows, and how fast a battery wears.
- That worn-out robots can earn their way back, and that the top rank can be won.
- The crops, the score, and the refund for digging a bed up.
- That each morning gets into the diary, the figures in its row, and that a garden plays on the same
  once it's reopened or gone back to.
- That what's saved is the game that you were playing, and that reopening puts all of it back.
- When the game saves, that a kill or a bad disk leaves a whole save, that the lock keeps a second
  game out, and that a damaged save is refused, as is one that fails the further checks in NOTES.md.
- That a game recognizes its own saves and no other game's, whatever is deleted, even when two save
  at once or a save fails partway.
- Which folder the gardens are in. Windows and macOS are only simulated.

## Where things are in src/
- `greenhouse` runs a minute of the simulation, over `crew`, `garden` (of `bed`s) and `journal`.
  The main claims are on its type and on `tick`.
- `robot` has the estimate, `battery` the charging and wear, and `schedule` the book of turns.
- `booking`, `trade`, `rescue` and `chores` are the robots' choices, as pure functions.
- An `event` is what the news tells of, and `advice` is what it suggests after a stranding.
- `reach` says which tiles are too far. Only the screen uses it.
- `diary` keeps the mornings. `save` turns a game into bytes and back, `soundness` checks what was
  read, and `save_file` has the files and the lock. `main` does the saving that `app` asks for.
- `view` has the layout and the keys, which change an `app`. The `*_view` files draw its parts.

saved/ records the layout of a save. After changing a type that's in one, run `stet accept`.
src/golden/ has saves that earlier versions wrote, for the tests. Never write them again.
