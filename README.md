# Three Robots and One Socket

This is a full-screen terminal game about sharing. Three robots, called Acorn, Basil and Clover,
water, weed and harvest a greenhouse on their own, but it has only one socket. They book turns at
it, trade them, and sometimes tow a stranded friend home.

You lay out the beds and tune the robots, so that one socket can support a bigger garden. The coins
of your best 24 hours earn your rank. The game has no end, and nothing in it is random.

## Starting the game
You need Stet, and a UTF-8 terminal of at least 80 columns by 24 rows. Run these commands in this
folder:

    stet build
    tmp/main

That opens the garden called `home`, or begins it if it's new. Press `?` for help, and `q` and then
`y` to leave. The game saves by itself, and reopens paused where you left it.

To keep another garden, give it a name of 1 to 20 small letters (a-z) and digits, as the example
below does.

## Your first few minutes
**1. Begin a garden to practice in.**

    tmp/main practice

The clock starts at once, and the robots set off. Straight away, press `d`, Enter and `y` to go back
to the first morning, which also pauses the game. The top line says `Day 1 06:00`, `PAUSED` and
`30 coins`, and the floor looks like this:

    ▓       ·  ·  ·  ·  ·  ·  ·  ·  ·  ·  ·  ·  ·  ·  ·  ·  ·  ·  ·  ·  ·  ·  ·  · │
    ▓       ·  ·  · ~.  v  v  ·  ·  ·  ψ  ψ  ·  ·  ·  ·  ·  ·  ·  ·  ·  ·  ·  ·  · │
    ▓    A  ·  ·  ·  ·  ·  ·  ·  ·  ·  ·  ·  ·  ·  ·  ·  ·  ·  ·  ·  ·  ·  ·  ·  · │
    ▓◘   B ≡≡≡ ·  ·  ·  ·  ·  ·  · [·] ·  ·  ·  ·  ·  ·  ·  ·  ·  ·  ·  ·  ·  ·  · │
    ▓    C  ·  ·  ·  ·  ·  ·  ·  ·  ·  ·  ·  ·  ·  ·  ·  ·  ·  ·  ·  ·  ·  ·  ·  · │
    ▓       ·  ·  ·  v  ♣  v  ·  ·  · ~.  ψ  ·  ·  ·  ·  ·  ·  ·  ·  ·  ·  ·  ·  · │
    ▓       ·  ·  ·  ·  ·  ·  ·  ·  ·  ·  ·  ·  ·  ·  ·  ·  ·  ·  ·  ·  ·  ·  ·  · │
    ▓──────┴ 1 lettuce from here ──┴ 2 tomato from here ───┴ 3 melon from here ────╯
    8 min from the socket. Room for: lettuce (free), tomato (15)

The socket is the `◘` in the wall, and the robots are parked beside the ramp, `≡≡≡`. There are ten
beds. A `~` marks one that's thirsty, and the `♣` is a ripe lettuce. Your cursor is the `[·]`.

**2. Lay a bed.** Press `2` to sow tomatoes at the cursor. You have 15 coins left, and the line
below the floor says:

    A tomato bed, worth 6 a harvest: 0% grown, thirsty

**3. Tune the robots.** Acorn starts out reckless, so press `C` twice (that's Shift and `c`) to make
it more cautious. Basil hogs the socket for the last few percent, so press Tab to select it, and `p`
twice to have it unplug sooner. The table now reads:

             charge      health caution generous prefers  doing
     Acorn   ▄▄▖▁▁▁  40%   100%     15%      60%     70%  waiting for its turn
    ▸Basil   ▄▄▄▄▁▁  65%   100%     30%      90%     90%  waiting for its turn
     Clover  ▄▄▄▄▄▖  90%   100%     15%      20%     90%  resting

**4. Watch a day go by.** Press `f` twice for top speed, and Space to unpause. After about 20
seconds, the clock passes 06:00 on day 2. Press `d` then, and the diary shows how the day went:

            ─────── at 06:00 ───────   ───── in the 24 hours before ─────
       Day  Beds  Dried out    Coins   Earned    Lost  Strandings    Busy
    ▸    2    11          0      123      108       0           0     71%
         1    10          0       30        0       0           0      0%

The robots earned 108 coins and lost no crop, and the socket was busy for 71% of the day.

**5. Read the booking strip.** Press Enter and `y` to go back to that morning. The strip below the
table now shows:

     Turns ───────┬04:00──────┬05:00─────now───────────┬07:00──────┬08:00───────────
     Acorn  ▅▄▄▃▃▃▂▂▂▂▃▄▅▅▅▅▄▄▃▃▃▂▂▂▃▄▅▅▅▅┃             ░▒▒▒░             waits   4%
     Basil  ▅▆▆▇▇▆▆▅▅▄▄▄▃▃▅▅▆▆▇▇▇▇▆▆▆▅▅▅▅▆┃░                              waits   6%
     Clover ▅▅▅▅▄▄▄▅▅▆▆▆▆▆▆▅▅▅▅▅▄▄▅▆▆▆▅▅▄▄┃░▒▒▒▒░                         waits  10%
     Socket BBBB··CCCAAAABBBBB··CCCCAAABBB┃BCCCCC·······AAAAA············ busy   71%

Each robot's lane plots its charge up to now, and its booked turn after that. A column is five
minutes, and `░` is one that the robot has only part of. The dots in the socket's lane are free
time, so there's room for more beds. The next rank takes 125 coins in 24 hours.

**6. Leave, or play on.** Press `q` and then `y` to leave. `tmp/main practice` reopens this garden.

## How to play
| Key | What it does |
|-|-|
| The arrows, or `h` `j` `k` `l` | They move the cursor. |
| `1` `2` `3` | They lay a bed of lettuce, tomatoes or melons. |
| `x` | It digs a bed up, and refunds its price. |
| `m` | It marks a bed, and then moves it to the cursor. |
| Tab | It selects the next robot. |
| `c`/`C`, `g`/`G`, `p`/`P` | They lower or raise its caution, generosity and preferred charge. |
| `b` | It buys that robot a new battery, for 90 coins. |
| Space | It pauses the game, or lets it run. |
| `f` | It changes the speed. |
| `d` | It opens the diary. |
| `?` | It opens the help, where Space turns the page. |
| `q` | It asks whether you want to leave. |

**The better crops grow farther from the wall.** Lettuce is free, and grows anywhere but on the
ramp. Tomatoes have to be 8 tiles from the wall, and melons 16. A bed is sown again after each
harvest.

**Each robot has three dials.** It takes a chore only if it expects its charge to cover the work,
the trip back and the wait for its turn. That estimate leaves out mud, cold nights and its battery's
age, so it can still run flat and be stranded.
- Caution is the reserve that it keeps on top of its estimate, from 0 to 40% of its battery.
- Generosity, from 0 to 100, is both the minutes by which it will put its turn off in one trade, and
  the percentage of its battery that it will spend on a tow.
- Preferred charge, from 50 to 100%, is where it unplugs and gives up the rest of its turn. Charging
  slows as a battery fills, but far beds need the range.

The dials that the robots start with will do for ten beds, but a field of melons needs a better
rhythm. A wider terminal shows more of the strip's past, up to 24 hours.

**A tile can be too far.** That means that no robot can get there from the socket, do the hardest
chore and get back on its preferred charge, less its reserve. The line about the tile under the
cursor says so, and a warning counts the beds that are too far. Less caution, more preferred charge
or a new battery helps. This is only advice, so you can still put a bed there. A robot may still go
for a lighter chore, or if it happens to hold more than its preferred charge.

**Moving a bed is free.** Press `m` on it to mark it, as `»ψ«`, and `m` on another tile to move it
there with its crop, growth, water and weeds. Esc, or `m` on the marked bed, clears the mark. A
robot with a chore at that bed follows it, and does the whole chore at the new tile. If no free turn
would let its estimate cover that, it gives the chore up, and the news says so.

**Robots can share a tile.** They then show as their initials, such as `BC`. Under the cursor or the
mark they show as a count, such as `[3]` or `»2«`.

**The diary lets you try again.** It compares the last seven mornings, each of which is the garden
as it was at 06:00. Up and down select one, and Enter goes back to it. You lose everything since
then, except your best 24 hours and your rank.

In a terminal that's too small, the game pauses and takes no orders, though you can still leave.
[NOTES.md](NOTES.md) has the finer rules, and [Saving in detail](#saving-in-detail) says where your
gardens are and what to do if one won't open.

## What's proved
Stet's compiler proves that these rules hold in every minute of play and after every order, as long
as nothing panics. An order is laying, digging up or moving a bed, turning a dial, or buying a
battery. The rules hold in a reopened garden too, since what they assume of a garden is checked
whenever a save is read.

A robot's estimate leaves out mud, cold and its battery's age. So a robot that keeps all of these
rules can still run flat, be stranded and miss its turn.

### Jobs
- A robot accepts a chore or a tow only if, by its estimate, it will be back for the turn that it
  has booked, and its charge covers all the work, the trip back, the wait and its reserve. A free
  robot that's offered such a job does accept it.
- A robot on a job always has time to finish it and get back for its turn. A chore is always at a
  bed.
- A free robot takes no chore while a stranded friend has no help coming, if the tow is within its
  generosity and fits between its reserve and its preferred charge.

### The socket
- In each minute at most one robot gains charge. That robot holds the minute, and spends all of it
  at the socket.
- Once a robot has begun to charge, it goes on until its turn ends or it has its preferred charge.
  With that charge, it takes no more and gives up the turn.
- No two robots ever hold the same minute, after any booking or trade.
- Only a stranded robot has a turn taken away, though any robot's may be moved or shortened. A turn
  that's still to come is put off only if the robot's estimate covers the longer wait.
- A robot gives way in a trade only before its turn begins, and only to a friend that's at least 5
  points emptier. Each trade delays it by no more than its generosity, in minutes, and leaves the
  third robot's turn alone.

### Never getting stuck
- A stranded robot is home within six hours, whatever the player and its friends do. No two friends
  ever go for it at once.
- Lettuce can be laid on any empty tile but the ramp, even with no coins.
- A minute of the simulation never hangs.

### Batteries
- A robot that isn't charging or stranded pays for each minute from its battery. That's the effort
  of its waiting, driving or work, with what NOTES.md adds for mud, cold and age.
- A battery never holds more than its capacity. A minute at the socket never gives it more when
  it's fuller.
- The same minute's work costs a battery more capacity if it ends below 20% than if it doesn't,
  as long as the battery has the charge for it and isn't worn out.
- The advice that's chosen for a stranded robot is never more caution at 40%, or a new battery at
  100% health. Which advice it is, and that it gets into the news, is only tested.

### The player's orders
- No order moves a robot or charges it, and none but moving a bed gives it a job or changes a turn.
  Digging up a bed calls off just the chores at that bed.
- A bed can be moved to any empty tile with enough sun for its crop, except the ramp, and to no
  other. It arrives as it was, and the other beds and the coins don't change. A refused move changes
  nothing.
- A robot with a chore at a moved bed either follows it or gives the chore up. No other robot or
  turn changes.
- A robot that follows starts the chore again at the new tile, and its estimate covers that. Its
  turn may be moved or shortened.
- A robot that gives up keeps its turn. It gives up only if its estimate wouldn't cover the chore
  with any turn that its friends leave free.
- Each robot that gives up is put in the news, with the clock's time, and a move makes no other
  news. That it's there just once, and in order from Acorn, is only tested.
- A battery can be bought if the old one's health is below 100% and there are coins for it, and not
  otherwise. It's always paid for. Like a dial, it changes only the robot that it's for.

### Too far
- A tile counts as too far if no robot's estimate covers the hardest chore there, and not otherwise.
  That's for a robot that leaves the socket with its preferred charge, and has no wait afterwards.
- No robot at the socket can afford to weed such a tile, unless it holds more than its preferred
  charge.
- The count of beds that are too far is zero if there are none, and above zero if there are any.
- Less caution, more preferred charge and a new battery never put a tile out of a robot's reach.

### The diary and saving
- The diary holds one to seven mornings. Adding one changes no other, except that the oldest is
  dropped if there were seven. Each is from the same time of day, but that this is 06:00 is only
  tested.
- Going back restores the chosen morning exactly, apart from the best 24 hours, which doesn't fall.
  It drops just the later mornings, and keeps the cursor, the selected robot and the speed.
- The save's format loses nothing: if a save opens, it gives back the garden, diary, cursor, robot
  and speed that were put in it. That it does open is checked on every save, before the old one is
  replaced.
- Reading a save, or refusing it, never changes it. At most that makes the game's folder and a lock.
- A save is written only by a call that first checks that the file is missing, or still holds bytes
  that the game has recognized as its own. Which saves it recognizes is only tested.

## What's only tested
These things are tested, and not proved.
- The program never panics. Sums, indexes and the dials' ranges are checked at run time.
- The keys give the right orders, and the screen, the strip and the news show the results. No key
  changes the game while the terminal is too small, the warning has the exact count, and nothing is
  cut off at 80 by 24. The example above runs as shown.
- The mark on a bed is shown and cleared when it should be, and a refused move is given the right
  reason.
- The robots choose sensible chores and turns, never share a chore, and do trade or tow when they
  may. The proofs would allow robots that never did any of those.
- A turn is about as long as its robot needs. The proofs would allow every turn to be one minute,
  and a few really are too short to be of much use (see NOTES.md).
- A bed is muddy at the right times, and a battery's percentage and health are worked out rightly.
  The proofs take these from the code, as they do the efforts in joules and the estimate that
  decides whether a tow is within a robot's generosity.
- An estimate is exact on a dry floor, on a warm day, with a new battery. Charging slows, and a
  battery wears, by the intended amounts.
- Worn-out robots can earn their way back, and the top rank can be won.
- The crops grow, the score adds up, and digging a bed up refunds its price.
- Each morning gets into the diary with the right figures, and a garden plays on the same once it's
  reopened or gone back to.
- What's saved is the game that you were playing, and reopening puts all of it back. Gardens that
  earlier versions saved still open.
- The game saves when it should, a kill or a bad disk leaves a whole save, and the lock keeps a
  second game out. A damaged save is refused, as is one that fails the further checks in NOTES.md.
- A game recognizes its own saves and no other game's, whatever is deleted, even when two save at
  once or a save fails partway.
- The gardens are kept in the right folder. Windows and macOS are only simulated.

## Saving in detail
The game saves as it opens, each morning, on going back, and on leaving by `q`, Ctrl-C, SIGTERM or a
closed terminal. If a save fails, the old one stays and you play on with a warning.

### Where gardens are kept
Gardens are in `$XDG_STATE_HOME/three-robots` if that variable is set. Otherwise they're in
`~/.local/state/three-robots`, or on Windows in `%LOCALAPPDATA%\three-robots`. LOCALAPPDATA counts
only in a game that's built for Windows, so not under WSL. The game touches no other files, and
follows no link out of that folder.

`NAME.garden` is the save, and the empty `NAME.lock` keeps a second game out. To start afresh, use a
new name, or leave the game and delete `NAME.garden`.

### If a garden won't open
A save that can't be read, is damaged or breaks the game's rules is refused and left untouched, as
is a garden that's open in another game. The game then exits with 1, as it does if the save fails
when you leave by `q`. A bad name makes it exit with 2.

### Getting back a garden that was kept in the wrong place
Earlier versions went by `LOCALAPPDATA` on every system, and the game moves no files. Look in
`$LOCALAPPDATA/three-robots`. If the variable held a Windows path, that's below a folder with a name
like `C:\Users\me\AppData\Local`, in whichever folder you started the game from. Leave the game, and
copy the save under a name that's unused:

    mkdir -p ~/.local/state/three-robots
    cp -i "$LOCALAPPDATA/three-robots/home.garden" ~/.local/state/three-robots/found.garden
    tmp/main found

### Two games on one garden
If the lock is deleted, a second game can get in. Even so, a game never replaces what another has
saved since it last read or saved the garden itself. Its own saves fail, for as long as that one is
there. A garden whose files were just deleted is saved again. There are some limits:
- The game goes by the save's bytes. If another game saves just what this one last read or saved, or
  has tried to save since, that may be replaced. Any other change counts as another game's save,
  even if it's damage or a copy that you put there. Move that file away, and the next save works.
- Games on one machine take turns to check and save. A save from another machine, an older version
  or another program can still be lost, if it comes in the instant between the two.
- An older version whose lock was deleted doesn't check at all.

## Working on the game
`stet test --fix` runs the tests as you work. A change is done when `stet prove --thorough` and
`stet test --thorough --scripts` pass. [SPEC.md](SPEC.md) is the owner's brief.

### The code in src/
- `greenhouse` runs a minute of the simulation, over the `crew`, the `garden` of `bed`s and the
  `journal`. The main claims are on its type and on `tick`. `clock` has the days and nights.
- `crew` has the robots plan and then act. Its parts, including its spec functions, are in crew/.
- `robot` has the estimate, `battery` has the charging and wear, and `schedule` is the book of
  turns.
- `booking`, `trade`, `rescue` and `chores` make the robots' choices, as pure functions.
- `event` says what can happen and which of that is news, and `advice` follows a stranding.
- `reach` says which tiles are too far. Only the screen uses it.
- `app` is a game in progress, and `diary` keeps its mornings.
- `view` lays out the screen, `dialogs` and the `*_view` files draw its parts, and `wording` puts
  the game into words. `keys` says what each key does, and which work in a terminal that's too
  small.
- `autosave` says when the game saves, and `save_file` guards the files. `save` turns a game into
  bytes and back, and `soundness` checks what was read.

saved/ records the layout of a save. After changing a type that's in one, run `stet accept`.

### The tests
- The tests of `x.stet` are in `x.tests`, whether they call it directly or play the whole game.
- Four subjects span many modules, and have a file each: `too_far`, `moving_beds`,
  `earlier_versions` and `first_minutes`, which is the example above.
- The helpers that several files share are in src/testing/. A `Player` presses keys at the view, a
  `Window` runs the real main on a simulated `machine`, and `fixtures`, `dials`, `orders` and
  `times` set a game up.
- src/golden/ has saves that earlier versions wrote. Never write them again.
- test/run.stet plays the largest garden in the built program.
