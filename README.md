# Three Robots and One Socket

A full-screen terminal game. Acorn, Basil and Clover water, weed and harvest on their own, but the
greenhouse has only one socket. They book turns at it, trade them, and sometimes tow a stranded
friend home. You lay out the beds and tune the robots, to earn as much as you can in 24 hours.

    stet build
    tmp/main

It needs a UTF-8 terminal of at least 80 by 24. A garden isn't saved.

| Key | What it does |
|-|-|
| arrows, or `h` `j` `k` `l` | move the cursor |
| `1` `2` `3` | lay a bed of lettuce, tomatoes or melons; the better crops grow farther from the wall |
| `x` | dig a bed up, for a refund |
| Tab | select the next robot |
| `c`/`C`, `g`/`G`, `p`/`P` | lower/raise its caution, generosity and preferred charge |
| `b` | buy it a new battery |
| Space, `f` | pause, change speed |
| `?`, `q` | help, quit |

The booking strip plots each robot's charge up to now, and its booked turn after that:

     Turns ───────────┬11:00──────┬12:00─now───┬13:00──────┬14:00──────┬15:00───────
     Acorn  ▅▅▅▅▅▅▅▅▅▅▄▄▃▃▃▃▂▃▄▅▅▅▄▄▄▄▃▃▃▃┃   ▒▒▒                         waits  13%
     Basil  ▇▇▇▇▇▇▇▇▇▆▆▆▆▇▇▇▇▇▇▇▇▆▆▆▆▅▅▅▆▆┃▒▒▒                            waits   3%
     Clover ▄▄▃▃▃▄▅▆▆▇▇▆▆▆▆▅▅▅▅▅▅▄▄▅▆▆▇▇▇▇┃             ▒▒▒▒▒▒▒           waits  22%
     Socket A···CCCCCC·BBBBB·AA···CCCC·BBB┃BBBAAA·······CCCCCCC·········· busy   73%

Acorn starts out reckless, Basil hogs the socket for the last few percent, and Clover seldom gives
way. That does for ten beds, but a field of melons needs a better rhythm.

## What's proved
These hold for every call that returns. That the program never panics or hangs is only tested.
- A robot accepts a chore or a tow only if, by its estimate, it will be back for the turn that it
  has booked, and its charge covers the work, the trip back, the wait and its reserve. A free robot
  that's offered such a job does accept it.
- In each minute at most one robot gains charge, and that robot holds the minute. Buying a battery
  gains none.
- No two robots ever hold the same minute, after any booking or trade.
- A trade leaves both robots with a turn and the third's untouched, and the giver's estimate covers
  its longer wait.
- A battery never holds more than its capacity. A minute at the socket never gives it more when
  it's fuller.
- The same minute's work costs a battery more capacity if it ends below 20% than if it doesn't,
  until the battery is worn out.

## What's only tested
- That an estimate is exact on a dry floor, on a warm day, with a new battery, and how much
  charging slows.
- Which chores and turns the robots choose, and when they agree to trade or tow.
- That nobody is late for a turn or shares a job, and that a stranded robot gets home. Generated
  games check these every minute.
- That worn-out robots can earn their way back, and that the top rank can be won.
- The crops, the score, the screen and the keys.

## Where things are in src/
- `greenhouse` runs a minute of the simulation, over `crew`, `garden` (of `bed`s) and `journal`.
- `robot` has the estimate, `battery` the charging and wear, and `schedule` the book of turns.
- `booking`, `trade`, `rescue` and `chores` are the robots' choices, as pure functions.
- `view` has the layout and the keys, which change an `app`. The `*_view` files draw its parts.
