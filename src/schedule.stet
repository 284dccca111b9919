// The book of turns at the socket. Each robot holds one turn at most.
import bytes { Bytes }

pub const robot_count = 3

pub type RobotId = Int where 0 <= it < robot_count
pub type Length = Int where it >= 1

// Times are minutes since midnight on the first day.
pub data Turn { start: Int, length: Length }

// Returns the first minute after the turn.
pub fn Turn.end(self) -> Int { @start + @length }

pub type Schedule { pub readonly turns: [Turn?; robot_count] }
  claim every a in 0..robot_count {
    every b in 0..robot_count { a == b or are_apart(@turns[a], @turns[b]) }
  }

pub Schedule is Bytes

spec fn are_apart(first: Turn?, second: Turn?) -> Bool {
  a = first else return true
  b = second else return true
  a.start + a.length <= b.start or b.start + b.length <= a.start
}

pub spec fn Schedule.holds(self, id: RobotId, minute: Int) -> Bool {
  @turns[id] is some(turn) and turn.start <= minute < turn.start + turn.length
}

// Whether the robot's turn began before `now`, and isn't over.
pub spec fn Schedule.is_under_way(self, id: RobotId, now: Int) -> Bool {
  @holds(id, now - 1) and @holds(id, now)
}

pub spec fn Schedule.starts_after(self, id: RobotId, minute: Int) -> Bool {
  @turns[id] is some(turn) and turn.start > minute
}

pub spec fn Schedule.ends_after(self, id: RobotId, minute: Int) -> Bool {
  @turns[id] is some(turn) and turn.start + turn.length > minute
}

// Whether `turn` keeps clear of the other robots' turns.
pub spec fn Schedule.is_free_for(self, id: RobotId, turn: Turn) -> Bool {
  every other in 0..robot_count { other == id or are_apart(@turns[other], turn) }
}

// This covers every schedule that the program can make, by booking, trading or anything else.
pub proof fn no_minute_is_held_twice(schedule: Schedule, a: RobotId, b: RobotId, minute: Int) {
  claim if schedule.holds(a, minute) and schedule.holds(b, minute) { a == b }
}

pub fn Schedule.new() -> Schedule { Schedule { turns: [none; robot_count] } }

pub fn Schedule.holder(self, minute: Int) -> RobotId? {
  claim every id in 0..robot_count { (result == id) == @holds(id, minute) }

  for id in 0..robot_count {
    if @turns[id] is some(turn) and turn.start <= minute < turn.end() { return id }
  }

  none
}

// Returns how many of the `wanted` minutes from `start` the robot could have without a break.
fn Schedule.room(self, id: RobotId, start: Int, wanted: Length) -> Int {
  claim 0 <= result <= wanted
  claim if result > 0 { @is_free_for(id, Turn { start, length: result }) }

  var room: Int = wanted
  for other in 0..robot_count {
    if other != id and @turns[other] is some(turn) and turn.end() > start {
      room = min(room, max(turn.start - start, 0))
    }
  }

  room
}

spec fn Schedule.minutes_to_end(self, id: RobotId, from: Int) -> Int {
  turn = @turns[id] else return 0
  max(turn.start + turn.length - from, 0)
}

// Finds the first gap from `earliest` of at least `shortest` minutes, and returns up to `wanted` of
// them. The robot's own turn counts as free, since a new one would replace it.
pub fn Schedule.opening(
  self,
  id: RobotId,
  earliest: Int,
  shortest: Length,
  wanted: Length,
) -> Turn {
  require shortest <= wanted
  claim @is_free_for(id, result)
  claim result.start >= earliest and shortest <= result.length <= wanted
  claim every turn: Turn {
    if turn.start >= earliest and turn.length >= shortest and @is_free_for(id, turn) {
      result.start <= turn.start
    }
  }

  var start = earliest
  loop {
    decreases @minutes_to_end(0, start) + @minutes_to_end(1, start) + @minutes_to_end(2, start)

    length = @room(id, start, wanted)
    if length >= shortest { return Turn { start, length } }
    start += 1
  }
}

// Gives the robot this turn in place of any that it holds.
pub fn Schedule.book(edit self, id: RobotId, turn: Turn) {
  proved require @is_free_for(id, turn)
  claim @turns[id] == turn
  claim every other in 0..robot_count { other == id or @turns[other] == (old @turns)[other] }

  @turns[id] = turn
}

pub fn Schedule.release(edit self, id: RobotId) { @turns[id] = none }

// Returns the schedule in which the asker starts when the giver would have, and the giver comes
// after it. Each keeps its own length, as far as the third robot's turn leaves room for that.
pub fn Schedule.traded(self, asker: RobotId, giver: RobotId) -> Schedule? {
  claim (result is not none)
    == (@turns[asker] is some(later)
      and @turns[giver] is some(earlier)
      and earlier.start < later.start)
  claim if result is some(next)
      and @turns[asker] is some(later)
      and @turns[giver] is some(earlier) {
    next.turns[asker] is some(first)
      and next.turns[giver] is some(second)
      and first.start == earlier.start
      and second.start >= first.start + first.length
      and min(first.length, second.length) >= min(earlier.length, later.length)
  }

  claim if result is some(next) {
    every id in 0..robot_count { id == asker or id == giver or next.turns[id] == @turns[id] }
  }

  later = try @turns[asker]
  earlier = try @turns[giver]
  if earlier.start >= later.start { return none }

  shortest = min(earlier.length, later.length)
  var next = self
  next.release(giver)
  next.book(asker, Turn {
    start: earlier.start,
    length: next.room(asker, earlier.start, later.length),
  })

  next.book(giver, next.opening(giver, earlier.start, shortest, earlier.length))
  next
}
