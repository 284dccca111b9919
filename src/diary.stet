// The last seven mornings, each as a copy of the whole greenhouse.
import bytes { Bytes }
import ./greenhouse { Greenhouse }

const mornings_kept = 7

// The newest morning is 0.
pub type MorningsAgo = Int where 0 <= it < mornings_kept

// The newest comes first. They're frozen because the whole game is copied for each key and beat.
pub type Diary { pub readonly mornings: List<Frozen<Greenhouse>> }
  claim 1 <= @mornings.size <= mornings_kept
  claim every morning in @mornings { morning.is_morning() }

pub Diary is Bytes

pub fn Diary.new(morning: Greenhouse) -> Diary {
  require morning.is_morning()

  Diary { mornings: [Frozen.of(morning)] }
}

pub fn Diary.add(edit self, morning: Greenhouse) {
  require morning.is_morning()
  claim @mornings.size == min((old @mornings).size + 1, 7)
  claim identical(@mornings[0].value, morning)
  claim every ago in 1..@mornings.size { identical(@mornings[ago], (old @mornings)[ago - 1]) }

  @mornings.insert(0, Frozen.of(morning))
  @mornings.truncate(mornings_kept)
}

// Drops the mornings after this one, and returns it.
pub fn Diary.turn_back(edit self, ago: MorningsAgo) -> Greenhouse {
  require ago < @mornings.size

  @mornings.remove_range(0, ago)
  @mornings[0].value
}
