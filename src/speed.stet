// How fast the clock runs.

pub table Speed | minutes_per_beat: Size {
  normal        | 1
  fast          | 4
  fastest       | 16
}
