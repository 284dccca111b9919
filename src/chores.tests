import ./testing/fixtures { garden_with, tiles_out }

fn columns(garden: Garden, taken: [Job] = []) -> List<Int> {
  ranked(garden, floor.socket, taken).map(job => Int(job.spot.column))
}

test "nearer chores come first, and one that's taken is left out" {
  expect columns(garden_with([9, 2, 5])) == [2, 5, 9]
  expect columns(garden_with([9, 2, 5]), [Job.chore(:water, tiles_out(2))]) == [5, 9]
}

test "a far chore comes first once it has waited long enough" {
  var garden = garden_with([9])
  for _ in 0..120 { _ = garden.grow() }
  garden.lay(tiles_out(2), :lettuce)
  expect columns(garden) == [9, 2]
}
