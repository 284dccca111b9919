import ./testing/player { Player }
import ./testing/screens { crew_row }
import ./testing/times { at }

test "the table follows a robot through its chore" {
  var player = Player.new()
  expect player.watch(1).contains("off to water") and player.watch(5).contains("watering")
}

test "health is red from 60% down" {
  set_time_limit(120s)
  var player = Player.new()
  expect crew_row(player.skip_to(at(18, 22, 20)), "Acorn").contains(" 61% ")
  expect not player.is_red(" 61% ")
  expect crew_row(player.skip_to(at(18, 22, 21)), "Acorn").contains(" 60%      5%")
  expect player.is_red(" 60% ")
}
