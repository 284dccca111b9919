import ./testing/player { Player }

test "the table follows a robot through its chore" {
  var player = Player.new()
  expect player.watch(1).contains("off to water") and player.watch(5).contains("watering")
}
