// The help and the diary have test files of their own.
import ./testing/player { Player }

test "quitting has to be confirmed" {
  var player = Player.new()
  expect player.press("q").contains("The garden home will be saved.")
  expect player.watch(5).contains("Day 1 06:00")
  _ = player.press("ny")
  expect not player.session.has_quit()
  _ = player.press("qy")
  expect player.session.has_quit()
}

test "the question on leaving is whole, with the longest name" {
  var player = Player.new()
  player.app.name = "w".repeat(20)
  expect player.press("q").contains("The garden {player.app.name} will be saved.")
  player.app.save_failure = "the disk is full"
  screen = player.screen()
  for words in ["│ The last save failed.", "w".repeat(20), "one more try works.", "y leave"] {
    expect screen.contains(words)
  }
}
