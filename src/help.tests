import ./testing/player { Player }

test "the help fits on the screen, and holds the clock and the keys" {
  var player = Player.new()
  (keys, page) = each(("?2", Page.first), ("? 2", Page.second), ("?  ", Page.first))
  screen = player.press(keys)
  expect text(page).lines().all(line => screen.contains(line))
  _ = player.watch(5)
  after = player.press("\x1b")
  expect after.contains("Day 1 06:00") and after.contains("30 coins") and player.app.dialog is none
}

test "the help explains the rank, too far and the soil, and still has room for its key" {
  var player = Player.new()
  screen = player.press("?")
  for words in ["best 24 hours earn your rank", "Too far  ", "Soil   blue", "esc back"] {
    expect screen.contains(words)
  }
}

test "the help's second page gives each crop's worth and time, and explains the diary and saving" {
  var player = Player.new()
  expect player.press("?").contains("space crops, moving, the diary and saving")
  screen = player.press(" ")
  lines = [
    "A lettuce is worth 2 coins, and grows in 8 hours.",
    "A tomato is worth 6 coins, and grows in 10 hours.",
    "A melon is worth 16 coins, and grows in 13 hours.",
    "Diary   ",
    "Saving  ",
    "esc back to the greenhouse",
  ]
  for line in lines { expect screen.contains(line) }
}

test "the help explains the count of robots on a tile" {
  var player = Player.new()
  expect player.press("?").contains("[2] »3«: that many share the tile")
}

test "the help explains m" {
  var player = Player.new()
  expect player.press("?").contains("press m on it, and then m on another tile")
  expect player.press(" ").contains("A robot follows its bed, unless")
}
