import ./event { Event }
import ./testing/dials { Dials, reckless, timid }
import ./testing/fixtures { tile }
import ./testing/player { Player }
import ./testing/screens { news_on }
import ./testing/times { at }

test "the news and the score follow the game" {
  var player = Player.new()
  expect player.screen().contains("best 0 · next rank at 125")
  _ = player.press("ff")
  screen = player.watch(90)
  expect screen.contains("traded turns") and screen.contains("Window box")
  expect screen.contains("Last 24 h: {player.app.greenhouse.garden.coins - 30} coins, 0 crops lost")
}

test "any item of news is shown whole, with its day" (minute: u32, event: Event) {
  var session = ui.Session.new((80, 1))
  frame = session.render((edit provider) => with ui.View = edit provider {
    show([News { minute, event }])
  })

  story = event.story() else {
    expect event is :earned(_) and frame.text().is_blank()
    return
  }

  expect frame.text().trim()
    == "Day {minute / 1_440 + 1} {wording.time_of_day(minute)}  {wording.headline(story)}"
}

test "a lost crop is red in the news" {
  var player = Player.new()
  _ = player.set_dials(timid)
  withered = "Day 1 16:21  A tomato withered for lack of water."
  expect news_on(player.skip_to(at(1, 16, 36))).last() == withered and player.is_red(withered)
}

test "a stranding is red in the news and the table, and the way home isn't" {
  var player = Player.new()
  _ = player.set_dials(Dials { ..reckless, generosity: 0 })
  _ = player.skip_to(at(2, 11, 6))
  expect player.tile_at(tile(1, 3)) == "×A×" and player.is_red("stranded!")
  expect player.is_red("Day 2 11:05  Acorn ran flat and is stranded. More caution would help.")

  screen = player.skip_to(at(2, 15, 6))
  expect screen.lines()[4].char_list()[5] == 'A'  // That's its bay.
  wheeled = "Day 2 15:05  No friend could fetch Acorn, so you wheeled it home."
  expect news_on(screen).last() == wheeled and not player.is_red(wheeled)
}
