// A Session runs the view with no terminal.
import ./app { Dialog }
import ./event { Event }
import ./floor { Column, Spot }
import ./journal { minutes_per_day }
import ./testing/fixtures {
  full_diary, robot_with, tile, tiles_out, without_beds, worn_out_greenhouse,
}
import ./testing/player { Player, count_beds_out_of_range, make_timid }
import ./testing/screens { basil_gave_up, news_on, warned_of }
import ./testing/times { at, run_for, run_to }

test "the news and the score follow the game" {
  var player = Player.new()
  expect player.screen().contains("best 0 · next rank at 125")
  _ = player.press("ff")
  screen = player.watch(90)
  expect screen.contains("traded turns") and screen.contains("Window box")
  expect screen.contains("Last 24 h: {player.app.greenhouse.garden.coins - 30} coins, 0 crops lost")
}

test "any item of news is shown whole, with its day" (minute: u32, event: Event) {
  var session = ui.Session.new((80, 1))
  frame = session.render((edit provider) => with ui.View = edit provider {
    news([News { minute, event }])
  })

  expect frame.text().trim()
    == "Day {minute / 1_440 + 1} {wording.clock(minute)}  {wording.headline(event)}"
}

test "every empty tile's line gives its distance, its crops and whether it's too far" {
  (timid_robots, farthest) = each((0, 26), (2, 26), (3, 1))
  var player = Player.new()
  _ = player.press(make_timid.repeat(timid_robots))
  for column in 0..floor.columns {
    for row in 0..floor.rows {
      spot = Spot { column, row }
      if spot == floor.socket or player.app.greenhouse.garden.beds.has(spot) { continue }

      line = player.point_at(spot).trim_end()
      minutes = spot.distance(floor.socket)
      crops = ["lettuce (free)", "tomato (15)", "melon (40)"].first_items(1 + column / 8)
      expect line.starts_with("{minutes} min from") and line.ends_with(crops.join(", "))
      expect line.contains("too far") == (minutes > farthest)
    }
  }
}

test "a bed's line says whether it's too far" {
  var player = Player.new()
  _ = player.press(" {make_timid.repeat(3)}\t\tPP")
  expect player.point_at(Spot { column: 9, row: 1 }).trim_end()
    == "A tomato bed, worth 6 a harvest: 90% grown, muddy, too far"
  expect player.point_at(Spot { column: 5, row: 1 }).trim_end()
    == "A lettuce bed, worth 2 a harvest: 30% grown"
}

test "the ramp is never too far" {
  var player = Player.new()
  player.app.greenhouse = worn_out_greenhouse()
  _ = player.press(make_timid.repeat(3))
  expect player.is_told_too_far(1) and not player.is_told_too_far(0)
}

test "the warning comes once the last robot is too timid for the beds" {
  var player = Player.new()
  expect warned_of(player.press(" ")) is none
  expect warned_of(player.press(make_timid.repeat(2))) is none
  expect player.press(make_timid).contains(" 10 beds are too far")
  expect not player.is_told_too_far(1) and player.is_told_too_far(2)
}

test "the warning counts down as one robot's preferred charge is raised" {
  var player = Player.new()
  _ = player.press(" {make_timid.repeat(3)}\t\t")
  expect warned_of(player.press("P")) == 10
  expect warned_of(player.press("P")) == 4
  expect warned_of(player.press("P")) is none
}

test "a bed can be laid too far away, and is warned of until it's dug up" {
  var player = Player.new()
  _ = player.press(" {make_timid.repeat(3)}\t\tPPP")
  expect not player.is_told_too_far(12) and player.is_told_too_far(13)
  laid = player.press("1")
  expect laid.contains("A lettuce bed") and laid.contains(" 1 bed is too far")
  expect warned_of(player.press("x")) is none
}

test "a new battery ends the warning before it has been charged" {
  var player = Player.new()
  player.app.greenhouse = worn_out_greenhouse()
  expect warned_of(player.press(" ")) == 4
  expect not player.is_told_too_far(10) and player.is_told_too_far(11)
  expect warned_of(player.press("b")) is none
  expect player.app.greenhouse.crew.robots[0].battery.is_deeply_drained()
}

type Step =
  | lay(Spot)
  | dig_up
  | mark_or_move(Spot?)
  | escape
  | next_robot
  | turn(Dial, is_up: Bool)
  | buy_battery
  | pause
  | wait

fn Player.take_step(edit self, step: Step) {
  match step {
    :lay(spot) => {
      @app.cursor = spot
      _ = @press("1")
    }
    :dig_up => _ = @press("x")
    :mark_or_move(spot) => _ = @press_m_at(spot else @app.cursor)
    :escape => _ = @press("\x1b")
    :next_robot => _ = @press("\t")
    :turn(dial, is_up) => {
      (down, up) = dial_keys(dial)
      _ = @press("{if is_up { up } else { down }}")
    }
    :buy_battery => _ = @press("b")
    :pause => _ = @press(" ")
    :wait => _ = @watch(4)
  }
}

test "however it's played, the warning is right after each step, and nothing is cut off" (
  is_worn_out: Bool,
  is_timid: Bool,
  steps: List<Step>,
) {
  set_time_limit(120s)
  var player = Player.new()
  if is_worn_out { player.app.greenhouse = worn_out_greenhouse() }
  if is_timid { _ = player.press(make_timid.repeat(3)) }
  _ = player.press("ff")
  for step in steps {
    player.take_step(step)
    player.expect_right_warning()
    player.expect_right_mark()
  }
}

test "the warning comes in the minute that a battery gets too old for the farthest beds" {
  // Clover has just 900 joules more than it needs for them.
  var player = Player.new()
  _ = player.press("{make_timid.repeat(3)}\t\tPPP")
  while count_beds_out_of_range(player.app.greenhouse) == 0 {
    expect reach.beds_too_far(player.app.greenhouse.crew.robots, player.app.greenhouse.garden) == 0
    player.app.beat()
  }

  expect warned_of(player.screen()) == 2
}

test "the warning fits when every tile has a bed that's too far" {
  var player = Player.new()
  player.app.greenhouse = worn_out_greenhouse()
  for column in 0..floor.columns {
    for row in 0..floor.rows { player.take_step(:lay(Spot { column, row })) }
  }

  expect warned_of(player.press(make_timid.repeat(3))) == 167
  player.expect_right_warning()
}

test "on a timid crew's second afternoon, the screen tells all that has gone wrong" {
  var player = Player.new()
  _ = player.press(make_timid.repeat(3) + "lkk")
  for _ in 0..33 * 60 { player.app.beat() }
  screen = player.screen()
  expect screen.starts_with("Day 2 15:00")
  lines = [
    "A tomato bed, worth 6 a harvest: 0% grown, dried out, choked by weeds, too far",
    "10 beds are too far: try less caution, more preferred charge or a new battery.",
    "Day 1 18:10  A lettuce rotted before anyone picked it.",
    "tab robot  c/C caution  g/G generosity  p/P preferred charge  b battery (90)",
    "arrows go  1-3 lay  x dig  m move  space pause  f speed  d diary  ? help  q quit",
  ]
  for line in lines { expect screen.contains(line) }
}

test "a bed is moved with no coins, and ripens when it would have" {
  var player = Player.new()
  expect player.press("2l2kkm").contains(" 0 coins")
  expect player.press("hjm").contains("A tomato bed, worth 6 a harvest: 90% grown, muddy")
  garden = player.app.greenhouse.garden
  expect not garden.beds.has(tile(9, 1)) and garden.beds.size == 12 and garden.coins == 0
  expect player.app.marked is none

  unripe = player.watch(59)
  expect unripe.starts_with("Day 1 06:59") and unripe.contains("harvest: 99% grown")
  expect player.watch(1).contains("harvest: ripe")
}

test "a marked bed is tended as usual, and the clock and the other keys work as ever" {
  var player = Player.new(), unmarked = Player.new()
  _ = player.watch(3)
  _ = player.press_m_at(tile(4, 5))
  expect player.watch(8).contains("30 coins")
  harvested = player.watch(1)
  expect harvested.starts_with("Day 1 06:12") and harvested.contains("32 coins")

  _ = unmarked.watch(12)
  unmarked.app.cursor = tile(4, 5)
  for keys in ["1", "lx", "k1", "\tCgp", "b", "f", " ", "d"] {
    _ = player.press(keys)
    _ = unmarked.press(keys)
    expect player.app == App { ..unmarked.app, marked: tile(4, 5) }
  }
}

test "a move that can't be made is refused with its reason, and the mark stays" {
  var player = Player.new()
  expect player.press("m").contains("There's no bed here to move.")
  expect not player.press_m_at(tile(9, 1)).contains("no bed here")
  refusals = [
    (tile(7, 1), "A tomato needs more sun."),
    (tile(10, 1), "There's a bed here already."),
    (tile(0, 3), "The robots need this ramp"),
  ]
  for (spot, reason) in refusals {
    expect player.press_m_at(spot).contains(reason)
    expect player.app.greenhouse == Greenhouse.new() and player.app.marked == tile(9, 1)
  }

  expect player.press_m_at(tile(8, 1)).contains("A tomato bed, worth 6 a harvest: 90% grown")
}

test "Esc, m on the bed, digging it up, going back and reopening clear the mark and a refusal" {
  var player = Player.new()
  expect player.press("lkkmb").contains("as good as new")
  match each("\x1b", "m", "x2", "d\ry", "reopen") {
    "reopen" => player.app = App.reopen(player.app.name, player.app.to_save())
    keys => _ = player.press(keys)
  }

  expect player.app.refusal is none
  expect player.press("hjjm").contains("no bed here to move")
}

test "the mark outlasts the Esc that closes a dialog, and keys while the terminal is too small" {
  var player = Player.new()
  _ = player.press("lkkm")
  match each("?", "d", "q", "shrink") {
    "shrink" => {
      player.session.resize((79, 24))
      _ = player.press("m")
    }
    key => _ = player.press(key)
  }

  _ = player.press("\x1b")
  _ = player.resize((80, 24))
  expect player.press("hjjm").contains("A tomato bed, worth 6 a harvest: 90% grown")
}

test "the mark shows without colour, under the cursor and under robots" {
  // Basil and Clover both come to this bed.
  var player = Player.new()
  run_to(edit player.app, at(1, 11, 35))
  _ = player.press_m_at(tile(5, 1))
  _ = player.press(each("", "l"))
  for _ in 0..20 {
    _ = player.watch(1)
    player.expect_right_mark()
  }
}

test "a bed can be moved too far away, and the screen says so first" {
  var player = Player.new()
  _ = player.press("CCCCCCCCccccpppppppppp\t".repeat(3))
  keys = player.screen().lines()[22..].join("\n")
  _ = player.press_m_at(tile(10, 1))
  expect player.is_told_too_far(17) and player.screen().contains(keys)
  player.expect_right_mark()
  player.expect_right_warning()
  expect player.press("m").contains(" 1 bed is too far")
  expect warned_of(player.press("mhm")) is none
  expect player.app.greenhouse.garden.beds.has(tile(16, 3))
}

test "a mark, a refusal on a tile that's too far and both warnings all fit at 80 by 24" {
  var player = Player.new()
  player.app.save_failure = "the disk is full"
  _ = player.press("{make_timid.repeat(3)}lkkm")
  (keys, refusal) = each(
    ("hhm", "A tomato needs more sun. Try farther from the wall. This tile is also too far."),
    ("lm", "There's a bed here already. Press x to dig it up. This tile is also too far."),
    ("jjhhhhhhhhm", "A tomato needs more sun. Try farther from the wall."),
  )
  screen = player.press(keys)
  expect screen.lines()[1 + floor_view.height].trim_end() == refusal
  expect screen.contains(wording.save_warning) and screen.contains(" Socket ")
  player.expect_right_mark()
  player.expect_right_warning()
}

test "a stranding's advice turns to the battery as that wears, and each item stays as it was" {
  set_time_limit(120s)
  var player = Player.new()
  _ = player.resize((80, 45))
  strandings = [
    (at(18, 22, 16), 61, "Day 18 22:16  Acorn ran flat and is stranded. More caution would help."),
    (at(19, 8, 43), 58, "Day 19 08:43  Acorn ran flat and is stranded. A new battery would help."),
  ]
  for (minute, health, item) in strandings {
    run_to(edit player.app, minute + 1)
    expect player.app.greenhouse.crew.robots[0].battery.health() == health
    expect news_on(player.screen()).last() == item
  }

  expect player.press("bCCCCCCC").contains("100%     40%")
  player.reopen()
  for (_, _, item) in strandings { expect news_on(player.screen()).has(item) }
}

test "a stranding has no advice if the battery is healthy and there's no more caution to give" {
  var player = Player.new()
  _ = player.press("ccccccccpppppppppp\t".repeat(3))
  run_to(edit player.app, at(2, 3, 57))
  (steps, advice) = each((8, ""), (7, " More caution would help."))
  _ = player.press("\t" + "C".repeat(steps))
  expect news_on(player.watch(2)).last() == "Day 2 03:58  Basil ran flat and is stranded.{advice}"
}

test "a robot that gives up on a moved bed is in the news at once, until that's gone back on" {
  var player = Player.new()
  _ = player.watch(1)
  _ = player.press(each(" ", ""))
  _ = player.press_m_at(tile(4, 5))
  expect news_on(player.press_m_at(tile(18, 0))) == [basil_gave_up]
  expect news_on(player.press("d\ry")).is_empty()
}

test "following a bed and digging one up make no news" {
  var player = Player.new()
  _ = player.watch(1)
  _ = player.press_m_at(tile(4, 5))
  (keys, doing) = each(("hhm", "off to harvest"), ("x", "heading home"))
  expect news_on(player.press(keys)).is_empty()
  expect wording.doing(player.app.greenhouse, 1) == doing
}

test "if one robot follows a bed and another gives up, just that one is in the news" {
  var player = Player.new()
  run_to(edit player.app, at(1, 11, 44))
  before = player.app.greenhouse.journal.news.size
  _ = player.press("CCCCCCCC\t".repeat(3))
  _ = player.press_m_at(tile(5, 1))
  expect news_on(player.press_m_at(tile(23, 6))).last()
    == "Day 1 11:44  Clover couldn't afford to follow its bed, and gave up."
  expect player.app.greenhouse.journal.news.size == before + 1
  expect player.app.greenhouse.crew.robots[1].job()?.spot == tile(23, 6)
}
