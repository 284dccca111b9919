// A Session runs the view with no terminal.
import ./app { Dialog }
import ./event { Event }
import ./floor { Column, Spot }
import ./journal { minutes_per_day }
import ./testing/fixtures {
  full_diary, robot_with, tile, tiles_out, without_beds, worn_out_greenhouse,
}
import ./testing/player { Player, count_beds_out_of_range, make_timid }
import ./testing/screens { basil_gave_up, news_on, warned_of }
import ./testing/times { at, run_for, run_to }

test "a bed is laid at the cursor, paid for, and refunded when it's dug up" {
  var player = Player.new()
  laid = player.press("\x1b[Cj2")
  expect laid.contains("15 coins") and laid.contains("[.]")
  expect laid.contains("A tomato bed, worth 6 a harvest: 0% grown, thirsty")
  expect player.app.greenhouse.garden.beds.has(Spot { column: 9, row: 4 })
  expect player.press("x").contains("30 coins")
}

test "a refusal is explained until the cursor moves" {
  var player = Player.new()
  expect player.press("3").contains("A melon needs more sun")
  expect player.press("l").contains("9 min from the socket. Room for: lettuce (free), tomato (15)")
}

test "a refusal stays while the clock runs and its reason holds" {
  var player = Player.new()
  _ = player.press(each("3", "x", "b", "11", "hhhhhhhh1", "llllllll3", "m", "2mhm"))
  _ = player.watch(5)
  expect player.app.refusal is not none
}

test "a refusal is forgotten once an order is carried out" {
  var player = Player.new()
  run_for(edit player.app.greenhouse, 2 * minutes_per_day)
  (refused, allowed) = each(("x", "1"), ("11", "x"), ("x", "b"))
  _ = player.press(refused)
  expect player.app.refusal is not none
  _ = player.press(allowed)
  expect player.app.refusal is none
}

test "a refusal is only shown while the same order would be refused for the same reason" {
  set_time_limit(120s)

  // The cursor is on an empty tile, a bed, the ramp or in full sun. After a day, only Acorn's
  // battery is worn.
  var player = Player.new()
  run_for(edit player.app.greenhouse, each(0, minutes_per_day))
  _ = player.press(each("", "1", "hhhhhhhh", "llllllll"))
  order = each("1", "2", "3", "x", "b", "m")
  _ = player.press(each("", "\t") + order)

  match each("wait", "\t", "\t\t", "j") {
    "wait" => for _ in 0..minutes_per_day { player.app.beat() }
    keys => _ = player.press(keys)
  }

  shown = player.app.refusal
  _ = player.press(order)
  expect shown is none or player.app.refusal == shown
}

test "the cursor stops at the glass" {
  var player = Player.new()
  _ = player.press("lj".repeat(30))
  expect player.app.cursor == Spot { column: 23, row: 6 }
}

test "the clock runs, speeds up and pauses" {
  var player = Player.new()
  expect player.watch(5).contains("Day 1 06:05")
  expect player.press("f").contains("speed ×4") and player.watch(5).contains("Day 1 06:25")
  expect player.press(" ").contains("PAUSED") and player.watch(5).contains("Day 1 06:25")
}

test "the game waits while the terminal is too small" {
  var player = Player.new()
  player.session.resize(each((79, 24), (80, 23)))
  expect player.screen().contains("needs 80 columns")
  _ = player.watch(5)
  player.session.resize((120, 40))
  expect player.screen().contains("Day 1 06:00")
}

test "a tomato can't be dug up while the terminal is too small to show it" {
  var player = Player.new()
  before = player.press(" lkk")
  expect ["PAUSED", "A tomato bed", "30 coins"].all(words => before.contains(words))

  _ = player.resize(each((79, 24), (80, 23)))
  _ = player.press("x\tCj1bf ?")
  expect player.resize((80, 24)) == before
  expect player.press("x").contains("45 coins")
}

// Every key that types an ASCII character, and the common ones that don't.
fn keyboard() -> List<tui.Key> {
  others: List<tui.Key> = [:tab, :enter, :backspace, :delete, :escape, :up, :down, :left, :right]
  List.filled_by(95, index => tui.Key.char(Char(u8(32 + index)))) + others
}

data SmallTerminal { columns: u8, rows: u8 } where columns < 80 or rows < 24

test "on any terminal that's too small, a key can only ask to quit or answer a dialog" (
  small: SmallTerminal,
  is_paused: Bool,
  is_on_bed: Bool,
  is_marked: Bool,
  dialog: Dialog?,
) {
  set_time_limit(120s)
  var player = Player.new()
  cursor = Spot { column: 9, row: if is_on_bed { 1 } else { 2 } }
  marked = if is_marked { tile(9, 1) } else { none }
  before = App { ..player.app, diary: full_diary(), cursor, is_paused, dialog, marked }
  player.session.resize((Int(small.columns), Int(small.rows)))
  for key in keyboard().filter(key => (dialog, key) != (:quit, :char('y'))) {
    player.app = before
    player.session.send_event(:key(key, :plain))
    _ = player.screen()
    expect player.app == App { ..before, dialog: dialog_after(dialog, key) }
    expect not player.session.has_quit()
  }

  player.app = before
  _ = player.press("y")
  expect player.session.has_quit() == (dialog == :quit)
}

fn dialog_after(dialog: Dialog?, key: tui.Key) -> Dialog? {
  match (dialog, key) {
    (none, :char('q')) => :quit
    (some(:quit), :char('n') | :escape) => none
    (some(:help(_)), :char('?') | :char('q') | :escape) => none
    (some(:diary(_)), :escape) => none
    (some(:go_back(ago)), :char('n') | :escape) => :diary(ago)
    else => dialog
  }
}

test "a key that comes straight after a resize goes by the new size" {
  var player = Player.new()
  _ = player.press(" lkk")
  player.session.resize((60, 20))
  _ = player.press("x")
  expect player.app.greenhouse.garden.coins == 30
  player.session.resize(each((80, 24), (200, 60)))
  expect player.press("x").contains("45 coins")
}

test "any keys can be pressed on a screen of any size" (columns: u8, rows: u8, choices: List<u8>) {
  set_time_limit(120s)
  var player = Player.new()
  for choice in choices {
    events = player.session.active_events()
    player.session.send_event(events[choice % events.size])
    _ = player.watch(1)
  }

  player.session.resize((Int(columns), Int(rows)))
  _ = player.screen()
}

test "the dial keys change the selected robot, and no other" {
  var player = Player.new()
  screen = player.press("\tcGpp")
  expect screen.contains(" Acorn   ▄▄▖▁▁▁  40%   100%      5%      60%     70%")
  expect screen.contains("▸Basil   ▄▄▄▄▁▁  65%   100%     25%     100%     90%")
  expect player.press("\t\tCgP").contains("▸Acorn   ▄▄▖▁▁▁  40%   100%     10%      50%     75%")
}

test "b asks for a new battery" {
  var player = Player.new()
  expect player.press("b").contains("as good as new")
}

test "a worn battery isn't called as good as new" {
  var player = Player.new()
  _ = player.press("bff")
  screen = player.watch(90)
  expect player.app.greenhouse.crew.robots[0].battery.health() < 100
  expect not screen.contains("as good as new")
}

test "b buys a battery for the selected robot, and no other" {
  selected = each(0..3)
  var player = Player.new()
  run_for(edit player.app.greenhouse, 2 * minutes_per_day)
  coins = player.app.greenhouse.garden.coins
  _ = player.press("\t".repeat(selected) + "b")
  expect player.app.greenhouse.garden.coins == coins - battery_price
  for id, robot in player.app.greenhouse.crew.robots {
    expect (robot.battery.health() == 100) == (id == selected)
  }
}

test "the table follows a robot through its chore" {
  var player = Player.new()
  expect player.watch(1).contains("off to water") and player.watch(5).contains("watering")
}

test "the news and the score follow the game" {
  var player = Player.new()
  expect player.screen().contains("best 0 · next rank at 125")
  _ = player.press("ff")
  screen = player.watch(90)
  expect screen.contains("traded turns") and screen.contains("Window box")
  expect screen.contains("Last 24 h: {player.app.greenhouse.garden.coins - 30} coins, 0 crops lost")
}

test "any item of news is shown whole, with its day" (minute: u32, event: Event) {
  var session = ui.Session.new((80, 1))
  frame = session.render((edit provider) => with ui.View = edit provider {
    news([News { minute, event }])
  })

  expect frame.text().trim()
    == "Day {minute / 1_440 + 1} {wording.clock(minute)}  {wording.headline(event)}"
}

test "a rank stays after the earnings that won it have dropped out" {
  var player = Player.new()
  edit greenhouse = player.app.greenhouse
  for bed in 0..14 {
    greenhouse.lay(Spot { column: 1 + bed / 7, row: bed % 7 }, :lettuce)
  }

  run_for(edit greenhouse, 2 * minutes_per_day)
  won = rank.earned(greenhouse.journal.best_day)
  expect won != :window_box

  for spot in greenhouse.garden.beds.keys() { greenhouse.dig_up(spot) }
  run_for(edit greenhouse, minutes_per_day)
  screen = player.screen()
  expect screen.contains("Last 24 h: 0 coins") and screen.contains(won.title)
}

test "every empty tile's line gives its distance, its crops and whether it's too far" {
  (timid_robots, farthest) = each((0, 26), (2, 26), (3, 1))
  var player = Player.new()
  _ = player.press(make_timid.repeat(timid_robots))
  for column in 0..floor.columns {
    for row in 0..floor.rows {
      spot = Spot { column, row }
      if spot == floor.socket or player.app.greenhouse.garden.beds.has(spot) { continue }

      line = player.point_at(spot).trim_end()
      minutes = spot.distance(floor.socket)
      crops = ["lettuce (free)", "tomato (15)", "melon (40)"].first_items(1 + column / 8)
      expect line.starts_with("{minutes} min from") and line.ends_with(crops.join(", "))
      expect line.contains("too far") == (minutes > farthest)
    }
  }
}

test "a bed's line says whether it's too far" {
  var player = Player.new()
  _ = player.press(" {make_timid.repeat(3)}\t\tPP")
  expect player.point_at(Spot { column: 9, row: 1 }).trim_end()
    == "A tomato bed, worth 6 a harvest: 90% grown, muddy, too far"
  expect player.point_at(Spot { column: 5, row: 1 }).trim_end()
    == "A lettuce bed, worth 2 a harvest: 30% grown"
}

test "the ramp is never too far" {
  var player = Player.new()
  player.app.greenhouse = worn_out_greenhouse()
  _ = player.press(make_timid.repeat(3))
  expect player.is_told_too_far(1) and not player.is_told_too_far(0)
}

test "the warning comes once the last robot is too timid for the beds" {
  var player = Player.new()
  expect warned_of(player.press(" ")) is none
  expect warned_of(player.press(make_timid.repeat(2))) is none
  expect player.press(make_timid).contains(" 10 beds are too far")
  expect not player.is_told_too_far(1) and player.is_told_too_far(2)
}

test "the warning counts down as one robot's preferred charge is raised" {
  var player = Player.new()
  _ = player.press(" {make_timid.repeat(3)}\t\t")
  expect warned_of(player.press("P")) == 10
  expect warned_of(player.press("P")) == 4
  expect warned_of(player.press("P")) is none
}

test "a bed can be laid too far away, and is warned of until it's dug up" {
  var player = Player.new()
  _ = player.press(" {make_timid.repeat(3)}\t\tPPP")
  expect not player.is_told_too_far(12) and player.is_told_too_far(13)
  laid = player.press("1")
  expect laid.contains("A lettuce bed") and laid.contains(" 1 bed is too far")
  expect warned_of(player.press("x")) is none
}

test "a new battery ends the warning before it has been charged" {
  var player = Player.new()
  player.app.greenhouse = worn_out_greenhouse()
  expect warned_of(player.press(" ")) == 4
  expect not player.is_told_too_far(10) and player.is_told_too_far(11)
  expect warned_of(player.press("b")) is none
  expect player.app.greenhouse.crew.robots[0].battery.is_deeply_drained()
}

type Step =
  | lay(Spot)
  | dig_up
  | mark_or_move(Spot?)
  | escape
  | next_robot
  | turn(Dial, is_up: Bool)
  | buy_battery
  | pause
  | wait

fn Player.take_step(edit self, step: Step) {
  match step {
    :lay(spot) => {
      @app.cursor = spot
      _ = @press("1")
    }
    :dig_up => _ = @press("x")
    :mark_or_move(spot) => _ = @press_m_at(spot else @app.cursor)
    :escape => _ = @press("\x1b")
    :next_robot => _ = @press("\t")
    :turn(dial, is_up) => {
      (down, up) = dial_keys(dial)
      _ = @press("{if is_up { up } else { down }}")
    }
    :buy_battery => _ = @press("b")
    :pause => _ = @press(" ")
    :wait => _ = @watch(4)
  }
}

test "however it's played, the warning is right after each step, and nothing is cut off" (
  is_worn_out: Bool,
  is_timid: Bool,
  steps: List<Step>,
) {
  set_time_limit(120s)
  var player = Player.new()
  if is_worn_out { player.app.greenhouse = worn_out_greenhouse() }
  if is_timid { _ = player.press(make_timid.repeat(3)) }
  _ = player.press("ff")
  for step in steps {
    player.take_step(step)
    player.expect_right_warning()
    player.expect_right_mark()
  }
}

test "the warning comes in the minute that a battery gets too old for the farthest beds" {
  // Clover has just 900 joules more than it needs for them.
  var player = Player.new()
  _ = player.press("{make_timid.repeat(3)}\t\tPPP")
  while count_beds_out_of_range(player.app.greenhouse) == 0 {
    expect reach.beds_too_far(player.app.greenhouse.crew.robots, player.app.greenhouse.garden) == 0
    player.app.beat()
  }

  expect warned_of(player.screen()) == 2
}

test "the warning fits when every tile has a bed that's too far" {
  var player = Player.new()
  player.app.greenhouse = worn_out_greenhouse()
  for column in 0..floor.columns {
    for row in 0..floor.rows { player.take_step(:lay(Spot { column, row })) }
  }

  expect warned_of(player.press(make_timid.repeat(3))) == 167
  player.expect_right_warning()
}

test "on a timid crew's second afternoon, the screen tells all that has gone wrong" {
  var player = Player.new()
  _ = player.press(make_timid.repeat(3) + "lkk")
  for _ in 0..33 * 60 { player.app.beat() }
  screen = player.screen()
  expect screen.starts_with("Day 2 15:00")
  lines = [
    "A tomato bed, worth 6 a harvest: 0% grown, dried out, choked by weeds, too far",
    "10 beds are too far: try less caution, more preferred charge or a new battery.",
    "Day 1 18:10  A lettuce rotted before anyone picked it.",
    "tab robot  c/C caution  g/G generosity  p/P preferred charge  b battery (90)",
    "arrows go  1-3 lay  x dig  m move  space pause  f speed  d diary  ? help  q quit",
  ]
  for line in lines { expect screen.contains(line) }
}

test "the help fits on the screen, and holds the clock and the keys" {
  var player = Player.new()
  (keys, page) = each(("?2", help.Page.first), ("? 2", help.Page.second), ("?  ", help.Page.first))
  screen = player.press(keys)
  expect help.text(page).lines().all(line => screen.contains(line))
  _ = player.watch(5)
  after = player.press("\x1b")
  expect after.contains("Day 1 06:00") and after.contains("30 coins") and player.app.dialog is none
}

test "the help explains the rank, too far and the soil, and still has room for its key" {
  var player = Player.new()
  screen = player.press("?")
  for words in ["best 24 hours earn your rank", "Too far  ", "Soil   blue", "esc back"] {
    expect screen.contains(words)
  }
}

test "the help's second page gives each crop's worth and time, and explains the diary and saving" {
  var player = Player.new()
  expect player.press("?").contains("space crops, moving, the diary and saving")
  screen = player.press(" ")
  lines = [
    "A lettuce is worth 2 coins, and grows in 8 hours.",
    "A tomato is worth 6 coins, and grows in 10 hours.",
    "A melon is worth 16 coins, and grows in 13 hours.",
    "Diary   ",
    "Saving  ",
    "esc back to the greenhouse",
  ]
  for line in lines { expect screen.contains(line) }
}

test "the help explains the count of robots on a tile" {
  var player = Player.new()
  expect player.press("?").contains("[2] »3«: that many share the tile")
}

test "the help explains m" {
  var player = Player.new()
  expect player.press("?").contains("press m on it, and then m on another tile")
  expect player.press(" ").contains("A robot follows its bed, unless")
}

test "the question on leaving is whole, with the longest name" {
  var player = Player.new()
  player.app.name = "w".repeat(20)
  expect player.press("q").contains("The garden {player.app.name} will be saved.")
  player.app.save_failure = "the disk is full"
  screen = player.screen()
  for words in ["│ The last save failed.", "w".repeat(20), "one more try works.", "y leave"] {
    expect screen.contains(words)
  }
}

test "quitting has to be confirmed" {
  var player = Player.new()
  expect player.press("q").contains("The garden home will be saved.")
  expect player.watch(5).contains("Day 1 06:00")
  _ = player.press("ny")
  expect not player.session.has_quit()
  _ = player.press("qy")
  expect player.session.has_quit()
}

// Returns the past and the future of the socket's lane.
fn socket_lane(screen: Str) -> (Text, Text) {
  line = screen.lines().first_where(row => row.starts_with(" Socket ")) else panic("no strip")
  (past, some(rest)) = line.trim_prefix(" Socket ").cut_text("┃") else panic("no line for now")
  (past, rest.cut_text(" busy").0)
}

test "each column beyond 80 goes to the strip's past, up to 24 hours" {
  var player = Player.new()
  for _ in 0..400 { player.app.beat() }
  narrow = player.screen()
  for (columns, cells) in [(80, 30), (81, 31), (120, 70), (338, 288), (339, 288), (400, 288)] {
    wide = player.resize((columns, 24))
    (past, future) = socket_lane(wide)
    expect past.char_count() == cells and past.ends_with(socket_lane(narrow).0)
    expect future.char_count() == 30 and future == socket_lane(narrow).1
    expect wide.lines()[..15] == narrow.lines()[..15]
  }
}

test "the widest strip shows who charged in each of the last 24 hours" {
  var player = Player.new(), users = ""
  for _ in 0..25 * 12 {
    var user: Str? = none
    for _ in 0..5 {
      before = player.app.greenhouse.crew.robots
      player.app.beat()
      for id, robot in player.app.greenhouse.crew.robots {
        if robot.battery.charge > before[id].battery.charge { user = user else wording.initial(id) }
      }
    }

    users.add(user else "·")
  }

  expect socket_lane(player.resize((400, 24))).0.char_list() == users.char_list()[12..]
}

test "a bed is moved with no coins, and ripens when it would have" {
  var player = Player.new()
  expect player.press("2l2kkm").contains(" 0 coins")
  expect player.press("hjm").contains("A tomato bed, worth 6 a harvest: 90% grown, muddy")
  garden = player.app.greenhouse.garden
  expect not garden.beds.has(tile(9, 1)) and garden.beds.size == 12 and garden.coins == 0
  expect player.app.marked is none

  unripe = player.watch(59)
  expect unripe.starts_with("Day 1 06:59") and unripe.contains("harvest: 99% grown")
  expect player.watch(1).contains("harvest: ripe")
}

test "a marked bed is tended as usual, and the clock and the other keys work as ever" {
  var player = Player.new(), unmarked = Player.new()
  _ = player.watch(3)
  _ = player.press_m_at(tile(4, 5))
  expect player.watch(8).contains("30 coins")
  harvested = player.watch(1)
  expect harvested.starts_with("Day 1 06:12") and harvested.contains("32 coins")

  _ = unmarked.watch(12)
  unmarked.app.cursor = tile(4, 5)
  for keys in ["1", "lx", "k1", "\tCgp", "b", "f", " ", "d"] {
    _ = player.press(keys)
    _ = unmarked.press(keys)
    expect player.app == App { ..unmarked.app, marked: tile(4, 5) }
  }
}

test "a move that can't be made is refused with its reason, and the mark stays" {
  var player = Player.new()
  expect player.press("m").contains("There's no bed here to move.")
  expect not player.press_m_at(tile(9, 1)).contains("no bed here")
  refusals = [
    (tile(7, 1), "A tomato needs more sun."),
    (tile(10, 1), "There's a bed here already."),
    (tile(0, 3), "The robots need this ramp"),
  ]
  for (spot, reason) in refusals {
    expect player.press_m_at(spot).contains(reason)
    expect player.app.greenhouse == Greenhouse.new() and player.app.marked == tile(9, 1)
  }

  expect player.press_m_at(tile(8, 1)).contains("A tomato bed, worth 6 a harvest: 90% grown")
}

test "Esc, m on the bed, digging it up, going back and reopening clear the mark and a refusal" {
  var player = Player.new()
  expect player.press("lkkmb").contains("as good as new")
  match each("\x1b", "m", "x2", "d\ry", "reopen") {
    "reopen" => player.app = App.reopen(player.app.name, player.app.to_save())
    keys => _ = player.press(keys)
  }

  expect player.app.refusal is none
  expect player.press("hjjm").contains("no bed here to move")
}

test "the mark outlasts the Esc that closes a dialog, and keys while the terminal is too small" {
  var player = Player.new()
  _ = player.press("lkkm")
  match each("?", "d", "q", "shrink") {
    "shrink" => {
      player.session.resize((79, 24))
      _ = player.press("m")
    }
    key => _ = player.press(key)
  }

  _ = player.press("\x1b")
  _ = player.resize((80, 24))
  expect player.press("hjjm").contains("A tomato bed, worth 6 a harvest: 90% grown")
}

test "with no mark, Esc leaves a refusal on the screen" {
  var player = Player.new()
  refused = player.press("m")
  expect player.press("\x1b") == refused
}

test "the mark shows without colour, under the cursor and under robots" {
  // Basil and Clover both come to this bed.
  var player = Player.new()
  run_to(edit player.app, at(1, 11, 35))
  _ = player.press_m_at(tile(5, 1))
  _ = player.press(each("", "l"))
  for _ in 0..20 {
    _ = player.watch(1)
    player.expect_right_mark()
  }
}

test "a bed can be moved too far away, and the screen says so first" {
  var player = Player.new()
  _ = player.press("CCCCCCCCccccpppppppppp\t".repeat(3))
  keys = player.screen().lines()[22..].join("\n")
  _ = player.press_m_at(tile(10, 1))
  expect player.is_told_too_far(17) and player.screen().contains(keys)
  player.expect_right_mark()
  player.expect_right_warning()
  expect player.press("m").contains(" 1 bed is too far")
  expect warned_of(player.press("mhm")) is none
  expect player.app.greenhouse.garden.beds.has(tile(16, 3))
}

test "a mark, a refusal on a tile that's too far and both warnings all fit at 80 by 24" {
  var player = Player.new()
  player.app.save_failure = "the disk is full"
  _ = player.press("{make_timid.repeat(3)}lkkm")
  (keys, refusal) = each(
    ("hhm", "A tomato needs more sun. Try farther from the wall. This tile is also too far."),
    ("lm", "There's a bed here already. Press x to dig it up. This tile is also too far."),
    ("jjhhhhhhhhm", "A tomato needs more sun. Try farther from the wall."),
  )
  screen = player.press(keys)
  expect screen.lines()[1 + floor_view.height].trim_end() == refusal
  expect screen.contains(wording.save_warning) and screen.contains(" Socket ")
  player.expect_right_mark()
  player.expect_right_warning()
}

test "a stranding's advice turns to the battery as that wears, and each item stays as it was" {
  set_time_limit(120s)
  var player = Player.new()
  _ = player.resize((80, 45))
  strandings = [
    (at(18, 22, 16), 61, "Day 18 22:16  Acorn ran flat and is stranded. More caution would help."),
    (at(19, 8, 43), 58, "Day 19 08:43  Acorn ran flat and is stranded. A new battery would help."),
  ]
  for (minute, health, item) in strandings {
    run_to(edit player.app, minute + 1)
    expect player.app.greenhouse.crew.robots[0].battery.health() == health
    expect news_on(player.screen()).last() == item
  }

  expect player.press("bCCCCCCC").contains("100%     40%")
  player.reopen()
  for (_, _, item) in strandings { expect news_on(player.screen()).has(item) }
}

test "a stranding has no advice if the battery is healthy and there's no more caution to give" {
  var player = Player.new()
  _ = player.press("ccccccccpppppppppp\t".repeat(3))
  run_to(edit player.app, at(2, 3, 57))
  (steps, advice) = each((8, ""), (7, " More caution would help."))
  _ = player.press("\t" + "C".repeat(steps))
  expect news_on(player.watch(2)).last() == "Day 2 03:58  Basil ran flat and is stranded.{advice}"
}

test "a robot that gives up on a moved bed is in the news at once, until that's gone back on" {
  var player = Player.new()
  _ = player.watch(1)
  _ = player.press(each(" ", ""))
  _ = player.press_m_at(tile(4, 5))
  expect news_on(player.press_m_at(tile(18, 0))) == [basil_gave_up]
  expect news_on(player.press("d\ry")).is_empty()
}

test "following a bed and digging one up make no news" {
  var player = Player.new()
  _ = player.watch(1)
  _ = player.press_m_at(tile(4, 5))
  (keys, doing) = each(("hhm", "off to harvest"), ("x", "heading home"))
  expect news_on(player.press(keys)).is_empty()
  expect wording.doing(player.app.greenhouse, 1) == doing
}

test "if one robot follows a bed and another gives up, just that one is in the news" {
  var player = Player.new()
  run_to(edit player.app, at(1, 11, 44))
  before = player.app.greenhouse.journal.news.size
  _ = player.press("CCCCCCCC\t".repeat(3))
  _ = player.press_m_at(tile(5, 1))
  expect news_on(player.press_m_at(tile(23, 6))).last()
    == "Day 1 11:44  Clover couldn't afford to follow its bed, and gave up."
  expect player.app.greenhouse.journal.news.size == before + 1
  expect player.app.greenhouse.crew.robots[1].job()?.spot == tile(23, 6)
}

test "three robots on one tile show as a count under the cursor" {
  var player = Player.new()
  _ = player.watch(1)
  expect player.tile_at(tile(1, 3)) == "ABC"
  _ = player.press("h".repeat(7))
  expect player.tile_at(tile(1, 3)) == "[3]"
}

test "two robots on one bed show as a count under the cursor or the mark" {
  var player = Player.new()
  run_to(edit player.app, at(1, 11, 47))
  _ = player.press("hhhkk")
  (keys, shown) = each(("", "[2]"), ("m", "»2«"), ("ml", "»2«"), ("l", "BC"))
  _ = player.press(keys)
  expect player.tile_at(tile(5, 1)).starts_with(shown)
}

// The ramp and the three tiles beside it, which are few enough that things often share one.
type NearColumn = Int where 0 <= it <= 3

test "wherever the robots, the cursor and the mark are, each robot is shown or counted" (
  columns: [NearColumn; 3],
) {
  var player = Player.new()
  var robots = [robot_with(80); 3]
  for id, column in columns { robots[id] = robot_with(80, column) }
  player.app.greenhouse = without_beds(robots)
  for cursor in 0..=3 {
    for marked in [none, some(1), some(2), some(3)] {
      (player.app.cursor, player.app.marked) = (tiles_out(cursor), marked.map(at => tiles_out(at)))
      for column in 0..=3 {
        here = [0, 1, 2].filter(id => columns[id] == column).map(id => Text(wording.initial(id)))
        plain = match here {
          _ if column == 0 => "≡≡≡"
          [] => " · "
          [alone] => " {alone} "
          else => here.join("").pad_end(3)
        }

        middle = if column > 0 and here.size > 1 { "{here.size}" } else { "{plain.char_list()[1]}" }
        expect player.tile_at(tiles_out(column))
          == if marked == column {
            "»{middle}«"
          } else if cursor == column {
            "[{middle}]"
          } else {
            plain
          }
      }
    }
  }
}
