import extra/tui
import ./clock { minutes_per_day }
import ./floor { Spot }
import ./greenhouse { battery_price }
import ./testing/fixtures { full_diary, tile }
import ./testing/player { Player }
import ./testing/times { at, run_for, run_to }

// ## In the greenhouse

test "the cursor stops at the glass" {
  var player = Player.new()
  _ = player.press("lj".repeat(30))
  expect player.app.cursor == Spot { column: 23, row: 6 }
}

test "a bed is laid at the cursor, paid for, and refunded when it's dug up" {
  var player = Player.new()
  laid = player.press("\x1b[Cj2")
  expect laid.contains("15 coins") and laid.contains("[.]")
  expect laid.contains("A tomato bed, worth 6 a harvest: 0% grown, thirsty")
  expect player.app.greenhouse.garden.beds.has(Spot { column: 9, row: 4 })
  expect player.press("x").contains("30 coins")
}

test "the dial keys change the selected robot, and no other" {
  var player = Player.new()
  screen = player.press("\tcGpp")
  expect screen.contains(" Acorn   ▄▄▖▁▁▁  40%   100%      5%      60%     70%")
  expect screen.contains("▸Basil   ▄▄▄▄▁▁  65%   100%     25%     100%     90%")
  expect player.press("\t\tCgP").contains("▸Acorn   ▄▄▖▁▁▁  40%   100%     10%      50%     75%")
}

test "b asks for a new battery" {
  var player = Player.new()
  expect player.press("b").contains("as good as new")
}

test "b buys a battery for the selected robot, and no other" {
  selected = each(0..3)
  var player = Player.new()
  run_for(edit player.app.greenhouse, 2 * minutes_per_day)
  coins = player.app.greenhouse.garden.coins
  _ = player.press("\t".repeat(selected) + "b")
  expect player.app.greenhouse.garden.coins == coins - battery_price
  for id, robot in player.app.greenhouse.crew.robots {
    expect (robot.battery.health() == 100) == (id == selected)
  }
}

test "the clock runs, speeds up and pauses" {
  var player = Player.new()
  expect player.watch(5).contains("Day 1 06:05")
  expect player.press("f").contains("speed ×4") and player.watch(5).contains("Day 1 06:25")
  expect player.press(" ").contains("PAUSED") and player.watch(5).contains("Day 1 06:25")
}

test "any keys can be pressed on a screen of any size" (columns: u8, rows: u8, choices: List<u8>) {
  set_time_limit(120s)
  var player = Player.new()
  for choice in choices {
    events = player.session.active_events()
    player.session.send_event(events[choice % events.size])
    _ = player.watch(1)
  }

  player.session.resize((Int(columns), Int(rows)))
  _ = player.screen()
}

// ## On a terminal that's too small

test "the game waits while the terminal is too small" {
  var player = Player.new()
  player.session.resize(each((79, 24), (80, 23)))
  expect player.screen().contains("needs 80 columns")
  _ = player.watch(5)
  player.session.resize((120, 40))
  expect player.screen().contains("Day 1 06:00")
}

test "a tomato can't be dug up while the terminal is too small to show it" {
  var player = Player.new()
  before = player.press(" lkk")
  expect ["PAUSED", "A tomato bed", "30 coins"].all(words => before.contains(words))

  _ = player.resize(each((79, 24), (80, 23)))
  _ = player.press("x\tCj1bf ?")
  expect player.resize((80, 24)) == before
  expect player.press("x").contains("45 coins")
}

test "a key that comes straight after a resize goes by the new size" {
  var player = Player.new()
  _ = player.press(" lkk")
  player.session.resize((60, 20))
  _ = player.press("x")
  expect player.app.greenhouse.garden.coins == 30
  player.session.resize(each((80, 24), (200, 60)))
  expect player.press("x").contains("45 coins")
}

test "y doesn't go back while the terminal is too small" {
  var player = Player.new()
  run_to(edit player.app, at(2, 12))
  question = player.press(" dj\r")
  expect question.starts_with("Day 2 12:00") and question.contains("morning of day 1?")

  // Nothing is drawn between the resize and the key.
  player.session.resize(each((79, 24), (80, 23)))
  _ = player.press("y")
  expect player.resize((80, 24)) == question
  expect player.press("y").starts_with("Day 1 06:00")
}

// Every key that types an ASCII character, and the common ones that don't.
fn keyboard() -> List<tui.Key> {
  others: List<tui.Key> = [:tab, :enter, :backspace, :delete, :escape, :up, :down, :left, :right]
  List.filled_by(95, index => tui.Key.char(Char(u8(32 + index)))) + others
}

data SmallTerminal { columns: u8, rows: u8 } where columns < 80 or rows < 24

test "on any terminal that's too small, a key can only ask to quit or answer a dialog" (
  small: SmallTerminal,
  is_paused: Bool,
  is_on_bed: Bool,
  is_marked: Bool,
  dialog: Dialog?,
) {
  set_time_limit(120s)
  var player = Player.new()
  cursor = Spot { column: 9, row: if is_on_bed { 1 } else { 2 } }
  marked = if is_marked { tile(9, 1) } else { none }
  before = App { ..player.app, diary: full_diary(), cursor, is_paused, dialog, marked }
  player.session.resize((Int(small.columns), Int(small.rows)))
  for key in keyboard().filter(key => (dialog, key) != (:quit, :char('y'))) {
    player.app = before
    player.session.send_event(:key(key, :plain))
    _ = player.screen()
    expect player.app == App { ..before, dialog: dialog_after(dialog, key) }
    expect not player.session.has_quit()
  }

  player.app = before
  _ = player.press("y")
  expect player.session.has_quit() == (dialog == :quit)
}

fn dialog_after(dialog: Dialog?, key: tui.Key) -> Dialog? {
  match (dialog, key) {
    (none, :char('q')) => :quit
    (some(:quit), :char('n') | :escape) => none
    (some(:help(_)), :char('?') | :char('q') | :escape) => none
    (some(:diary(_)), :escape) => none
    (some(:go_back(ago)), :char('n') | :escape) => :diary(ago)
    else => dialog
  }
}
