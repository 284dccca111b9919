// These run the real main, again and again, on one simulated machine.
import sim
import extra/tui
import server/scenarios {
  main_host, read_file_bytes, remove_file, run_command, set_disk_fault, start_command, wait,
  write_file,
}
import ./app { App }
import ./main
import ./testing/forgery { forged_with }
import ./testing/golden { day_2_save, stranded_save }
import ./testing/machine { Exit, Window, files, gardens, home_save, install, on_machine }
import ./testing/player { make_timid }
import ./testing/screens { basil_gave_up, day_1, day_2, day_3, day_9, rows_on }
import ./testing/times { at, run_to }
import ./wording { save_warning }

with scenarios

const saving_exits = [Exit.quit, :ctrl_c, :sigterm, :hang_up, :end_of_input]

test "a garden is saved however it's left, on a terminal of any size" {
  on_machine(() => {
    var window = Window.new()
    _ = window.wait_for("06:03")
    before = window.press("2l\tCf ")
    window.game.resize(each(80, 60), 24)
    _ = window.leave(each(saving_exits))
    wait(1h)

    var reopened = Window.new("home")
    wait(1s)
    expect reopened.screen() == before
    expect files() == [home_save, "{gardens}/home.lock"]
  })
}

test "a garden that's left in the middle of a rescue carries on with it, and has its diary" {
  set_time_limit(120s)
  var app = App.new("plot2")
  run_to(edit app, at(9, 1, 57))
  on_machine(() => {
    install(app)
    var window = Window.new("plot2")
    before = window.press("jl\t\t")
    for words in ["Day 9 01:57", "PAUSED", "▸Clover"] { expect before.contains(words) }
    expect before.lines().any(line => line.starts_with(" Basil") and line.contains("Acorn"))
    for exit in saving_exits {
      _ = window.leave(exit)
      window = Window.new("plot2")
      expect window.screen() == before
    }

    _ = window.press(" ")
    _ = window.wait_for("Day 9 01:59  Basil towed Acorn home.")
    _ = window.press("ff")
    _ = window.wait_for("warm day")
    rows = rows_on(window.press("d"))
    expect rows.map(row => row.first_bytes(1)).join("") == "9876543" and rows[0] == day_9
    expect rows_on(window.press("jjjjjj\ryd")) == [day_3]

    var other = Window.new()
    expect other.screen().starts_with("Day 1 06:00  warm day  speed ×1")
  })
}

test "a garden that an earlier version saved still opens, with its diary" {
  on_machine(() => {
    write_file(home_save, day_2_save)
    var window = Window.new()
    expect window.screen().starts_with("Day 2 06:00") and window.screen().contains("126 coins")
    expect rows_on(window.press("d")) == [day_2, day_1]
    expect window.press("j\ry").starts_with("Day 1 06:00")
  })
}

test "a garden that an earlier version saved still has its news, and so do its mornings" {
  on_machine(() => {
    write_file(home_save, stranded_save)
    var window = Window.new()
    screen = window.screen()
    expect screen.contains("Day 2 03:58  Basil ran flat and is stranded.")
    expect screen.contains("Day 2 04:13  Acorn towed Basil home.")
    expect rows_on(window.press("d")).size == 2 and window.press("\ry") == screen
    expect window.leave(:quit) == 0

    window = Window.new()
    expect window.screen() == screen
  })
}

test "a move is saved and a mark isn't, and going back undoes the move" {
  var app = App.new()
  run_to(edit app, at(2, 6))
  on_machine(() => {
    if each(true, false) { install(app) } else { write_file(home_save, day_2_save) }
    var window = Window.new()
    morning = window.screen()
    moved = window.press("llkkmhhjjm")
    expect moved.contains("A tomato bed")
    _ = window.press("m")
    expect window.leave(:quit) == 0

    window = Window.new()
    expect window.screen() == moved
    expect window.press("d\ry") == morning and morning.contains("126 coins")
    expect window.press("llkk").contains("A tomato bed")
    expect rows_on(window.press("d")) == [day_2, day_1]
  })
}

fn expect_refused(reason: Str) {
  before = read_file_bytes(home_save)
  refusal = run_command("")
  expect refusal.exit_code == 1 and refusal.stdout == ""
  expect refusal.stderr == "robots: can't open the garden home: {reason}\n"
  expect read_file_bytes(home_save) == before
}

test "a garden is refused while it's open in another game, and others aren't" {
  on_machine(() => {
    window = Window.new()
    expect_refused("it's open in another game")
    expect Window.new("plot2").leave(:quit) == 0
    _ = window.leave(each(Exit.quit, :sigkill))
    expect Window.new().leave(:quit) == 0
  })
}

test "of three games that start on a garden at once, just one gets it" {
  on_machine(() => {
    exit_codes = simulate(only: [], () => {
      games = [0, 1, 2].map(_ => start_command("", has_terminal: true))
      games.filter_map(game => game.wait_for_exit(5s))
    })

    expect exit_codes == [1, 1]
  })
}

test "a damaged save is refused, and left as it was" {
  on_machine(() => {
    var contents = save.encode(App.new().to_save())
    match each("empty", "half", "changed") {
      "empty" => contents.clear()
      "half" => contents.truncate(contents.size / 2)
      else => contents[100] ^= 1
    }

    write_file(home_save, contents)
    expect_refused("its save is damaged")
  })
}

test "a save that breaks a rule is refused, and left as it was" {
  on_machine(() => {
    write_file(home_save, forged_with(each(:minute_held_twice, :chore_with_no_bed)))
    expect_refused("its save breaks the game's rules")
  })
}

test "a save that can't be read is refused, and left as it was" {
  on_machine(() => {
    install(App.new())
    main_host().edit_disk(disk => disk.denied.push(home_save))
    expect_refused("\"{home_save}\": access is denied")
  })
}

test "a bad name exits with 2, and makes no file" {
  on_machine(() => {
    name = each("../x", "Home", "abcdefghijklmnopqrstu", "''", "a.b", "é", "one two")
    expect run_command(name, has_terminal: true).exit_code == 2
    expect files().is_empty()
  })
}

test "a name can be 1 to 20 letters and digits, and XDG_STATE_HOME comes before HOME" {
  on_machine(() => {
    name = each("0", "help", "abcdefghijklmnopqz09")
    expect Window.new("XDG_STATE_HOME=/state {name}").leave(:quit) == 0
    expect files() == ["/state/three-robots/{name}.garden", "/state/three-robots/{name}.lock"]
  })
}

fn Window.kill_and_reopen(edit self) -> Text {
  _ = @leave(:sigkill)
  self = Window.new()
  @screen()
}

test "a new garden is saved as it starts" {
  on_machine(() => {
    var window = Window.new()
    expect window.press("2").contains("15 coins")
    screen = window.kill_and_reopen()
    expect screen.starts_with("Day 1 06:00  warm day  PAUSED") and screen.contains("30 coins")
  })
}

test "a game that's killed reopens at 06:00 exactly, at any speed" {
  on_machine(() => {
    var window = Window.open_at(at(2, 5, 55))
    _ = window.press(each(" ", "f ", "ff "))
    _ = window.wait_for("Day 2 06:11")
    _ = window.press(" dj\r")
    window.game.resize(79, 24)
    _ = window.wait_for("needs 80 columns")
    _ = window.press("y")

    screen = window.kill_and_reopen()
    expect screen.starts_with("Day 2 06:00  warm day  PAUSED") and screen.contains("126 coins")
    expect rows_on(window.press("d")) == [day_2, day_1]
  })
}

test "going back is saved at once, with the best 24 hours that it kept" {
  var app = App.new()
  app.lay(:tomato)
  app.move_cursor(1, 0)
  app.lay(:tomato)
  run_to(edit app, at(3, 6))
  on_machine(() => {
    install(app)
    var window = Window.new()
    screen = window.press("djj\ry")
    expect screen.contains("Kitchen garden  30 coins") and screen.contains("best 132")
    expect window.kill_and_reopen() == screen
    expect rows_on(window.press("d")) == [day_1]
  })
}

// Returns a timid crew's garden on day 3, whose disk has been full since just after 06:00 on day 2.
fn window_with_full_disk() -> Window {
  var window = Window.open_at(at(2, 5, 59))
  _ = window.press(" ")
  _ = window.wait_for("Day 2 06:01")
  set_disk_fault(:full)
  expect not window.press(make_timid.repeat(3) + "ff").contains(save_warning)
  expect window.wait_for(save_warning).starts_with("Day 3 06:")
  window
}

test "if saving fails, it warns, play goes on, leaving says so, and the old save stays" {
  set_time_limit(120s)
  on_machine(() => {
    var window = window_with_full_disk()
    screen = window.wait_for("Day 3 07:")
    for words in [save_warning, wording.too_far_warning(10), "b battery (90)", "q quit"] {
      expect screen.contains(words)
    }

    expect screen.contains(" Socket ") and not screen.contains("…")
    question = window.press("q")
    expect question.contains("│ The last save failed.") and question.contains("The garden home")

    (keys, exit_code) = each(("y", 1), ("\x03", 130))
    window.game.type_text(keys)
    expect window.game.wait_for_exit(10s) == exit_code
    expect window.game.stderr().starts_with("robots: the garden home wasn't saved: ")

    window = Window.new()
    expect window.screen().starts_with("Day 2 06:00") and window.screen().contains(save_warning)
  })
}

test "the warning about saving goes with the next save that works" {
  set_time_limit(120s)
  on_machine(() => {
    var window = window_with_full_disk()
    set_disk_fault(:ok)
    expect window.wait_for("Day 4 05:").contains(save_warning)
    expect not window.wait_for("Day 4 06:").contains(save_warning)
    expect window.leave(:quit) == 0 and window.game.stderr() == ""
  })
}

test "a kill, a power cut or a bad disk at any moment leaves a whole save, which opens" {
  set_time_limit(120s)
  var app = App.new()
  app.lay(:tomato)
  opened = app
  app.go_back(0)
  gone_back = app
  app.lay(:lettuce)
  saves = [opened, gone_back, app].map(game => save.encode(game.to_save()))

  on_machine(() => {
    install(opened)
    result = simulate(() => run_command("", input: "d\ry1qy", has_terminal: true))
    contents = read_file_bytes(home_save) else panic("the save is gone")
    expect saves.has(contents) and (result.exit_code != 0 or contents == saves[2])
    expect Window.new().leave(:quit) == 0
  })
}

test "with nowhere to save, it plays with a warning, and y exits with 1" {
  scenarios.run(main.main, autostart: false, files: [("/a_file", "")], () => {
    var window = Window.new(each("", "HOME=/a_file"))
    expect window.screen().contains(save_warning)
    _ = window.wait_for("06:05")
    expect window.leave(:quit) == 1
    expect window.game.stderr().starts_with("robots: the garden home wasn't saved: ")
    expect files() == ["/a_file"]
  })
}

// Returns a game that started while it couldn't lock its garden, which it now could.
fn window_without_lock() -> Window {
  main_host().edit_disk(disk => disk.denied.push("{gardens}/home.lock"))
  var window = Window.new()
  expect window.press(" 2").contains(save_warning)
  main_host().edit_disk(disk => disk.denied.clear())
  window
}

test "a game that couldn't lock its garden does so with its next save" {
  on_machine(() => {
    var window = window_without_lock()
    expect not window.press("d\ry").contains(save_warning)
    expect_refused("it's open in another game")
    expect window.leave(:quit) == 0
  })
}

test "a game that couldn't lock its garden never saves over another game's" {
  on_machine(() => {
    first = window_without_lock()
    second = Window.new()
    if each(true, false) { expect second.leave(:quit) == 0 }
    before = read_file_bytes(home_save)
    expect first.leave(:quit) == 1 and read_file_bytes(home_save) == before
  })
}

test "a game whose files are removed makes them again with its next save" {
  on_machine(() => {
    var window = Window.new()
    delete(:folder)
    expect not window.press("d\ry").contains(save_warning) and files().has(home_save)
    expect_refused("it's open in another game")
  })
}

type Deletion = lock | save | folder

fn delete(deletion: Deletion) {
  match deletion {
    :lock => remove_file("{gardens}/home.lock")
    :save => remove_file(home_save)
    :folder => main_host().run_function(() => io.remove_tree("/home/ann/.local/state/three-robots"))
  }
}

// Runs a paused game at top speed until it has saved day 2's morning, and returns the screen.
fn Window.pause_after_next_morning(edit self) -> Text {
  _ = @press("ff ")
  _ = @wait_for("Day 2 07:")
  @press(" ")
}

const saved_elsewhere =
  "robots: the garden home wasn't saved: another game has saved it since this one began\n"

test "a game whose lock was deleted doesn't save over a second game's play" {
  set_time_limit(120s)
  on_machine(() => {
    var first = Window.new()
    first.pause_at(at(1, 8, 42))
    delete(each(Deletion.lock, :folder))
    var second = Window.new()
    second.pause_at(at(1, 15, 22))
    expect second.leave(:quit) == 0

    before = read_file_bytes(home_save)
    if each(false, true) {
      expect first.pause_after_next_morning().contains(save_warning)
    }

    expect first.leave(:quit) == 1 and first.game.stderr() == saved_elsewhere
    expect read_file_bytes(home_save) == before

    var reopened = Window.new()
    expect reopened.screen().starts_with("Day 1 15:22")
  })
}

test "with no second game, a garden whose files were deleted is saved again without a warning" {
  set_time_limit(120s)
  on_machine(() => {
    var window = Window.new()
    window.pause_at(at(1, 8, 42))
    delete(each(Deletion.all))
    screen = window.pause_after_next_morning()
    expect not screen.contains(save_warning)
    expect window.leave(:quit) == 0 and window.game.stderr() == ""

    window = Window.new()
    expect window.screen() == screen
  })
}

// A running game, and what the save held when that game last read or saved it.
type Rival { window: Window, seen: List<u8>? }

fn Rival.open() -> Rival? {
  game = start_command("", has_terminal: true)
  if game.wait_for_exit(100ms) is not none { return none }
  Rival { window: Window { game, pane: tui.Pane.new(80, 24, 0) }, seen: read_file_bytes(home_save) }
}

// Has it save something new, by going back or by leaving. That has to work just if it replaces
// nothing that it hasn't seen.
fn Rival.play_and_save(edit self, is_leaving: Bool) {
  before = read_file_bytes(home_save)
  _ = @window.press("\t")
  is_saved = if is_leaving {
    @window.leave(:quit) == 0
  } else {
    not @window.press("d\ry").contains(save_warning)
  }

  after = read_file_bytes(home_save)
  expect is_saved == (before is none or before == @seen)
  if is_saved {
    expect after is not none and after != @seen
    @seen = after
  } else {
    expect after == before
  }
}

type RivalStep = open(after: Deletion?) | delete(Deletion) | save(nth: u8) | leave(nth: u8)
type RivalSteps = List<RivalStep> where it.size <= 10

test "whatever is deleted, and however games take turns, a save replaces only what it has seen" (
  steps: RivalSteps,
) {
  set_time_limit(120s)
  on_machine(() => {
    var rivals: List<Rival> = [Rival.open() else panic("the first game was refused")]
    for step in steps {
      match step {
        :open(deletion) => {
          if deletion is some(files) { delete(files) }
          if Rival.open() is some(rival) { rivals.push(rival) }
        }
        :delete(deletion) => delete(deletion)
        :save(nth) if not rivals.is_empty() => rivals[nth % rivals.size].play_and_save(false)
        :leave(nth) if not rivals.is_empty() => {
          var rival = rivals.remove(nth % rivals.size)
          rival.play_and_save(is_leaving: true)
        }
        :save(_) | :leave(_) => {}
      }
    }

    for edit rival in rivals { rival.play_and_save(is_leaving: true) }
  })
}

test "if a second game plays and leaves at any point in the first's save, just one of them saves" {
  set_time_limit(120s)
  on_machine(() => {
    var first = Window.new()
    _ = first.press(" l")
    delete(:lock)
    var second = Window.new()
    _ = second.press("h")
    operation = each(1..=60)
    (first_code, second_code) =
      sim.pause_at_file_operation(operation, 1s, () => first.leave(:quit), _ => second.leave(:quit))

    if operation == 60 { expect second_code is none }  // So no operation was left out.
    expect (first_code, second_code) is (0, none) | (0, some(1)) | (1, some(0))
    kept = save.decode(read_file_bytes(home_save) else panic("the save is gone"))
    expect kept.cursor.column == if first_code == 0 { 9 } else { 7 }
  })
}

test "a game doesn't take its own save for another's, at whatever point that one failed" {
  set_time_limit(120s)
  on_machine(() => {
    var window = Window.new()
    calls = each(0..=100)
    main_host().edit_disk(disk => disk.failing_calls = [calls])
    _ = window.press("ld\ry")
    was_missed = main_host().edit_disk(disk => not replace(edit disk.failing_calls, []).is_empty())
    if calls == 100 { expect was_missed }  // So no call was left out.

    _ = window.press("l")
    expect window.leave(:quit) == 0
  })
}

test "a signal that comes in the middle of a save doesn't make it look like another game's" {
  set_time_limit(120s)
  on_machine(() => {
    var window = Window.new()
    set_disk_fault(:slow(10ms))
    window.game.type_text("ld\ry")
    wait(5ms * each(1..=40))
    _ = window.leave(:sigterm)
    expect window.game.stderr() == ""
    expect save.decode(read_file_bytes(home_save) else panic("the save is gone")).cursor.column == 9
  })
}

test "on Linux, LOCALAPPDATA doesn't hide a garden" {
  on_machine(() => {
    var window = Window.new()
    before = window.press(" 2")
    expect before.starts_with("Day 1 06:00  warm day  PAUSED") and before.contains("15 coins")
    for folder in ["/home/ann/elsewhere", `C:\Users\me\AppData\Local`] {
      expect window.leave(:quit) == 0
      window = Window.new("LOCALAPPDATA='{folder}'")
      expect window.screen() == before
      expect files() == [home_save, "{gardens}/home.lock"]
    }
  })
}

test "a garden that's left in the minute that a robot gave up reopens with that news" {
  on_machine(() => {
    var window = Window.new()
    window.pause_at(at(1, 6, 1))
    screen = window.press("hhhhjjm{"l".repeat(14)}kkkkkm")
    expect screen.contains(basil_gave_up)
    expect window.leave(:quit) == 0

    window = Window.new()
    expect window.screen() == screen
  })
}
