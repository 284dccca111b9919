// These run the real main, again and again, on one simulated machine.
import sim
import extra/tui
import server/scenarios {
  main_host, read_file_bytes, remove_file, run_command, set_disk_fault, start_command, wait,
  write_file,
}
import ./app { App }
import ./testing/forgery { forged_with }
import ./testing/machine { Exit, Window, files, gardens, home_save, install, on_machine }
import ./testing/times { at }
import ./wording { save_warning }

with scenarios

// ## Where gardens are kept
// main.tests tries each operating system, which takes fakes that a scenario can't have.

test "on Linux, LOCALAPPDATA doesn't hide a garden" {
  on_machine(() => {
    var window = Window.new()
    before = window.press(" 2")
    expect before.starts_with("Day 1 06:00  warm day  PAUSED") and before.contains("15 coins")
    for folder in ["/home/ann/elsewhere", `C:\Users\me\AppData\Local`] {
      expect window.leave(:quit) == 0
      window = Window.new("LOCALAPPDATA='{folder}'")
      expect window.screen() == before
      expect files() == [home_save, "{gardens}/home.lock"]
    }
  })
}

// ## Saves that are refused

fn expect_refused(reason: Str) {
  before = read_file_bytes(home_save)
  refusal = run_command("")
  expect refusal.exit_code == 1 and refusal.stdout == ""
  expect refusal.stderr == "robots: can't open the garden home: {reason}\n"
  expect read_file_bytes(home_save) == before
}

test "a damaged save is refused, and left as it was" {
  on_machine(() => {
    var contents = save.encode(App.new().to_save())
    match each("empty", "half", "changed") {
      "empty" => contents.clear()
      "half" => contents.truncate(contents.size / 2)
      else => contents[100] ^= 1
    }

    write_file(home_save, contents)
    expect_refused("its save is damaged")
  })
}

test "a save that breaks a rule is refused, and left as it was" {
  on_machine(() => {
    write_file(home_save, forged_with(each(:minute_held_twice, :chore_with_no_bed)))
    expect_refused("its save breaks the game's rules")
  })
}

test "a save that can't be read is refused, and left as it was" {
  on_machine(() => {
    install(App.new())
    main_host().edit_disk(disk => disk.denied.push(home_save))
    expect_refused("\"{home_save}\": access is denied")
  })
}

// ## The lock

type Deletion = lock | save | folder

fn delete(deletion: Deletion) {
  match deletion {
    :lock => remove_file("{gardens}/home.lock")
    :save => remove_file(home_save)
    :folder => main_host().run_function(() => io.remove_tree("/home/ann/.local/state/three-robots"))
  }
}

test "a garden is refused while it's open in another game, and others aren't" {
  on_machine(() => {
    window = Window.new()
    expect_refused("it's open in another game")
    expect Window.new("plot2").leave(:quit) == 0
    _ = window.leave(each(Exit.quit, :sigkill))
    expect Window.new().leave(:quit) == 0
  })
}

test "of three games that start on a garden at once, just one gets it" {
  on_machine(() => {
    games = simulate(only: [], () => {
      started = [0, 1, 2].map(_ => start_command("", has_terminal: true))
      for game in started { _ = game.wait_for_exit(5s) }
      started
    })

    // The simulation can hold a game up for longer than those waits, so this looks once it's over.
    expect games.filter_map(game => game.wait_for_exit(1s)) == [1, 1]
  })
}

// Returns a game that started while it couldn't lock its garden, which it now could.
fn window_without_lock() -> Window {
  main_host().edit_disk(disk => disk.denied.push("{gardens}/home.lock"))
  var window = Window.new()
  expect window.press(" 2").contains(save_warning)
  main_host().edit_disk(disk => disk.denied.clear())
  window
}

test "a game that couldn't lock its garden does so with its next save" {
  on_machine(() => {
    var window = window_without_lock()
    expect not window.press("d\ry").contains(save_warning)
    expect_refused("it's open in another game")
    expect window.leave(:quit) == 0
  })
}

test "a game whose files are removed makes them again with its next save" {
  on_machine(() => {
    var window = Window.new()
    delete(:folder)
    expect not window.press("d\ry").contains(save_warning) and files().has(home_save)
    expect_refused("it's open in another game")
  })
}

// Runs a paused game at top speed until it has saved day 2's morning, and returns the screen.
fn Window.pause_after_next_morning(edit self) -> Text {
  _ = @press("ff ")
  _ = @wait_for("Day 2 07:")
  @press(" ")
}

test "with no second game, a garden whose files were deleted is saved again without a warning" {
  set_time_limit(120s)
  on_machine(() => {
    var window = Window.new()
    window.pause_at(at(1, 8, 42))
    delete(each(Deletion.all))
    screen = window.pause_after_next_morning()
    expect not screen.contains(save_warning)
    expect window.leave(:quit) == 0 and window.game.stderr() == ""

    window = Window.new()
    expect window.screen() == screen
  })
}

// ## Another game's play

test "a game that couldn't lock its garden never saves over another game's" {
  on_machine(() => {
    first = window_without_lock()
    second = Window.new()
    if each(true, false) { expect second.leave(:quit) == 0 }
    before = read_file_bytes(home_save)
    expect first.leave(:quit) == 1 and read_file_bytes(home_save) == before
  })
}

const saved_elsewhere =
  "robots: the garden home wasn't saved: another game has saved it since this one began\n"

test "a game whose lock was deleted doesn't save over a second game's play" {
  set_time_limit(120s)
  on_machine(() => {
    var first = Window.new()
    first.pause_at(at(1, 8, 42))
    delete(each(Deletion.lock, :folder))
    var second = Window.new()
    second.pause_at(at(1, 15, 22))
    expect second.leave(:quit) == 0

    before = read_file_bytes(home_save)
    if each(false, true) {
      expect first.pause_after_next_morning().contains(save_warning)
    }

    expect first.leave(:quit) == 1 and first.game.stderr() == saved_elsewhere
    expect read_file_bytes(home_save) == before

    var reopened = Window.new()
    expect reopened.screen().starts_with("Day 1 15:22")
  })
}

// A running game, what the save held when that game last read or saved it, and its selected robot.
type Rival { window: Window, seen: List<u8>?, selected: Int }

fn selected_in(contents: List<u8>?) -> Int {
  save.decode(contents else panic("there's no save")).selected
}

fn Rival.open() -> Rival? {
  game = start_command("", has_terminal: true)
  if game.wait_for_exit(100ms) is not none { return none }

  seen = read_file_bytes(home_save)
  Rival {
    window: Window { game, pane: tui.Pane.new(80, 24, 0) },
    seen,
    selected: selected_in(seen),
  }
}

// Has it select the next robot and save, by going back or by leaving. That has to work just if it
// replaces nothing that it hasn't seen.
fn Rival.play_and_save(edit self, is_leaving: Bool) {
  before = read_file_bytes(home_save)
  _ = @window.press("\t")
  @selected = (@selected + 1) % 3
  is_saved = if is_leaving {
    @window.leave(:quit) == 0
  } else {
    not @window.press("d\ry").contains(save_warning)
  }

  after = read_file_bytes(home_save)
  expect is_saved == (before is none or before == @seen)
  if is_saved {
    expect selected_in(after) == @selected
    @seen = after
  } else {
    expect after == before
  }
}

type RivalStep = open(after: Deletion?) | delete(Deletion) | save(nth: u8) | leave(nth: u8)
type RivalSteps = List<RivalStep> where it.size <= 10

fn expect_rivals_take_turns(steps: RivalSteps) {
  on_machine(() => {
    var rivals: List<Rival> = [Rival.open() else panic("the first game was refused")]
    for step in steps {
      match step {
        :open(deletion) => {
          if deletion is some(files) { delete(files) }
          if Rival.open() is some(rival) { rivals.push(rival) }
        }
        :delete(deletion) => delete(deletion)
        :save(nth) if not rivals.is_empty() => rivals[nth % rivals.size].play_and_save(false)
        :leave(nth) if not rivals.is_empty() => {
          var rival = rivals.remove(nth % rivals.size)
          rival.play_and_save(is_leaving: true)
        }
        :save(_) | :leave(_) => {}
      }
    }

    for edit rival in rivals { rival.play_and_save(is_leaving: true) }
  })
}

test "whatever is deleted, and however games take turns, a save replaces only what it has seen" (
  steps: RivalSteps,
) {
  set_time_limit(120s)
  expect_rivals_take_turns(steps)
}

test "a game may save again once the other's save has come round to the bytes that it read" {
  expect_rivals_take_turns([:open(:lock), :save(0), :save(0), :save(1), :save(1)])
}

test "if a second game plays and leaves at any point in the first's save, just one of them saves" {
  set_time_limit(120s)
  on_machine(() => {
    var first = Window.new()
    _ = first.press(" l")
    delete(:lock)
    var second = Window.new()
    _ = second.press("h")
    operation = each(1..=60)
    (first_code, second_code) =
      sim.pause_at_file_operation(operation, 1s, () => first.leave(:quit), _ => second.leave(:quit))

    if operation == 60 { expect second_code is none }  // So no operation was left out.
    expect (first_code, second_code) is (0, none) | (0, some(1)) | (1, some(0))
    kept = save.decode(read_file_bytes(home_save) else panic("the save is gone"))
    expect kept.cursor.column == if first_code == 0 { 9 } else { 7 }
  })
}

// ## Saves that are cut short

test "a kill, a power cut or a bad disk at any moment leaves a whole save, which opens" {
  set_time_limit(120s)
  var app = App.new()
  app.lay(:tomato)
  opened = app
  app.go_back(0)
  gone_back = app
  app.lay(:lettuce)
  saves = [opened, gone_back, app].map(game => save.encode(game.to_save()))

  on_machine(() => {
    install(opened)
    result = simulate(() => run_command("", input: "d\ry1qy", has_terminal: true))
    contents = read_file_bytes(home_save) else panic("the save is gone")
    expect saves.has(contents) and (result.exit_code != 0 or contents == saves[2])
    expect Window.new().leave(:quit) == 0
  })
}

test "a game doesn't take its own save for another's, at whatever point that one failed" {
  set_time_limit(120s)
  on_machine(() => {
    var window = Window.new()
    calls = each(0..=100)
    main_host().edit_disk(disk => disk.failing_calls = [calls])
    _ = window.press("ld\ry")
    was_missed = main_host().edit_disk(disk => not replace(edit disk.failing_calls, []).is_empty())
    if calls == 100 { expect was_missed }  // So no call was left out.

    _ = window.press("l")
    expect window.leave(:quit) == 0
  })
}

test "a signal that comes in the middle of a save doesn't make it look like another game's" {
  set_time_limit(120s)
  on_machine(() => {
    var window = Window.new()
    set_disk_fault(:slow(10ms))
    window.game.type_text("ld\ry")
    wait(5ms * each(1..=40))
    _ = window.leave(:sigterm)
    expect window.game.stderr() == ""
    expect save.decode(read_file_bytes(home_save) else panic("the save is gone")).cursor.column == 9
  })
}
