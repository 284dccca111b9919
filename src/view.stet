// The screen's layout, and what each key does.
import extra/term_ui as ui
import ./app { App }
import ./crew_view
import ./diary { MorningsAgo }
import ./diary_view
import ./floor_view
import ./greenhouse { Greenhouse, battery_price }
import ./help
import ./key_line
import ./news_view
import ./palette
import ./rank
import ./reach
import ./strip_view
import ./temperament { Dial }
import ./wording

const beat = 200ms
const min_rows = 24

pub fn show(edit app: App) {
  var is_too_small = true
  ui.with_size((columns, rows) => {
    is_too_small = columns < floor_view.width or rows < min_rows
    if is_too_small {
      ui.text(
        "The greenhouse needs {floor_view.width} columns and {min_rows} rows. It's paused until it has them."
      )
    } else {
      play(edit app, columns)
    }
  })

  if ui.is_pressed(:char('q')) { app.dialog = :quit }

  match app.dialog {
    some(:help(page)) => help_dialog(edit app, page, is_too_small)
    some(:quit) => quit_dialog(edit app)
    some(:diary(selected)) => diary_dialog(edit app, selected, is_too_small)
    some(:go_back(ago)) => go_back_dialog(edit app, ago, is_too_small)
    none => {}
  }
}

// The clock and the orders belong in here, so that they only run while the game is drawn.
fn play(edit app: App, columns: Size) {
  if app.is_running() and ui.every("beat", beat) { app.beat() }
  ui.column(width: :fixed(min(columns, strip_view.max_width)), height: :fill, () => game(app))

  garden_keys(edit app)
  robot_keys(edit app)
  if ui.is_pressed(:char(' ')) { app.is_paused = not app.is_paused }
  if ui.is_pressed(:char('f')) { app.change_speed() }
  if ui.is_pressed(:char('d')) { app.dialog = :diary(0) }
  if ui.is_pressed(:char('?')) { app.dialog = :help(:first) }
}

fn game(app: App) {
  header(app)
  ui.canvas(
    height: :fixed(floor_view.height),
    (edit frame) => floor_view.draw(edit frame, app.greenhouse, app.cursor, app.marked),
  )
  if app.refusal is some(reason) {
    note = if app.marked is none { "" } else { wording.too_far_note(app.greenhouse, app.cursor) }
    ui.label("{wording.excuse(reason)}{note}", style: palette.alarm)
  } else {
    ui.label(wording.tile(app.greenhouse, app.cursor))
  }

  ui.canvas(
    height: :fixed(crew_view.height),
    (edit frame) => crew_view.draw(edit frame, app.greenhouse, app.selected),
  )
  ui.canvas(
    height: :fixed(strip_view.height),
    (edit frame) => strip_view.draw(edit frame, app.greenhouse),
  )
  if app.save_failure is not none { ui.label(" {wording.save_warning}", style: palette.alarm) }
  warning(app.greenhouse)
  news_view.show(app.greenhouse.journal.news)
  key_line.show([
    ("tab", "robot"),
    ("c/C", "caution"),
    ("g/G", "generosity"),
    ("p/P", "preferred charge"),
    ("b", "battery ({battery_price})"),
  ])
  key_line.show([
    ("arrows", "go"),
    ("1-3", "lay"),
    ("x", "dig"),
    ("m", "move"),
    ("space", "pause"),
    ("f", "speed"),
    ("d", "diary"),
    ("?", "help"),
    ("q", "quit"),
  ])
}

fn header(app: App) {
  weather = if app.greenhouse.is_night() { "cold night" } else { "warm day" }
  pace = if app.is_paused { "PAUSED" } else { "speed ×{app.speed.minutes_per_beat}" }
  ui.row(width: :fixed(floor_view.width), gap: 2, () => {
    ui.label(wording.day_and_time(app.greenhouse.now), style: palette.strong)
    ui.label(weather, style: palette.muted)
    ui.label(pace, style: if app.is_paused { palette.alarm } else { palette.muted })
    ui.spacer()
    ui.label(rank.earned(app.greenhouse.journal.best_day).title, style: palette.strong)
    ui.label(app.greenhouse.garden.coins.with_noun("coin", "coins"), style: palette.gold)
  })
}

fn warning(greenhouse: Greenhouse) {
  beds = reach.beds_too_far(greenhouse.crew.robots, greenhouse.garden)
  if beds > 0 {
    ui.label(" {wording.too_far_warning(beds)}", style: palette.gold)
  }
}

fn garden_keys(edit app: App) {
  if ui.is_pressed(:left) or ui.is_pressed(:char('h')) { app.move_cursor(-1, 0) }
  if ui.is_pressed(:right) or ui.is_pressed(:char('l')) { app.move_cursor(1, 0) }
  if ui.is_pressed(:up) or ui.is_pressed(:char('k')) { app.move_cursor(0, -1) }
  if ui.is_pressed(:down) or ui.is_pressed(:char('j')) { app.move_cursor(0, 1) }
  if ui.is_pressed(:char('1')) { app.lay(:lettuce) }
  if ui.is_pressed(:char('2')) { app.lay(:tomato) }
  if ui.is_pressed(:char('3')) { app.lay(:melon) }
  if ui.is_pressed(:char('x')) { app.dig_up() }
  if ui.is_pressed(:char('m')) { app.mark_or_move() }
  if app.marked is not none and ui.is_pressed(:escape) { app.clear_mark() }
}

fn robot_keys(edit app: App) {
  if ui.is_pressed(:tab) { app.select_next_robot() }
  if ui.is_pressed(:char('b')) { app.buy_battery() }
  for dial in Dial.all {
    (down, up) = dial_keys(dial)
    if ui.is_pressed(:char(down)) { app.turn_dial(dial, -1) }
    if ui.is_pressed(:char(up)) { app.turn_dial(dial, 1) }
  }
}

table dial_keys(dial: Dial) -> (Char, Char) {
  :caution          => ('c', 'C')
  :generosity       => ('g', 'G')
  :preferred_charge => ('p', 'P')
}

fn help_dialog(edit app: App, page: help.Page, is_too_small: Bool) {
  (other_page, other_title) = match page {
    :first => (help.Page.second, "crops, moving, the diary and saving")
    :second => (help.Page.first, "first page")
  }

  ui.dialog("help", "Three Robots and One Socket", width: :fixed(78), gap: 1, () => {
    ui.text(help.text(page))
    key_line.show([("space", other_title), ("esc", "back to the greenhouse")])
    if not is_too_small and ui.is_pressed(:char(' ')) { app.dialog = :help(other_page) }
    if ui.is_pressed(:escape) or ui.is_pressed(:char('?')) or ui.is_pressed(:char('q')) {
      app.dialog = none
    }
  })
}

fn diary_dialog(edit app: App, selected: MorningsAgo, is_too_small: Bool) {
  ui.dialog("diary", "Diary", width: :fixed(74), gap: 1, () => {
    diary_view.show(app.diary, selected)
    key_line.show([("up/down", "select"), ("enter", "go back to that morning"), ("esc", "close")])
    if ui.is_pressed(:escape) { app.dialog = none }
    if is_too_small { return }

    if ui.is_pressed(:char('d')) { app.dialog = none }
    if ui.is_pressed(:enter) { app.dialog = :go_back(selected) }
    if ui.is_pressed(:up) or ui.is_pressed(:char('k')) { app.dialog = :diary(max(selected - 1, 0)) }
    if ui.is_pressed(:down) or ui.is_pressed(:char('j')) {
      app.dialog = :diary(min(selected + 1, app.diary.mornings.size - 1))
    }
  })
}

fn go_back_dialog(edit app: App, ago: MorningsAgo, is_too_small: Bool) {
  day = wording.day(app.diary.mornings[ago].now)
  ui.dialog("go back", "Go back to the morning of day {day}?", gap: 1, () => {
    ui.text("Everything since then will be lost.")
    key_line.show([("y", "go back"), ("n", "stay")])
    if ui.is_pressed(:char('n')) or ui.is_pressed(:escape) { app.dialog = :diary(ago) }
    if not is_too_small and ui.is_pressed(:char('y')) { app.go_back(ago) }
  })
}

fn quit_dialog(edit app: App) {
  ui.dialog("quit", "Leave the greenhouse?", gap: 1, () => {
    if app.save_failure is none {
      ui.text("The garden {app.name} will be saved.")
    } else {
      ui.text("The last save failed.", style: palette.alarm)
      ui.text("The garden {app.name} will be saved only if one more try works.")
    }

    key_line.show([("y", "leave"), ("n", "stay")])
    if ui.is_pressed(:char('y')) { ui.quit() }
    if ui.is_pressed(:char('n')) or ui.is_pressed(:escape) { app.dialog = none }
  })
}
