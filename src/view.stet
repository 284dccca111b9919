// The screen's layout. The *_view modules and dialogs draw its parts, and keys takes the input.
import extra/term_ui as ui
import ./app { App }
import ./crew_view
import ./dialogs
import ./floor_view
import ./greenhouse { Greenhouse, battery_price }
import ./key_line
import ./keys
import ./news_view
import ./palette
import ./rank
import ./reach
import ./strip_view
import ./wording

const beat = 200ms
const min_rows = 24

pub fn show(edit app: App) {
  var is_too_small = true
  ui.with_size((columns, rows) => {
    is_too_small = columns < floor_view.width or rows < min_rows
    if is_too_small {
      ui.text(
        "The greenhouse needs {floor_view.width} columns and {min_rows} rows. It's paused until it has them."
      )
    } else {
      play(edit app, columns)
    }
  })

  keys.handle(edit app, none, is_too_small)
  if app.dialog is some(dialog) { dialogs.show(edit app, dialog, is_too_small) }
}

// The clock belongs in here, so that it only runs while the game is drawn.
fn play(edit app: App, columns: Size) {
  if app.is_running() and ui.every("beat", beat) { app.beat() }
  ui.column(width: :fixed(min(columns, strip_view.max_width)), height: :fill, () => game(app))
}

fn game(app: App) {
  header(app)
  ui.canvas(
    height: :fixed(floor_view.height),
    (edit frame) => floor_view.draw(edit frame, app.greenhouse, app.cursor, app.marked),
  )
  if app.refusal is some(reason) {
    note = if app.marked is none { "" } else { wording.too_far_note(app.greenhouse, app.cursor) }
    ui.label("{wording.excuse(reason)}{note}", style: palette.alarm)
  } else {
    ui.label(wording.tile(app.greenhouse, app.cursor))
  }

  ui.canvas(
    height: :fixed(crew_view.height),
    (edit frame) => crew_view.draw(edit frame, app.greenhouse, app.selected),
  )
  ui.canvas(
    height: :fixed(strip_view.height),
    (edit frame) => strip_view.draw(edit frame, app.greenhouse),
  )
  if app.save_failure is not none { ui.label(" {wording.save_warning}", style: palette.alarm) }
  warning(app.greenhouse)
  news_view.show(app.greenhouse.journal.news)
  key_line.show([
    ("tab", "robot"),
    ("c/C", "caution"),
    ("g/G", "generosity"),
    ("p/P", "preferred charge"),
    ("b", "battery ({battery_price})"),
  ])
  key_line.show([
    ("arrows", "go"),
    ("1-3", "lay"),
    ("x", "dig"),
    ("m", "move"),
    ("space", "pause"),
    ("f", "speed"),
    ("d", "diary"),
    ("?", "help"),
    ("q", "quit"),
  ])
}

fn header(app: App) {
  weather = if app.greenhouse.is_night() { "cold night" } else { "warm day" }
  pace = if app.is_paused { "PAUSED" } else { "speed ×{app.speed.minutes_per_beat}" }
  ui.row(width: :fixed(floor_view.width), gap: 2, () => {
    ui.label(wording.day_and_time(app.greenhouse.now), style: palette.strong)
    ui.label(weather, style: palette.muted)
    ui.label(pace, style: if app.is_paused { palette.alarm } else { palette.muted })
    ui.spacer()
    ui.label(rank.earned(app.greenhouse.journal.best_day).title, style: palette.strong)
    ui.label(app.greenhouse.garden.coins.with_noun("coin", "coins"), style: palette.gold)
  })
}

fn warning(greenhouse: Greenhouse) {
  beds = reach.beds_too_far(greenhouse.crew.robots, greenhouse.garden)
  if beds > 0 {
    ui.label(" {wording.too_far_warning(beds)}", style: palette.gold)
  }
}
