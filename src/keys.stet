// What each key does. term_ui itself takes Ctrl-C, Ctrl-Z and Ctrl-L, on a terminal of any size.
import extra/term_ui as ui
import ./app { App, Dialog }
import ./diary { MorningsAgo }
import ./temperament { Dial }

// Handles a dialog's keys from inside that dialog, or with none, the greenhouse's. While a dialog
// is open, term_ui sends keys only to the handlers inside it.
pub fn handle(edit app: App, dialog: Dialog?, is_too_small: Bool) {
  keys_at_any_size(edit app, dialog)
  if not is_too_small { keys_that_need_room(edit app, dialog) }
}

// These only leave the game or back out of a dialog, so none of them changes what can't be seen.
fn keys_at_any_size(edit app: App, dialog: Dialog?) {
  match dialog {
    none => if is_typed('q') { app.dialog = :quit }
    some(:quit) => {
      if is_typed('y') { ui.quit() }
      if is_typed('n') or ui.is_pressed(:escape) { app.dialog = none }
    }
    some(:help(_)) => if ui.is_pressed(:escape) or is_typed('?') or is_typed('q') {
      app.dialog = none
    }
    some(:diary(_)) => if ui.is_pressed(:escape) { app.dialog = none }
    some(:go_back(ago)) => if is_typed('n') or ui.is_pressed(:escape) { app.dialog = :diary(ago) }
  }
}

fn keys_that_need_room(edit app: App, dialog: Dialog?) {
  match dialog {
    none => {
      garden_keys(edit app)
      robot_keys(edit app)
      game_keys(edit app)
    }
    some(:quit) => {}
    some(:help(page)) => if is_typed(' ') { app.dialog = :help(page.other()) }
    some(:diary(selected)) => diary_keys(edit app, selected)
    some(:go_back(ago)) => if is_typed('y') { app.go_back(ago) }
  }
}

fn garden_keys(edit app: App) {
  if ui.is_pressed(:left) or is_typed('h') { app.move_cursor(-1, 0) }
  if ui.is_pressed(:right) or is_typed('l') { app.move_cursor(1, 0) }
  if ui.is_pressed(:up) or is_typed('k') { app.move_cursor(0, -1) }
  if ui.is_pressed(:down) or is_typed('j') { app.move_cursor(0, 1) }
  if is_typed('1') { app.lay(:lettuce) }
  if is_typed('2') { app.lay(:tomato) }
  if is_typed('3') { app.lay(:melon) }
  if is_typed('x') { app.dig_up() }
  if is_typed('m') { app.mark_or_move() }
  if app.marked is not none and ui.is_pressed(:escape) { app.clear_mark() }
}

fn robot_keys(edit app: App) {
  if ui.is_pressed(:tab) { app.select_next_robot() }
  if is_typed('b') { app.buy_battery() }
  for dial in Dial.all {
    (down, up) = dial_keys(dial)
    if is_typed(down) { app.turn_dial(dial, -1) }
    if is_typed(up) { app.turn_dial(dial, 1) }
  }
}

table dial_keys(dial: Dial) -> (Char, Char) {
  :caution          => ('c', 'C')
  :generosity       => ('g', 'G')
  :preferred_charge => ('p', 'P')
}

fn game_keys(edit app: App) {
  if is_typed(' ') { app.is_paused = not app.is_paused }
  if is_typed('f') { app.change_speed() }
  if is_typed('d') { app.dialog = :diary(0) }
  if is_typed('?') { app.dialog = :help(:first) }
}

fn diary_keys(edit app: App, selected: MorningsAgo) {
  if is_typed('d') { app.dialog = none }
  if ui.is_pressed(:enter) { app.dialog = :go_back(selected) }
  if ui.is_pressed(:up) or is_typed('k') { app.dialog = :diary(max(selected - 1, 0)) }
  if ui.is_pressed(:down) or is_typed('j') {
    app.dialog = :diary(min(selected + 1, app.diary.mornings.size - 1))
  }
}

fn is_typed(key: Char) -> Bool { ui.is_pressed(:char(key)) }
