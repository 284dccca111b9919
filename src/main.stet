// robots [GARDEN]
//
// Opens a garden, and runs it on the terminal until the player quits.
import cli
import io
import screen_io { ScreenIo }
import system
import tasks
import terminal
import extra/term_ui as ui
import ./app { App }
import ./garden_name { Name, default_name }
import ./save { Save }
import ./save_file { Opened }
import ./view

// Look after three greenhouse robots that share one socket. Press ? in the game for help.
data Options {
  garden: Name = default_name,  // the garden to open or begin
}

Options is cli.Cli { garden as "GARDEN" }

// How long the program has to finish after a signal such as SIGTERM.
const time_to_stop = 5s

// Returns why it failed, if it did.
fn try_save(save: Save) -> Text? {
  save_file.write(save) catch e { return "{e}" }
  none
}

// The game as the view last had it, until the view ends. It's for `save_at_signal`.
shared port Latest = LatestSave { get, set }

type LatestSave { save: Save? = none }

fn LatestSave.get(self) -> Save? { @save }

fn LatestSave.set(edit self, take save: Save?) { @save = save }

fn run_view(edit app: App) -> ui.Ending {
  ending = ui.run(edit app, (edit draft, edit provider) => with ui.View = edit provider {
    // This runs again after each key or beat, so a morning is saved before it's drawn.
    if draft.due_save.take() is some(save) { draft.save_failure = try_save(save) }
    view.show(edit draft)
    Latest.set(draft.to_save())
  })

  Latest.set(none)
  ending
}

// The view can't end while the terminal takes no output, so a signal's save mustn't wait for it.
fn save_at_signal() {
  _ = tasks.sleep(forever)
  if Latest.get() is some(save) { _ = as_cleanup(() => try_save(save)) }
}

// Runs the view until it ends, however that happens. The first save finds out if saving works.
fn play(edit app: App) -> ui.Ending {
  app.save_failure = try_save(app.to_save())
  ending = with Latest = LatestSave {} {
    tasks.cancel_when(() => run_view(edit app), save_at_signal)
  }

  app.save_failure = as_cleanup(() => try_save(app.to_save()))
  ending
}

// Takes over the terminal for the game, and then puts it back.
fn run_on_screen(edit app: App) -> ui.Ending {
  (ending, received) =
    terminal.full_screen(time_to_stop, screen => with ScreenIo = screen.io() { play(edit app) })

  // If a signal stopped the program, it exits by that signal once main has returned.
  if received is some(signal) { Signals.exit_with_signal(signal) }
  ending
}

fn main() -> u8 {
  name = cli.read<Options>("robots").garden catch e { return cli.report(e) }
  (file, saved) = save_file.open(name) catch e {
    return io.report(1, "robots: can't open the garden {name}: {e}")
  }

  var app = if saved is some(save) { App.reopen(name, save) } else { App.new(name) }
  ending = with Opened = take file { run_on_screen(edit app) } catch e {
    return io.report(1, "robots: can't use the terminal: {e}")
  }

  if app.save_failure is some(reason) {
    Log.line("robots: the garden {name} wasn't saved: {system.unquoted_line(reason)}")
  }

  match ending {
    :quit => if app.save_failure is none { 0 } else { 1 }
    :interrupted => 130  // as a shell reports Ctrl-C
  }
}
