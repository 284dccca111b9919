// robots [GARDEN]
//
// Opens a garden, and runs it on the terminal until the player quits.
import cli
import io
import screen_io { ScreenIo }
import system
import terminal
import extra/term_ui as ui
import ./app { App }
import ./autosave
import ./garden_name { Name, default_name }
import ./save_file { Opened }

// Look after three greenhouse robots that share one socket. Press ? in the game for help.
data Options {
  garden: Name = default_name,  // the garden to open or begin
}

Options is cli.Cli { garden as "GARDEN" }

// How long the program has to finish after a signal such as SIGTERM.
const time_to_stop = 5s

// Takes over the terminal for the game, and then puts it back.
fn run_on_screen(edit app: App) -> ui.Ending {
  (ending, received) = terminal.full_screen(time_to_stop, screen => with ScreenIo = screen.io() {
    autosave.play(edit app)
  })

  // If a signal stopped the program, it exits by that signal once main has returned.
  if received is some(signal) { Signals.exit_with_signal(signal) }
  ending
}

fn main() -> u8 {
  name = cli.read<Options>("robots").garden catch e { return cli.report(e) }
  (file, saved) = save_file.open(name) catch e {
    return io.report(1, "robots: can't open the garden {name}: {e}")
  }

  var app = if saved is some(save) { App.reopen(name, save) } else { App.new(name) }
  ending = with Opened = take file { run_on_screen(edit app) } catch e {
    return io.report(1, "robots: can't use the terminal: {e}")
  }

  if app.save_failure is some(reason) {
    Log.line("robots: the garden {name} wasn't saved: {system.unquoted_line(reason)}")
  }

  match ending {
    :quit => if app.save_failure is none { 0 } else { 1 }
    :interrupted => 130  // as a shell reports Ctrl-C
  }
}
