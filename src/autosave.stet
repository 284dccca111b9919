// When the game saves. save_file says what a save may replace.
import tasks
import extra/term_ui as ui
import ./app { App }
import ./save { Save }
import ./save_file
import ./view

// Runs the view until it ends, however that happens. Every save is made from here.
pub fn play(edit app: App) -> ui.Ending {
  // It saves as it opens, so that it can warn at once if that's impossible.
  app.save_failure = try_save(app.to_save())

  ending = with Latest = LatestSave {} {
    tasks.cancel_when(
      // It saves each morning and on going back, when the app asks, and before that's drawn.
      () => run_view(edit app, before_drawing: (edit draft) => {
        if draft.due_save.take() is some(due) { draft.save_failure = try_save(due) }
      }),
      // It saves at a signal, without waiting for the view, which can't end while the terminal
      // takes no output.
      () => if wait_for_signal() is some(latest) { _ = as_cleanup(() => try_save(latest)) },
    )
  }

  // It saves on leaving.
  app.save_failure = as_cleanup(() => try_save(app.to_save()))
  ending
}

// Returns why it failed, if it did.
fn try_save(save: Save) -> Text? {
  save_file.write(save) catch e { return "{e}" }
  none
}

// The view runs again after each key or beat.
fn run_view(edit app: App, before_drawing: fn(edit App)) -> ui.Ending {
  ending = ui.run(edit app, (edit draft, edit provider) => with ui.View = edit provider {
    before_drawing(edit draft)
    view.show(edit draft)
    Latest.set(draft.to_save())
  })

  Latest.set(none)
  ending
}

// Returns the game as it was at the signal, or none if the view has ended.
fn wait_for_signal() -> Save? {
  _ = tasks.sleep(forever)  // A signal cancels this, and so does the end of the view.
  Latest.get()
}

// The game as the view last had it, until the view ends.
shared port Latest = LatestSave { get, set }

type LatestSave { save: Save? = none }

fn LatestSave.get(self) -> Save? { @save }

fn LatestSave.set(edit self, take save: Save?) { @save = save }
