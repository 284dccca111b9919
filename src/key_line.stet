// A line that names some keys, and says what each does.
import extra/term_ui as ui
import extra/tui { Run }
import ./palette

pub fn show(keys: [(Str, Str)]) {
  var runs = List<Run>()
  for (key, action) in keys {
    if not runs.is_empty() { runs.push(Run { text: "  " }) }
    runs.push(Run { text: key, style: palette.strong })
    runs.push(Run { text: " {action}", style: palette.muted })
  }

  ui.styled_text(runs, wraps: false)
}
