// The diary's page: a row for each morning, and the robots as they were on the selected one.
import extra/term_ui as ui
import extra/tui { Style }
import ./clock
import ./diary { Diary, MorningsAgo }
import ./greenhouse { Greenhouse }
import ./palette
import ./wording

const periods = "        ─────── at 06:00 ───────   ───── in the 24 hours before ─────"
const headings = "   Day  Beds  Dried out    Coins   Earned    Lost  Strandings    Busy"
const robot_headings = "          health  caution  generous  prefers"

pub fn show(diary: Diary, selected: MorningsAgo) {
  ui.column(() => {
    ui.label(periods, style: palette.muted)
    ui.label(headings, style: palette.muted)
    for ago, morning in diary.mornings {
      if ago == selected {
        ui.label("▸{row(morning.value)}", style: Style { reverse: true })
      } else {
        ui.label(" {row(morning.value)}")
      }
    }
  })

  ui.column(() => robots(diary.mornings[selected].value))
}

fn row(morning: Greenhouse) -> Text {
  cells([
    ("{clock.day(morning.now)}", 5),
    ("{morning.garden.beds.size}", 6),
    ("{morning.garden.beds.count((_, bed) => bed.is_dry())}", 11),
    ("{morning.garden.coins}", 9),
    ("{morning.journal.coins_in_last_day()}", 9),
    ("{morning.journal.losses_in_last_day()}", 8),
    ("{morning.journal.strandings_in_last_day()}", 12),
    ("{morning.journal.socket_percent()}%", 8),
  ])
}

fn robots(morning: Greenhouse) {
  ui.label(robot_headings, style: palette.muted)
  for id, robot in morning.crew.robots {
    figures = cells([
      ("{robot.battery.health()}%", 7),
      ("{robot.temperament.caution}%", 9),
      ("{robot.temperament.generosity}%", 10),
      ("{robot.temperament.preferred_charge}%", 9),
    ])
    style = Style { color: palette.robot_color(id) }
    ui.label("   {wording.name(id).pad_end(6)}{figures}", style: style)
  }
}

// Puts each text at the right of a column of its width.
fn cells(columns: [(Text, Size)]) -> Text {
  columns.map(((text, width)) => text.pad_start(width)).join("")
}
