// The latest news, in the rows that the rest of the screen leaves.
import extra/term_ui as ui
import ./journal { News }
import ./palette
import ./wording

pub fn show(items: [News]) {
  ui.with_size((_, rows) => {
    for item in items.last_items(rows) {
      story = item.event.story() else continue  // The journal only adds items that have one.
      style = if story is :stranding(_, _) | :loss(_, _) { palette.alarm } else { palette.plain }
      ui.label(" {wording.day_and_time(item.minute)}  {wording.headline(story)}", style: style)
    }
  })
}
