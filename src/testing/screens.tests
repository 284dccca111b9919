// Reading a screen's text, and what several tests expect to find in it.
import ../journal { News }
import ../wording

// Returns the number of beds in the screen's warning, or none if it has no warning.
pub fn warned_of(screen: Str) -> Int? {
  line = try screen.lines().first_where(row => row.contains("too far:"))
  expect line.contains("try less caution, more preferred charge or a new battery.")
  line.trim().cut(' ').0.to_int() else panic("the warning has no count")
}

// Returns the items of news on the screen, oldest first.
pub fn news_on(screen: Str) -> List<Text> {
  screen.lines().filter(line => line.starts_with(" Day ")).map(line => Text(line.trim()))
}

// Returns the lines of the open dialog, with commas between their words.
pub fn dialog_lines(screen: Str) -> List<Text> {
  screen.lines().filter_map(line => (try line.split_text("│").get(1)).words().list().join(", "))
}

// Returns the diary's rows of mornings.
pub fn rows_on(screen: Str) -> List<Text> {
  dialog_lines(screen.replace("▸", " ")).filter(line => line.get(0) is some(c) and c.is_digit())
}

// The diary's rows for a garden that's given no orders.
pub const day_1 = "1, 10, 0, 30, 0, 0, 0, 0%"
pub const day_2 = "2, 10, 0, 126, 96, 0, 0, 77%"
pub const day_3 = "3, 10, 0, 214, 88, 0, 0, 77%"
pub const day_9 = "9, 10, 0, 760, 88, 0, 1, 75%"

// Returns a robot's row of the table.
pub fn crew_row(screen: Str, robot: Str) -> Text {
  row = screen.lines().first_where(line => line.trim_prefix("▸").trim_start().starts_with(robot))
  (row else panic("{robot} isn't in the table")).trim_end()
}

pub fn headline_of(item: News) -> Text {
  wording.headline(item.event.story() else panic("{item.event} isn't news"))
}
