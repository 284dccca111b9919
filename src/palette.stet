// The styles that more than one part of the screen uses.
import extra/tui { Color, Style }
import ./schedule { RobotId }

pub const plain = Style {}
pub const muted = Style { dim: true }
pub const strong = Style { bold: true }
pub const alarm = Style { color: :red, bold: true }
pub const gold = Style { color: :yellow, bold: true }

pub table robot_color(id: RobotId) -> Color {
  0 => :numbered(208)
  1 => :numbered(38)
  2 => :numbered(170)
}

pub fn robot_badge(id: RobotId) -> Style {
  Style { color: :numbered(16), background: robot_color(id), bold: true }
}
