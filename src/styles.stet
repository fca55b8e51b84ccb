// What the colors mean, wherever they are on the screen.
import extra/tui { Style }

pub const moved_style = Style { color: :yellow, bold: true }
pub const alarm_style = Style { color: :red, bold: true }
