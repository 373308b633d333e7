// The exhibit's colors. It paints its own background, so that it looks the same on a light
// terminal. They're all among the 256 indexed colors, so that most terminals show them exactly.
import extra/tui { Color, Style }
import ./election { Party }

pub const paper: Color = :numbered(233)
pub const text: Color = :numbered(253)
pub const muted: Color = :numbered(246)
pub const border: Color = :numbered(250)
pub const merged: Color = :numbered(241)
pub const bar: Color = :numbered(137)
pub const start: Color = :numbered(213)
pub const requirement: Color = :numbered(156)
pub const water: Color = :numbered(24)

pub const fresh_border = Style { color: paper, background: :numbered(230), bold: true }

// For a party's voters and numbers. None stands for a tie.
pub table bright(party: Party?) -> Color {
  some(:amber) => :numbered(214)
  some(:teal)  => :numbered(80)
  none         => text
}

// For the districts that a party wins.
pub table deep(party: Party?) -> Color {
  some(:amber) => :numbered(94)
  some(:teal)  => :numbered(23)
  none         => :numbered(237)
}

pub fn ink(color: Color) -> Style { Style { color, background: paper } }

pub fn bold_ink(color: Color) -> Style { Style { color, background: paper, bold: true } }
