// The exhibit's colors. It paints its own background, so that it looks the same on a light
// terminal. They're all among the 256 indexed colors, so that most terminals show them exactly.
import extra/tui { Color, Style }

pub const paper: Color = :numbered(233)
pub const text: Color = :numbered(253)
pub const muted: Color = :numbered(246)
pub const border: Color = :numbered(250)
pub const land: Color = :numbered(238)
pub const merged: Color = :numbered(241)
pub const water: Color = :numbered(24)

pub const fresh_border = Style { color: :numbered(231), background: :numbered(162), bold: true }

pub fn ink(color: Color) -> Style { Style { color, background: paper } }

pub fn bold_ink(color: Color) -> Style { Style { color, background: paper, bold: true } }
