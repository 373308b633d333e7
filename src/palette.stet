// The exhibit's colors. It paints its own background, so that it looks the same on a light
// terminal. They're all among the 256 indexed colors, so that most terminals show them exactly.
// One that has only 16 shows the nearest, and a Palette has the colors for which that won't do.
import colors { ColorSupport }
import extra/tui { Color, Style }
import ./election { Party }

pub const paper: Color = :numbered(233)
pub const text: Color = :numbered(253)
pub const muted: Color = :numbered(246)
pub const border: Color = :numbered(250)
pub const start: Color = :numbered(213)
pub const requirement: Color = :numbered(156)
pub const water: Color = :numbered(24)

// For a party's voters and numbers. None stands for a tie.
pub table bright(party: Party?) -> Color {
  some(:amber) => :numbered(214)
  some(:teal)  => :numbered(80)
  none         => text
}

// Of 16 colors, there's no dark amber or teal. So there the districts are light, and all that's
// drawn on them is black. They keep to the first eight, since the Linux console has no other
// backgrounds.
pub table Palette | merged: Color  | shading: Color | unlit_bar: Color {
  full            | :numbered(241) | requirement    | :numbered(137)
  sixteen         | :magenta       | :black         | :numbered(8)
}

pub fn Palette.for_terminal(support: ColorSupport) -> Palette {
  if support is :ansi16 { :sixteen } else { :full }
}

// For the districts that a party wins.
pub fn Palette.fill(self, winner: Party?) -> Color {
  match (self, winner) {
    (:full, some(:amber)) => :numbered(94)
    (:full, some(:teal)) => :numbered(23)
    (:full, none) => :numbered(237)
    (:sixteen, some(:amber)) => :yellow
    (:sixteen, some(:teal)) => :cyan
    (:sixteen, none) => :white
  }
}

// For the mark of a block where a party leads.
pub fn Palette.mark(self, leader: Party?) -> Color {
  match self {
    :full => bright(leader)
    :sixteen => :black
  }
}

pub fn Palette.fresh_border(self) -> Style {
  match self {
    :full => Style { color: paper, background: :numbered(230), bold: true }
    // It isn't bold, since many terminals show bold black as gray.
    :sixteen => Style { color: :black, background: :numbered(15) }
  }
}

// A district's letter brings its own background, so that it stands out from the marks around it.
pub fn letter() -> Style { bold_ink(text) }

pub fn ink(color: Color) -> Style { Style { color, background: paper } }

pub fn bold_ink(color: Color) -> Style { Style { color, background: paper, bold: true } }
