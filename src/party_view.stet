// How the parties are marked and named, wherever they appear. None stands for a tie.
import extra/tui { Run }
import ./election { Party }
import ./palette

// The parties differ in shape, for visitors who can't tell their colors apart.
pub table mark_glyph(leader: Party?, is_large: Bool) -> Str {
  some(:amber) | true  => "●"
  some(:amber) | false => "•"
  some(:teal)  | true  => "▲"
  some(:teal)  | false => "▴"
  none         | _     => "="
}

// Off the map, a party always has its large mark.
pub fn mark(party: Party?) -> Str { mark_glyph(party, is_large: true) }

pub fn in_color(party: Party?, take text: Text) -> Run {
  Run { text, style: palette.bold_ink(palette.bright(party)) }
}

// Gives each party's votes or seats, as in "● Amber 4  ▲ Teal 3".
pub fn totals(amber: Size, teal: Size) -> List<Run> {
  [in_color(:amber, total(:amber, amber) + "  "), in_color(:teal, total(:teal, teal))]
}

fn total(party: Party, count: Size) -> Text { "{mark(party)} {party.title} {count.with_commas()}" }

// Explains all five marks. It just fits in one row of the smallest window.
pub const legend: Text = "Who leads each block of Larkhaven: {both_marks(is_large: true)} by a lot,"
  + " {both_marks(is_large: false)} by a little. {mark(none)} is a tie."

fn both_marks(is_large: Bool) -> Text {
  "{mark_glyph(:amber, is_large)} {mark_glyph(:teal, is_large)}"
}
