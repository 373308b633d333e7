// The small pieces that several views are made of.
import extra/term_ui as ui
import extra/tui { Style }

// One cell of a table, aligned on the right.
pub fn cell(text: Str, style: Style, width: Size) {
  ui.label(text, style: style, align: :right, width: :fixed(width))
}

pub fn maps_in_words(count: Size) -> Text {
  "{count.with_commas()} {if count == 1 { "map" } else { "maps" }}"
}
