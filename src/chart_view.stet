// Draws a tally as a bar for each result, with the starting map's result marked.
import extra/term_ui as ui
import extra/tui { Frame }
import ./palette { Palette }
import ./tally { Tally }
import ./view_parts { maps_in_words }

// `current_seats` is the result of the map on the screen, whose bar is lit.
pub fn show(tally: Tally, current_seats: Size, colors: Palette) {
  ui.label("Districts won by Amber", style: palette.bold_ink(palette.text))
  ui.label("in a sample of {maps_in_words(tally.map_count())}")
  ui.label(tally.requirements.title(), style: palette.ink(palette.requirement))
  ui.canvas((edit frame) => draw_bars(edit frame, tally, current_seats, colors))
  ui.text(
    "Only a sample, so not the odds over all possible maps.",
    style: palette.ink(palette.muted),
  )
}

const start_marker = "start ▶"
const seats_column = 7
const bar_column = 9

fn draw_bars(edit frame: Frame, tally: Tally, current_seats: Size, colors: Palette) {
  full_count = full_scale(tally.counts.max() else 0)
  full_width = max(frame.columns - bar_column - 1 - full_count.with_commas().size, 0)
  pitch = max(frame.rows / tally.counts.size, 1)
  thickness = max(pitch - 1, 1)
  for row in 0..pitch * tally.counts.size {
    frame.put(seats_column + 1, row, "│", palette.ink(palette.muted))
  }

  for seats, count in tally.counts {
    top = seats * pitch + pitch - thickness
    middle = top + (thickness - 1) / 2
    is_current = seats == current_seats
    bar = bar_of(count, full_count, full_width)
    bar_color = if is_current { palette.bright(:amber) } else { colors.unlit_bar }
    for row in top..top + thickness { frame.put(bar_column, row, bar, palette.ink(bar_color)) }

    label = if is_current { palette.bold_ink(palette.text) } else { palette.ink(palette.muted) }
    frame.put(seats_column, middle, "{seats}", label)
    if count > 0 {
      frame.put(bar_column + bar.char_count() + 1, middle, count.with_commas(), label)
    }

    if seats == tally.start_seats {
      frame.put(0, middle, start_marker, palette.bold_ink(palette.start))
    }
  }
}

// The count that fills the chart's width. It only changes when a bar would outgrow it, so that
// between those times the bars can be seen to grow.
fn full_scale(largest_count: Size) -> Size {
  var count = 10
  while count < largest_count { count += count / 2 }
  count
}

const eighths = ["", "▏", "▎", "▍", "▌", "▋", "▊", "▉"]

// The length is rounded up, so that a rare result still has a bar.
fn bar_of(count: Size, full_count: Size, full_width: Size) -> Text {
  length = (count * full_width * 8).ceil_div(full_count)
  "█".repeat(length / 8) + eighths[length % 8]
}
