// A table of samples, with a row for each, to compare what different requirements lead to.
import extra/term_ui as ui
import ./palette
import ./shelf { Shelf }
import ./tally { Tally }
import ./view_parts { cell }

const title_width = 28
const share_width = 5

pub fn show(current: Tally, shelf: Shelf) {
  muted = palette.ink(palette.muted)
  ui.label("")
  ui.label(
    "Districts won by Amber, as a share of each sample",
    style: palette.bold_ink(palette.text),
    align: :right,
  )
  ui.row(() => {
    ui.label("This sample", style: muted, width: :fixed(title_width))
    ui.label("maps", style: muted, align: :right, width: :fill)
    for seats in 0..current.counts.size { cell("{seats}", muted, share_width) }
  })

  sample_row(current)
  ui.label("")
  ui.label("The largest earlier sample under each set of requirements", style: muted)
  for tally in shelf.tallies { sample_row(tally) }
  if shelf.tallies.is_empty() { ui.label("None yet. Press c or n to change a requirement.") }
  ui.spacer()
  ui.label(
    "▶ marks the starting map. These are only samples, and are never added together.",
    style: muted,
  )
  ui.label(
    "Even large samples under the same requirements can differ by 10 points or more.",
    style: muted,
  )
}

fn sample_row(tally: Tally) {
  ui.row(() => {
    ui.label(
      tally.requirements.title(),
      style: palette.ink(palette.requirement),
      width: :fixed(title_width),
    )
    ui.label(tally.map_count().with_commas(), align: :right, width: :fill)
    for seats, count in tally.counts {
      text = share(count, tally.map_count())
      if seats == tally.start_seats {
        cell("▶{text}", palette.ink(palette.start), share_width)
      } else {
        cell(text, palette.ink(palette.text), share_width)
      }
    }
  })
}

// Rounding never makes a result look as if it never came up, or as if it always did.
fn share(count: Size, total: Size) -> Text {
  if count == 0 { return "·" }
  percent = (count * 100 + total / 2) / total
  if percent == 0 {
    "<1%"
  } else if percent == 100 and count < total {
    ">99%"
  } else {
    "{percent}%"
  }
}

expect [0, 4, 5, 334, 995, 1000].map(count => share(count, 1000))
  == ["·", "<1%", "1%", "33%", ">99%", "100%"]
