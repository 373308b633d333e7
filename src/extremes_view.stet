// The examples on which Amber wins its fewest districts and its most, side by side.
import extra/term_ui as ui
import ./election { Election }
import ./exhibit { Exhibit }
import ./gallery { Example }
import ./map_view { Scale }
import ./palette { Palette }
import ./party_view
import ./tally { Tally }
import ./view_parts { maps_in_words }

// It takes one row more than its maps do, for their captions.
pub fn show(state: Exhibit, scale: Scale, colors: Palette) {
  (fewest, most) = state.extremes()
  has_two = fewest.seats != most.seats
  align: ui.Align = if has_two { :center } else { :left }
  ui.row(height: :fill, gap: 1, () => {
    map_view.show(state, fewest.plan, scale, colors)
    ui.column(width: :fill, () => {
      ui.text("A sample of {maps_in_words(state.tally.map_count())}", align: align)
      ui.spacer()
      if has_two {
        result_note("◀ Fewest for Amber", state.tally, fewest, :left)
        ui.spacer()
        result_note("Most for Amber ▶", state.tally, most, :right)
      } else {
        result_note("◀ Only one result so far", state.tally, fewest, :left)
      }

      ui.spacer()
      ui.text(
        "The votes are the same on every map",
        style: palette.ink(palette.muted),
        align: align,
      )
    })

    if has_two { map_view.show(state, most.plan, scale, colors) }
  })

  ui.row(() => {
    caption(state.election, fewest, :left)
    if has_two { caption(state.election, most, :right) }
  })
}

fn result_note(title: Str, tally: Tally, example: Example, align: ui.Align) {
  ui.text(title, style: palette.bold_ink(palette.text), align: align)
  ui.text("{maps_in_words(tally.counts[example.seats])} had this result", align: align)
}

fn caption(election: Election, example: Example, align: ui.Align) {
  teal_seats = election.winners(example.plan).count(winner => winner == :teal)
  var runs = party_view.totals(example.seats, teal_seats)
  runs.insert(0, party_view.in_color(none, "Map {example.number.with_commas()}: "))
  ui.styled_text(runs, wraps: false, align: align, width: :fill)
}
