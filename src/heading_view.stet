// The line above a page: the exhibit's title, and a sentence about what's shown.
import extra/term_ui as ui
import ./content
import ./exhibit { Exhibit }
import ./palette

pub fn show(state: Exhibit) {
  ui.row(gap: 2, () => {
    ui.label("The Restless District Map", style: palette.bold_ink(palette.text))
    ui.label(narration(state), style: palette.ink(palette.muted))
  })
}

fn narration(state: Exhibit) -> Text {
  match content.of(state) {
    :starting_map => "This is the starting map, {state.start().name}."
    :example(example) => "Map {example.number.with_commas()}, picked for result and short border."
    :awaited_example(seats) => "So far, no map in this sample has Amber winning {seats}."
    :extremes => "Extremes under \"{state.tally.requirements.title()}\"."
    :samples => "Samples side by side."
    :live_map if state.is_paused => "Paused."
    :live_map if state.pace is :racing => "Racing through the maps…"
    :live_map => match state.walk.stage {
      :merged(_) => "Two neighboring districts merge…"
      :split(_) => "…and split again along a new border."
      :settled => "No voter has moved or changed sides."
    }
  }
}
