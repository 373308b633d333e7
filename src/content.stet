// What's on the page that's up. The heading and the picture both go by this, so they always agree.
import ./exhibit { Exhibit }
import ./gallery { Example }

pub type Content =
  | live_map
  | starting_map
  | example(read Example)
  | awaited_example(Size)  // This result hasn't come up, so the live map shows until it does.
  | extremes
  | samples

pub fn of(state: Exhibit) -> Content {
  match state.page {
    :live_map => :live_map
    :starting_map => :starting_map
    :example(seats) if state.gallery.example(seats) is some(example) => :example(example)
    :example(seats) => :awaited_example(seats)
    :extremes => :extremes
    :samples => :samples
  }
}
