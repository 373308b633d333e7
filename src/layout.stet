// How large each page is in a window, and where its parts go. Nothing here changes the exhibit.
import extra/term_ui as ui
import ./chart_view
import ./content
import ./exhibit { Exhibit }
import ./extremes_view
import ./figures_view
import ./footer_view
import ./heading_view
import ./map_view { Scale }
import ./palette { Palette }
import ./plan { Plan }
import ./result_view
import ./shelf_view
import ./town { Town }
import ./walk { Stage }

// The rows above and below a map.
const other_rows = 5

// The columns beside a single map.
const min_side_columns = 31
const max_side_columns = 64

// The columns between the extremes' maps, with a blank one on each side of the words there.
const min_middle_columns = 14
const max_middle_columns = 32

// The scale of a page's maps, and the space that the page takes between the heading and the footer.
data PageSize { scale: Scale, max_columns: Size, rows: Size }

// Every page but the extremes has this size. It's none if the window is too small for a map.
fn usual_size(town: Town, columns: Size, rows: Size) -> PageSize? {
  side_columns = max(min_side_columns, columns / 3)
  scale = try map_view.largest_scale(town, columns - side_columns, rows - other_rows)
  (map_columns, map_rows) = scale.map_size(town)
  PageSize { scale, max_columns: map_columns + max_side_columns, rows: map_rows }
}

// The narrow scale fits any window that has room for a single map. The captions take a row, which
// the footer gives up.
fn extremes_size(town: Town, columns: Size, rows: Size) -> PageSize {
  scale = map_view.largest_scale(town, (columns - min_middle_columns) / 2, rows - other_rows)
    else map_view.narrow_scale
  (map_columns, map_rows) = scale.map_size(town)
  PageSize { scale, max_columns: 2 * map_columns + max_middle_columns, rows: map_rows + 1 }
}

// Whether a window is large enough to show the exhibit.
pub fn has_room(state: Exhibit, columns: Size, rows: Size) -> Bool {
  usual_size(state.walk.plan.town, columns, rows) is not none
}

pub fn show(state: Exhibit, colors: Palette, is_unattended: Bool, columns: Size, rows: Size) {
  town = state.walk.plan.town
  usual = usual_size(town, columns, rows) else return ask_for_room(is_unattended)
  size = if state.page is :extremes { extremes_size(town, columns, rows) } else { usual }
  centered(min(columns, size.max_columns), () => {
    heading_view.show(state)
    ui.column(height: :fixed(size.rows), () => page(state, size.scale, colors))
    footer_view.show(state, is_unattended)
  })
}

fn ask_for_room(is_unattended: Bool) {
  way_out = if is_unattended { "" } else { ", or press q to quit" }
  ui.text("Please make the window at least 80 by 24{way_out}.")
}

fn centered(width: Size, children: fn()) {
  ui.spacer()
  ui.row(() => {
    ui.spacer()
    ui.column(width: :fixed(width), children)
    ui.spacer()
  })

  ui.spacer()
}

fn page(state: Exhibit, scale: Scale, colors: Palette) {
  match content.of(state) {
    :live_map | :awaited_example(_) =>
      map_page(state, state.walk.plan, state.visible_stage(), scale, colors)
    :starting_map => map_page(state, state.start().plan, :settled, scale, colors)
    :example(example) => map_page(state, example.plan, :settled, scale, colors)
    :extremes => extremes_view.show(state, scale, colors)
    :samples => shelf_view.show(state.tally, state.shelf)
  }
}

fn map_page(state: Exhibit, plan: Plan, stage: Stage, scale: Scale, colors: Palette) {
  ui.row(height: :fill, gap: 1, () => {
    map_view.show(state, plan, scale, colors, stage, has_letters: state.shows_figures)
    ui.column(width: :fill, () => {
      result_view.show(state.election, plan)
      ui.label("")
      if state.shows_figures {
        figures_view.show(state.election, plan)
      } else {
        chart_view.show(state.tally, state.election.amber_seats(plan), colors)
      }
    })
  })
}
