// What the screen shows, and what each key does.
import extra/term_ui as ui
import ./exhibit { Exhibit }
import ./map_view
import ./palette

// The rows above and below the map, and the columns beside it.
const other_rows = 5
const side_columns = 31

// This runs again after every key or timer, so it changes the state only inside a handler.
pub fn show(edit state: Exhibit) {
  ui.column(height: :fill, style: palette.ink(palette.text), () => {
    ui.with_size((columns, rows) => page(state, columns, rows))
  })

  if ui.is_pressed(:char('s')) { state.choose_next_start() }
  if ui.is_pressed(:char('q')) { ui.quit() }
}

fn page(state: Exhibit, columns: Size, rows: Size) {
  plan = state.start().plan
  scale = map_view.largest_scale(plan.town, columns - side_columns, rows - other_rows)
    else return ui.text("Please make the window at least 80 by 24, or press q to quit.")

  (width, height) = scale.map_size(plan.town)
  ui.label("The Restless District Map", style: palette.bold_ink(palette.text))
  ui.canvas(width: :fixed(width), height: :fixed(height), (edit frame) => {
    map_view.draw(edit frame, plan, scale)
  })

  ui.label("s start: {state.start().name}   q quit", style: palette.ink(palette.muted))
}
