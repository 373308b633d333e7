// What the screen shows, and what each key does.
import extra/term_ui as ui
import ./chart_view
import ./exhibit { Event, Exhibit }
import ./map_view { Scene }
import ./palette
import ./plan { tolerance_percent }
import ./result_view

// The rows above and below the map, and the columns beside it.
const other_rows = 5
const side_columns = 31
const max_side_columns = 52

// = shares a key with +, and saves the visitor from holding Shift.
const keys: List<(Char, Event)> = [
  (' ', :toggle_pause),
  ('+', :faster),
  ('=', :faster),
  ('-', :slower),
  ('c', :toggle_compact),
  ('n', :next_neighborhood),
  ('s', :next_start),
]

// This runs again after every key or timer, so it changes the state only inside a handler.
pub fn show(edit state: Exhibit) {
  ui.column(height: :fill, style: palette.ink(palette.text), () => {
    ui.with_size((columns, rows) => page(state, columns, rows))
  })

  if not state.is_paused and ui.every("beat", state.pace.beat) { state.apply(:beat) }
  for (key, event) in keys {
    if ui.is_pressed(:char(key)) { state.apply(event) }
  }

  if ui.is_pressed(:char('q')) { ui.quit() }
}

fn page(state: Exhibit, columns: Size, rows: Size) {
  plan = state.walk.plan
  scale = map_view.largest_scale(plan.town, columns - side_columns, rows - other_rows)
    else return ui.text("Please make the window at least 80 by 24, or press q to quit.")

  (width, height) = scale.map_size(plan.town)
  scene = Scene {
    plan,
    stage: state.visible_stage(),
    election: state.election,
    requirements: state.walk.requirements,
  }

  ui.spacer()
  ui.row(() => {
    ui.spacer()
    ui.column(width: :fixed(min(columns, width + max_side_columns)), () => {
      heading(state)
      ui.row(height: :fixed(height), gap: 1, () => {
        ui.canvas(width: :fixed(width), (edit frame) => map_view.draw(edit frame, scene, scale))
        ui.column(width: :fill, () => {
          result_view.show(state.election, plan)
          ui.label("")
          chart_view.show(state.tally, state.election.amber_seats(plan))
        })
      })

      footer(state)
    })

    ui.spacer()
  })

  ui.spacer()
}

fn heading(state: Exhibit) {
  ui.row(gap: 2, () => {
    ui.label("The Restless District Map", style: palette.bold_ink(palette.text))
    ui.label(narration(state), style: palette.ink(palette.muted))
  })
}

fn narration(state: Exhibit) -> Str {
  if state.is_paused { return "Paused." }
  if state.pace is :racing { return "Racing through the maps…" }
  match state.walk.stage {
    :merged(_) => "Two neighboring districts merge…"
    :split(_) => "…and split again along a new border."
    :settled => "No voter has moved or changed sides."
  }
}

fn footer(state: Exhibit) {
  muted = palette.ink(palette.muted)
  ui.label(
    "Marks show who leads in each block of Larkhaven: ● ▲ by a lot, • ▴ by a little.",
    style: muted,
  )
  ui.label(
    "Lines ignore votes. Districts stay connected and within {tolerance_percent}% of equal population.",
    style: muted,
  )
  requirements = state.walk.requirements
  key_hints([
    ("c", "favor compact: {if requirements.favors_compact { "on" } else { "off" }}"),
    ("n", "keep whole: {requirements.kept_whole?.name else "none"}"),
    ("s", "start: {state.start().name}"),
  ])

  key_hints([
    ("space", if state.is_paused { "resume" } else { "pause" }),
    ("+ -", "pace: {state.pace.name}"),
    ("q", "quit"),
  ])
}

fn key_hints(hints: [(Text, Text)]) {
  ui.row(
    gap: 3,
    () => for (key, action) in hints {
      ui.row(gap: 1, () => {
        ui.label(key, style: palette.bold_ink(palette.text))
        ui.label(action, style: palette.ink(palette.muted))
      })
    },
  )
}
