// What the screen shows, and what each key does.
import bytes { encode_to, try_decode }
import extra/term_ui as ui
import ./chart_view
import ./content
import ./exhibit { Event, Exhibit }
import ./extremes_view
import ./figures_view
import ./footer_view
import ./heading_view
import ./map_view { Scale }
import ./palette { Palette }
import ./plan { Plan }
import ./result_view
import ./shelf_view
import ./walk { Stage }

// The rows above and below the map, and the columns beside it.
const other_rows = 5
const min_side_columns = 31
const max_side_columns = 64

// How long an unattended exhibit waits for another key before it goes back to the live map.
const idle_time = 2m

// = shares a key with +, and saves the visitor from holding Shift.
const keys: List<(Char, Event)> = [
  (' ', :toggle_pause),
  ('+', :faster),
  ('=', :faster),
  ('-', :slower),
  ('c', :toggle_compact),
  ('n', :next_neighborhood),
  ('s', :next_start),
  ('m', :take_map),
  ('v', :toggle_page(:starting_map)),
  ('t', :toggle_page(:samples)),
  ('e', :toggle_page(:extremes)),
  ('d', :toggle_figures),
  ('0', :toggle_page(:example(0))),
  ('1', :toggle_page(:example(1))),
  ('2', :toggle_page(:example(2))),
  ('3', :toggle_page(:example(3))),
  ('4', :toggle_page(:example(4))),
  ('5', :toggle_page(:example(5))),
  ('6', :toggle_page(:example(6))),
  ('7', :toggle_page(:example(7))),
]

// What's settled when the program starts. An unattended exhibit has nobody to look after it.
pub data Setup { colors: Palette, is_unattended: Bool }

// This runs again after every key or timer, so it changes the state only inside a handler.
pub fn show(edit state: Exhibit, setup: Setup) {
  var has_room = false
  ui.column(height: :fill, style: palette.ink(palette.text), () => {
    ui.with_size((columns, rows) => { has_room = layout(state, setup, columns, rows) })
  })

  if not state.is_paused and ui.every("beat", state.pace.beat) { state.apply(:beat) }
  if setup.is_unattended and has_been_left_alone() { state.apply(:left_alone) }
  for (key, event) in keys {
    // A window that's too small shows no map to take.
    if is_typed(key) and (has_room or event is not :take_map) { state.apply(event) }
  }

  if setup.is_unattended {
    // Taking Ctrl-Z stops it from suspending the program, which would leave a shell on the screen.
    _ = ui.is_pressed(:char('z'), mods: :ctrl)
  } else if is_typed('q') {
    ui.quit()
  }
}

// Returns true once, when no key has come for `idle_time`. Call it before any key's handler, since
// it doesn't see a key that an earlier one has taken.
fn has_been_left_alone() -> Bool {
  var is_due = false
  ui.with_state("idle", "", 0, try_decode<Int>, encode_to<Int>, (edit key_count) => {
    // A key that the library has no name for, such as the keypad's 5, is `:unknown`. Unlike
    // `intercept_keys`, this sees those too.
    ui.on_event(event => {
      if event is :key(_, _) | :paste(_) | :unknown(_) { key_count += 1 }
      false
    })

    // A new name begins a new timer.
    is_due = ui.after("key {key_count}", idle_time)
  })

  is_due
}

// A capital counts as its small letter, since a visitor may have left Caps Lock on.
fn is_typed(key: Char) -> Bool {
  ui.is_pressed(:char(key)) or ui.is_pressed(:char(key.upper_ascii()))
}

// Returns false if the window is too small for the exhibit.
fn layout(state: Exhibit, setup: Setup, columns: Size, rows: Size) -> Bool {
  town = state.walk.plan.town
  side_columns = max(min_side_columns, columns / 3)
  single_scale = map_view.largest_scale(town, columns - side_columns, rows - other_rows) else {
    way_out = if setup.is_unattended { "" } else { ", or press q to quit" }
    ui.text("Please make the window at least 80 by 24{way_out}.")
    return false
  }

  is_extremes = state.page is :extremes
  scale = if is_extremes {
    extremes_view.largest_scale(town, columns, rows - other_rows)
  } else {
    single_scale
  }

  (map_columns, map_rows) = scale.map_size(town)
  (max_width, page_rows) = if is_extremes {
    (extremes_view.max_width(map_columns), map_rows + 1)
  } else {
    (map_columns + max_side_columns, map_rows)
  }

  centered(min(columns, max_width), () => {
    heading_view.show(state)
    ui.column(height: :fixed(page_rows), () => match content.of(state) {
      :starting_map => map_page(state, state.start().plan, :settled, scale, setup.colors)
      :example(example) => map_page(state, example.plan, :settled, scale, setup.colors)
      :live_map | :awaited_example(_) =>
        map_page(state, state.walk.plan, state.visible_stage(), scale, setup.colors)
      :extremes => extremes_view.show(state, scale, setup.colors)
      :samples => shelf_view.show(state.tally, state.shelf)
    })

    footer_view.show(state, setup.is_unattended)
  })

  true
}

fn centered(width: Size, children: fn()) {
  ui.spacer()
  ui.row(() => {
    ui.spacer()
    ui.column(width: :fixed(width), children)
    ui.spacer()
  })

  ui.spacer()
}

fn map_page(state: Exhibit, plan: Plan, stage: Stage, scale: Scale, colors: Palette) {
  ui.row(height: :fill, gap: 1, () => {
    map_view.show(state, plan, scale, colors, stage, has_letters: state.shows_figures)
    ui.column(width: :fill, () => {
      result_view.show(state.election, plan)
      ui.label("")
      if state.shows_figures {
        figures_view.show(state.election, plan)
      } else {
        chart_view.show(state.tally, state.election.amber_seats(plan), colors)
      }
    })
  })
}
