// The exhibit's view, which lays out the screen, and turns keys and timers into events.
import extra/term_ui as ui
import ./exhibit { Event, Exhibit }
import ./idle_timer
import ./layout
import ./palette { Palette }

// = shares a key with +, and saves the visitor from holding Shift.
const keys: List<(Char, Event)> = [
  (' ', :toggle_pause),
  ('+', :faster),
  ('=', :faster),
  ('-', :slower),
  ('c', :toggle_compact),
  ('n', :next_neighborhood),
  ('s', :next_start),
  ('m', :take_map),
  ('v', :toggle_page(:starting_map)),
  ('t', :toggle_page(:samples)),
  ('e', :toggle_page(:extremes)),
  ('d', :toggle_figures),
  ('0', :toggle_page(:example(0))),
  ('1', :toggle_page(:example(1))),
  ('2', :toggle_page(:example(2))),
  ('3', :toggle_page(:example(3))),
  ('4', :toggle_page(:example(4))),
  ('5', :toggle_page(:example(5))),
  ('6', :toggle_page(:example(6))),
  ('7', :toggle_page(:example(7))),
]

// What's settled when the program starts. An unattended exhibit has nobody to look after it.
pub data Setup { colors: Palette, is_unattended: Bool }

// This runs again after every key or timer, so it changes the state only inside a handler.
pub fn show(edit state: Exhibit, setup: Setup) {
  ui.column(height: :fill, style: palette.ink(palette.text), () => {
    ui.with_size((columns, rows) => {
      layout.show(state, setup.colors, setup.is_unattended, columns, rows)

      // The idle timer has to see each key before the key's handler takes it.
      handle_timers(edit state, setup)
      handle_keys(edit state, setup, has_room: layout.has_room(state, columns, rows))
    })
  })
}

fn handle_timers(edit state: Exhibit, setup: Setup) {
  if not state.is_paused and ui.every("beat", state.pace.beat) { state.apply(:beat) }
  if setup.is_unattended and idle_timer.has_been_left_alone() { state.apply(:left_alone) }
}

fn handle_keys(edit state: Exhibit, setup: Setup, has_room: Bool) {
  for (key, event) in keys {
    // A window that's too small shows no map to take.
    if is_typed(key) and (has_room or event is not :take_map) { state.apply(event) }
  }

  if setup.is_unattended {
    // Taking Ctrl-Z stops it from suspending the program, which would leave a shell on the screen.
    _ = ui.is_pressed(:char('z'), mods: :ctrl)
  } else if is_typed('q') {
    ui.quit()
  }
}

// A capital counts as its small letter, since a visitor may have left Caps Lock on.
fn is_typed(key: Char) -> Bool {
  ui.is_pressed(:char(key)) or ui.is_pressed(:char(key.upper_ascii()))
}
