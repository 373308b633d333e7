// Runs the exhibit's view with no terminal.
import extra/term_ui as ui
import extra/tui { Frame }
import ./election { Election }
import ./exhibit { Exhibit }
import ./larkhaven
import ./larkhaven_votes
import ./palette { Palette }
import ./screen_reader { Districts, DrawnMap, Screen }
import ./view { Setup }

const geography = larkhaven.geography()

pub type Kiosk { state: Exhibit, setup: Setup, session: ui.Session }

pub fn Kiosk.new(
  columns: Int = 80,
  rows: Int = 24,
  seed: Int = 1,
  election: Election = larkhaven_votes.votes(),
  colors: Palette = :full,
  is_unattended: Bool = false,
) -> Kiosk {
  Kiosk {
    state: Exhibit.new(larkhaven.starting_maps(), larkhaven.neighborhoods(), election, seed),
    setup: Setup { colors, is_unattended },
    session: ui.Session.new((columns, rows)),
  }
}

pub fn Kiosk.frame(edit self) -> Frame {
  setup = @setup
  edit state = @state
  @session.render((edit provider) => with ui.View = edit provider { view.show(edit state, setup) })
}

pub fn Kiosk.screen(edit self) -> Text { @frame().text() }

pub fn Kiosk.read_screen(edit self) -> Screen { Screen(@frame()) }

pub fn Kiosk.drawn_map(edit self) -> DrawnMap { @read_screen().map_of(geography) }

pub fn Kiosk.districts(edit self) -> Districts { @drawn_map().districts }

// Returns the chart's counts, for Amber winning 0 to 7 districts.
pub fn Kiosk.counts(edit self) -> List<Int> { @read_screen().chart().map(row => row.count) }

// Returns just the map of an 80 by 24 screen, without the text around it.
pub fn map_in(screen: Str) -> List<List<Char>> {
  screen.lines()[1..20].map(line => copy line.pad_end(49).char_list()[..49])
}

pub fn Kiosk.has_quit(self) -> Bool { @session.has_quit() }

// These three take effect in the next frame.
pub fn Kiosk.send_keys(edit self, keys: Str) { @session.send_keys(keys) }
pub fn Kiosk.resize(edit self, size: (Int, Int)) { @session.resize(size) }
pub fn Kiosk.pass_time(edit self, time: Duration) { @session.advance(time) }

// Returns the screen after these keys.
pub fn Kiosk.press(edit self, keys: Str) -> ignorable Text {
  @send_keys(keys)
  @screen()
}

// Returns the screen after the timer has fired this many times.
pub fn Kiosk.wait(edit self, beats: Size) -> ignorable Text {
  var screen = @screen()
  for _ in 0..beats {
    @pass_time(@state.pace.beat)
    screen = @screen()
  }

  screen
}

// Draws maps until the sample has this many, and returns the screen after pausing there.
pub fn Kiosk.pause_at(edit self, maps: Size) -> ignorable Text {
  if @state.is_paused { @press(" ") }
  while @state.tally.map_count() < maps { @wait(1) }
  expect @state.tally.map_count() == maps
  @press(" ")
}

// Returns the screen after this long. As on a terminal, each timer fires just when it's due.
pub fn Kiosk.leave(edit self, time: Duration) -> ignorable Text {
  var screen = @screen(), remaining = time
  while remaining > 0s {
    step = min(@session.next_timeout() else remaining, remaining)
    @pass_time(step)
    remaining -= step
    screen = @screen()
  }

  screen
}
