// A Session runs the view with no terminal.
import ./larkhaven

type Kiosk { state: Exhibit, session: ui.Session }

fn Kiosk.new(columns: Int = 80, rows: Int = 24) -> Kiosk {
  Kiosk { state: Exhibit.new(larkhaven.starting_maps()), session: ui.Session.new((columns, rows)) }
}

fn Kiosk.screen(edit self) -> Text {
  edit state = @state
  @session.render((edit provider) => with ui.View = edit provider { show(edit state) }).text()
}

// Returns the screen after these keys.
fn Kiosk.press(edit self, keys: Str) -> ignorable Text {
  @session.send_keys(keys)
  @screen()
}

fn screen_of_size(columns: Int, rows: Int) -> Text {
  var kiosk = Kiosk(columns, rows)
  kiosk.screen()
}

test "the town fits a standard terminal, and a smaller one is asked to grow" {
  expect screen_of_size(80, 24).contains("╭─────────────────┬──╮")
  expect screen_of_size(79, 24).contains("at least 80 by 24")
  expect screen_of_size(80, 23).contains("at least 80 by 24")
}

test "a screen of any size can be drawn" (columns: u8, rows: u8) {
  _ = screen_of_size(columns, rows)
}

test "s goes through the starting maps" {
  var kiosk = Kiosk()
  first = kiosk.screen()
  expect first.contains("Wards")
  expect kiosk.press("s").contains("Strips")
  expect kiosk.press("ss") == first
}
