// A Session runs the view with no terminal.
import ./larkhaven

fn screen_of_size(columns: Int, rows: Int) -> Text {
  var state = Exhibit.new(larkhaven.geography()), session = ui.Session.new((columns, rows))
  session.render((edit provider) => with ui.View = edit provider { show(edit state) }).text()
}

test "the town fits a standard terminal, and a smaller one is asked to grow" {
  expect screen_of_size(80, 24).contains("╭────────────────────╮")
  expect screen_of_size(79, 24).contains("at least 80 by 24")
  expect screen_of_size(80, 23).contains("at least 80 by 24")
}

test "a screen of any size can be drawn" (columns: u8, rows: u8) {
  _ = screen_of_size(columns, rows)
}
