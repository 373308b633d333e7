import ./kiosk { Kiosk }

fn screen_of_size(columns: Int, rows: Int) -> Text {
  var kiosk = Kiosk(columns, rows)
  kiosk.screen()
}

test "the town fits a standard terminal, and a smaller one is asked to grow" {
  expect screen_of_size(80, 24).contains("╭─────────────────┬──╮")
  expect screen_of_size(79, 24).contains("at least 80 by 24")
  expect screen_of_size(80, 23).contains("at least 80 by 24")
}

test "a wide screen leaves a third of its columns for the chart" {
  expect screen_of_size(160, 45).contains("Only a sample, so not the odds over all possible maps.")
}

test "a screen of any size can be drawn" (columns: u8, rows: u8) {
  _ = screen_of_size(columns, rows)
}
