import ./kiosk { Kiosk }

test "the legend explains all five marks, in one whole row of a standard terminal" {
  var kiosk = Kiosk(80, 24)
  lines = kiosk.screen().lines()
  legend = lines[20]
  for words in ["Larkhaven", "● ▲ by a lot", "• ▴ by a little", "= is a tie."] {
    expect legend.contains(words)
  }

  expect lines[1].contains("╭─────────────────┬──╮") and lines[19].contains("╰")
  expect lines.size == 24 and lines.all(line => not line.contains("…"))
}

test "every page offers every key on a standard terminal, with the longest of each setting" {
  var kiosk = Kiosk()
  lines = kiosk.press(" nnnns" + each("", "v", "t", "3", "7", "d", "e")).lines()
  expect lines[22]
    == "c compact: off  n whole: Heron Hill  s start: Strips  m start here  +- steady"
  expect lines[23].split_text("  ").map(hint => copy hint.cut(' ').0)
    == ["space", "v", "t", "0-7", "e", "d", "q"]
  expect lines.all(line => not line.contains("…"))
}
