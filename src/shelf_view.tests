import ./kiosk { Kiosk }

test "t shows a row for every sample, even on the smallest screen" {
  var kiosk = Kiosk()
  expect kiosk.press("t").contains("None yet")
  for key in "nnnncnnnnn".chars {
    kiosk.wait(2)
    kiosk.press("{key}")
  }

  screen = kiosk.screen()
  expect screen.count("Any shape") + screen.count("Compact") == 11 and not screen.contains("…")
  expect screen.contains("only samples")
  expect kiosk.press("t").contains("in a sample of 1 map\n")
}

test "the table says that large samples can differ, whether it's empty or full" {
  var kiosk = Kiosk()
  (presses, settings) = each(("", "off  n whole: none"), ("nnnncnnnnn", "on  n whole: Heron Hill"))
  for key in presses.chars {
    kiosk.wait(2)
    kiosk.press("{key}")
  }

  screen = kiosk.press("t")
  expect screen.count("Any shape") + screen.count("Compact") == 1 + presses.size
  expect screen.lines()[18..] == [
    "▶ marks the starting map. These are only samples, and are never added together.",
    "Even large samples under the same requirements can differ by 10 points or more.",
    "",
    "Lines ignore votes. Districts stay connected and within 5% of equal population.",
    "c compact: {settings}  s start: Wards  m start here  +- steady",
    "space pause  v view start  t back  0-7 examples  e extremes  d figures  q quit",
  ]
}
