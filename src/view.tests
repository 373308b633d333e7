import ./kiosk { Kiosk, map_in }

// What happens as time passes.

test "the map changes by itself, except during a pause" {
  var kiosk = Kiosk()
  expect kiosk.screen() != kiosk.wait(3)

  paused = kiosk.press(" ")
  expect paused.contains("resume") and kiosk.wait(5) == paused
  expect kiosk.press(" ") != kiosk.wait(3)
}

test "the seats follow the map, and the votes don't" {
  var kiosk = Kiosk()
  expect kiosk.screen().contains("Amber 3 ● ● ● ▲ ▲ ▲ ▲ 4 Teal")
  expect kiosk.press("s").contains("Amber 4 ● ● ● ● ▲ ▲ ▲ 3 Teal")
  expect kiosk.wait(9).contains("● Amber 7,944  ▲ Teal 7,762")
}

test "the chart grows as maps are visited, and calls them a sample" {
  var kiosk = Kiosk()
  expect kiosk.screen().contains("in a sample of 1 map\n") and kiosk.screen().contains("start ▶3│")
  expect kiosk.wait(9).contains("in a sample of 4 maps") and kiosk.screen().contains("start ▶3│")
}

test "+ and - change the pace" {
  var kiosk = Kiosk()
  expect kiosk.press("+=").contains("+- racing")
  expect kiosk.press("-").contains("+- brisk")
}

test "the paces run from one map in about 3 seconds to over 100 a second" {
  (presses, new_maps) = each(("-", 2), ("", 6), ("+", 17), ("++", 800))
  var kiosk = Kiosk()
  kiosk.press(presses)
  for _ in 0..600 {
    kiosk.pass_time(10ms)
    _ = kiosk.frame()
  }

  expect kiosk.screen().contains("in a sample of {1 + new_maps} maps")
}

// The keys that begin a sample.

test "c begins a chart that's labeled as compact" {
  var kiosk = Kiosk()
  expect kiosk.wait(9).contains("Any shape")
  screen = kiosk.press("c")
  expect screen.contains("Compact")
    and screen.contains("compact: on")
    and screen.contains("of 1 map\n")
}

test "n shades a neighborhood, and begins a chart that names it" {
  var kiosk = Kiosk()
  expect not kiosk.wait(9).contains("░")
  screen = kiosk.press("nnn")
  expect screen.contains("░") and screen.contains("n whole: Cider Lane")
  expect screen.contains("Any shape, Cider Lane whole") and screen.contains("of 1 map\n")
}

test "s goes through the starting maps" {
  var kiosk = Kiosk()
  first = kiosk.screen()
  expect first.contains("Wards")
  expect kiosk.press("s").contains("Strips")
  expect kiosk.press("ss") == first
}

test "a seed gives the same maps after a choice, whether it's made early or late" {
  key = each("c", "n", "s")
  var early = Kiosk(seed: 7), late = Kiosk(seed: 7)
  late.wait(5)
  expect early.press(key) == late.press(key)
  expect early.wait(9) == late.wait(9)
}

// The other keys, and capitals.

test "v shows the starting map while the chart goes on growing" {
  var kiosk = Kiosk()
  start = map_in(kiosk.screen())
  expect map_in(kiosk.wait(9)) != start
  expect kiosk.press("v").contains("This is the starting map, Wards.")

  screen = kiosk.wait(3)
  expect map_in(screen) == start and screen.contains("in a sample of 5 maps")
  expect map_in(kiosk.press("v")) != start
}

test "q quits and is offered on every page, at any size, unless the exhibit is unattended" {
  is_unattended = each(false, true)
  var kiosk = Kiosk(each(79, 80), 24, is_unattended: is_unattended)
  screen = kiosk.press(each("", " ", "v", "t", "3", "e"))
  expect screen.contains("quit") == not is_unattended
  expect kiosk.press(each("q", "Q")) == screen and kiosk.has_quit() == not is_unattended
}

test "the letter keys work with Caps Lock on" {
  var capitals = Kiosk(seed: 7), small = Kiosk(seed: 7)
  screen = capitals.press(" CNSV")
  expect screen == small.press(" cnsv")
  expect screen.contains("This is the starting map, Strips.")
  expect screen.contains("Amber 4 ● ● ● ● ▲ ▲ ▲ 3 Teal")
  expect screen.contains("in a sample of 1 map\n") and screen.contains("Compact, Old Town whole")
  expect capitals.press("T").contains("Samples side by side.")
}

// This tries the whole alphabet, so that it covers any key that's added later.
test "every capital does just what its small letter does" {
  letter = "{each("abcdefghijklmnopqrstuvwxyz".char_list())}"
  var capitals = Kiosk(), small = Kiosk()
  expect capitals.wait(2) == small.wait(2)
  for _ in 0..2 {
    expect capitals.press(letter.upper_ascii()) == small.press(letter)
    expect capitals.has_quit() == small.has_quit()
  }
}
