import ./kiosk { Kiosk, map_in }

fn is_moving_steadily(edit kiosk: Kiosk) -> Bool {
  screen = kiosk.screen()
  screen.contains("in a sample of")
    and screen.contains("space pause")
    and screen.contains("+- steady")
    and map_in(kiosk.leave(1s)) != map_in(screen)
}

test "two minutes after the last key, an unattended exhibit goes on with its sample, in view" {
  var kiosk = Kiosk(is_unattended: true)
  kiosk.press("c")
  expect kiosk.leave(20s).contains("in a sample of 20 maps")

  samples = kiosk.press(" -t")
  expect samples.contains("Samples side by side.") and samples.contains(" 20 ")
  expect kiosk.leave(119s) == samples

  screen = kiosk.leave(2s)
  expect screen.contains(" Compact\n") and screen.contains("in a sample of 21 maps")
  expect is_moving_steadily(edit kiosk) and kiosk.screen().contains("in a sample of 22 maps")
}

test "a key starts the two minutes again, and resizing the window doesn't" {
  var kiosk = Kiosk(is_unattended: true)
  kiosk.press(" ")
  kiosk.leave(100s)
  kiosk.press("x")
  kiosk.leave(50s)
  kiosk.resize((90, 24))
  expect kiosk.leave(69s).contains("Paused.")
  kiosk.leave(2s)
  expect is_moving_steadily(edit kiosk)

  paused = kiosk.press(" ")
  expect paused.contains("Paused.") and kiosk.leave(119s) == paused
  kiosk.leave(2s)
  expect is_moving_steadily(edit kiosk)
}

test "every kind of key starts the two minutes again, whatever it does" {
  var kiosk = Kiosk(is_unattended: true)
  kiosk.press(" ")
  kiosk.leave(100s)

  letters = ["+", "C", "t", "q", "é"]
  controls = ["\t", "\r", "\x0c", "\x1a"]                           // Tab, Enter, Ctrl-L and Ctrl-Z
  sequences = ["\x1bx", "\x1b[A", "\x1b[E", "\x1b[200~c\x1b[201~"]  // Alt-X, Up, keypad 5, a paste
  screen = kiosk.press(each(letters[..] + controls + sequences))
  expect kiosk.leave(119_999ms) == screen
  kiosk.leave(1ms)
  expect is_moving_steadily(edit kiosk)
}

test "the two minutes run while the window is too small" {
  var kiosk = Kiosk(is_unattended: true)
  kiosk.press(" v")
  kiosk.resize((79, 24))
  kiosk.leave(121s)
  kiosk.resize((80, 24))
  expect is_moving_steadily(edit kiosk)
}

test "a race that's left alone keeps its maps, and the seed's series goes on" {
  set_time_limit(120s)
  var alone = Kiosk(seed: 7, is_unattended: true), attended = Kiosk(seed: 7)
  alone.press("++")
  attended.press("++")
  expect alone.leave(119s) + "  q quit" == attended.leave(119s)

  // The presenter slows down just when the unattended exhibit does.
  alone.leave(1s)
  attended.leave(1s)
  attended.press("--")
  for _ in 0..5 { expect alone.leave(1s) + "  q quit" == attended.leave(1s) }
  expect alone.screen().contains("in a sample of 16,006 maps") and is_moving_steadily(edit alone)
}

test "without --unattended, a pause, a page and a pace last until they're changed" {
  var kiosk = Kiosk()
  samples = kiosk.press(" -t")
  expect samples.contains("Samples side by side.") and samples.contains("space resume")
  expect kiosk.leave(10m) == samples
}
