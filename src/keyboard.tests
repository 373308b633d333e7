// Sends the real main pastes and broken keys, on a fake terminal.
import sockets { FakeSignals }
import system { FakeEnv, FakeLog, FakeStdin, FakeStdout }
import unix { FakeTerminal }
import ./main { last_screen, run }

with Env = FakeEnv.new(),
  Log = FakeLog.new(),
  Signals = FakeSignals.new(),
  Stdin = FakeStdin { input: [], stays_open: true },
  Stdout, Console = FakeStdout.new(),
  Terminal = FakeTerminal.new()

const paste_start = "\x1b[200~"
const paste_end = "\x1b[201~"

test "the keys work again after a paste with no end, whether it was sent or typed" {
  run_as_written()
  if each(false, true) {
    for at, key in ["\x1b[", "2", "0", "0", "~"] { Stdin.after(1s + 500ms * at, key) }
  } else {
    Stdin.after(3s, paste_start)
  }

  (option, key, status): (Str, Str, u8) = each(("--unattended", "\x03", 130), ("", "q", 0))
  Stdin.after(6s, "t")
  Stdin.after(7s, key)
  expect run("--seed 7 {option}", within: 7100ms) == :exited(status)
  expect last_screen().text.contains("Samples side by side.")
}

test "Ctrl-C ends the program at once in the middle of a paste" {
  run_as_written()
  Stdin.after(1s, "{paste_start}abc")
  Stdin.after(1500ms, "\x03")
  expect run("--seed 7 --unattended", within: 1600ms) == :exited(130)
}

test "a paste's text does nothing, whether its end comes late or in time" {
  run_as_written()
  Stdin.after(24300ms, " ")
  Stdin.after(25s, "{paste_start}cnsq")
  Stdin.after(28s, paste_end)
  Stdin.after(29s, "{paste_start}cn")
  (key, signs): (Str, List<Text>) = each(
    ("", ["Paused.", "in a sample of 24 maps", " Any shape\n", "start: Wards"]),
    ("t", ["Samples side by side."]),
  )
  Stdin.after(29500ms, "sq{paste_end}{key}")
  Stdin.after(30s, "\x03")
  expect run("--seed 7", within: 30100ms) == :exited(130)
  for sign in signs { expect last_screen().text.contains(sign) }
}

test "the two idle minutes start again when a paste with no end is over" {
  run_as_written()
  Stdin.after(10ms, " t")
  Stdin.after(100s, paste_start + each("", "c"))
  (time, is_back) = each((221900ms, false), (222100ms, true))
  Stdin.after(time, "\x03")
  expect run("--seed 7 --unattended", within: time + 100ms) == :exited(130)
  expect last_screen().text.contains("Samples side by side.") == not is_back
}

// The pieces that keys, pastes and a terminal's replies are made of. Any may come without the rest.
table Piece      | bytes: List<u8> {
  start_of_paste | copy paste_start.bytes
  end_of_paste   | copy paste_end.bytes
  escape         | [0x1b]
  alt_bracket    | [0x1b, '[']
  start_number   | ['2', '0', '0']
  end_number     | ['2', '0', '1']
  tilde          | ['~']
  mouse_report   | [0x1b, '[', 'M']
  function_key   | [0x1b, 'O']
  system_reply   | [0x1b, ']', '1', ';']
  device_reply   | [0x1b, 'P', '1']
  half_a_letter  | [0xc3]
  letter         | ['x']
}

table Gap       | time: Duration {
  together      | 0s
  instant       | 20ms
  keystroke     | 500ms
  almost_enough | 1950ms
}

type Noise = List<(Gap, Piece)> where it.size <= 8

// Sends the pieces to a moving exhibit or a paused one, and returns the time of the last.
fn send_noise(noise: Noise, is_paused: Bool) -> Duration {
  if is_paused { Stdin.after(10ms, " ") }
  var time = 100ms
  for (gap, piece) in noise {
    time += gap.time
    Stdin.after(time, piece.bytes)
  }

  time
}

test "whatever was typed or pasted, Ctrl-C ends the exhibit at once" (
  noise: Noise,
  gap: Gap,
  is_paused: Bool,
  is_unattended: Bool,
) {
  run_as_written()
  time = send_noise(noise, is_paused) + gap.time
  Stdin.after(time, "\x03")
  option = if is_unattended { "--unattended" } else { "" }
  expect run("--seed 7 {option}", within: time + 100ms) == :exited(130)
}

test "no unfinished key or sequence swallows Ctrl-C" {
  run_as_written()
  time = send_noise([(:together, each(Piece.all))], is_paused: false) + each(Gap.all).time
  Stdin.after(time, "\x03")
  expect run("--seed 7 --unattended", within: time + 100ms) == :exited(130)
}

// Each key has a sign that it worked, which no noise leads to.
table TellingKey | text: Str | sign: Str {
  faster         | "+"       | "+- brisk"
  slower         | "-"       | "+- slow"
  compact        | "c"       | "compact: on"
  neighborhood   | "n"       | "whole: Old Town"
  start          | "s"       | "start: Strips"
  view_start     | "v"       | "This is the starting map"
  samples        | "t"       | "Samples side by side."
  example        | "7"       | "Amber winning 7."
  extremes       | "e"       | "Extremes under"
  figures        | "d"       | "The districts of this map"
}

test "whatever was typed or pasted, the keys work after two quiet seconds" (
  noise: Noise,
  key: TellingKey,
  is_paused: Bool,
) {
  run_as_written()
  time = send_noise(noise, is_paused) + 2050ms
  Stdin.after(time, key.text)
  Stdin.after(time + 100ms, "q")
  expect run("--seed 7", within: time + 200ms) == :exited(0)
  expect last_screen().text.contains(key.sign)
}

type SlowText = List<(Gap, TellingKey)> where it.size <= 8

test "a paste's text does nothing for as long as it keeps arriving" (
  text: SlowText,
  has_end: Bool,
  is_paused: Bool,
) {
  run_as_written()
  var time = send_noise([(:together, :start_of_paste)], is_paused)
  for (gap, key) in text {
    time += gap.time
    Stdin.after(time, "{key.text}q")
  }

  if has_end { Stdin.after(time, paste_end) }
  Stdin.after(time + 3s, "\x03")
  expect run("--seed 7", within: time + 3100ms) == :exited(130)
  screen = last_screen().text
  expect TellingKey.all.all(key => not screen.contains(key.sign))
}
