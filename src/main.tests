// These tests run the real main on a fake terminal. Time is simulated, so waiting takes no time.
import sockets { FakeSignals }
import system { FakeEnv, FakeLog, FakeStdin, FakeStdout }
import unix { FakeTerminal, SignalKind }
import extra/tui
import ./exhibit_model { Model }
import ./screen_reader { Screen }
import ./xterm

with Env = FakeEnv.new(),
  Log = FakeLog.new(),
  Signals = FakeSignals.new(),
  Stdin = FakeStdin { input: [], stays_open: true },
  Stdout, Console = FakeStdout.new(),
  Terminal = FakeTerminal.new()

type Outcome = exited(u8) | stopped_by(SignalKind)

// Runs the program with the keys that the test has scheduled, and sends it SIGTERM if they haven't
// ended it in time. However it ends, it has to put the terminal back.
fn run(arguments: Str = "", within: Duration = 1h) -> Outcome {
  Env.arguments = arguments.words().map(word => copy word)
  Stdout.out.clear()
  Signals.after(within, :term)
  status = main()

  could_not_start = status is 1 | 2
  expect Terminal.mode is :normal and (could_not_start or Stdout.out.contains(leave_screen))
  if Signals.exit_signal is some(signal) { :stopped_by(signal) } else { :exited(status) }
}

// This leaves the alternate screen, which clears the picture.
const leave_screen = "\x1b[?1049l"

// Returns what the terminal showed just before the program ended.
fn last_screen(columns: tui.Dimension = 80, rows: tui.Dimension = 24) -> Screen {
  var pane = tui.Pane.new(columns, rows, 0)
  _ = pane.push(Stdout.out.cut_bytes(leave_screen).0)
  Screen(pane.frame(0))
}

test "q or Q quits, and the terminal is put back" {
  // If the q were lost, the program would rightly keep running.
  run_as_written()
  Stdin.after(2s, each("q", "Q"))
  Stdin.after(3s, "\x03")  // This ends a run that ignored the key.
  expect run() == :exited(0)
  expect Stdout.out.contains("Restless")
}

test "Ctrl-C isn't a success" {
  run_as_written()
  Stdin.after(1s, "\x03")
  expect run() == :exited(130)
}

test "the terminal is put back after SIGTERM" {
  run_as_written()  // If the signal were lost, the program would rightly keep running.
  expect run(each("", "--unattended"), within: 1s) == :stopped_by(:term)
}

test "an unattended exhibit goes on after q, Q and Ctrl-Z, and Ctrl-C ends it" {
  run_as_written()
  Stdin.after(1s, each("q", "Q", "\x1a"))
  Stdin.after(3s, "\x03")
  expect run("--unattended") == :exited(130)

  // It left the alternate screen only at the end, and had drawn maps until then.
  expect last_screen().text.contains("in a sample of 4 maps")
  expect not Stdout.out.contains("quit")
}

test "only with --unattended does a paused table give way to the live map" {
  run_as_written()
  (arguments, time, key, status, sign): (Str, Duration, Str, u8, Str) = each(
    ("--unattended --seed 7", 119s, "\x03", 130, "Samples side by side."),
    ("--unattended --seed 7", 121s, "\x03", 130, "in a sample of 2 maps"),
    ("--seed 7", 10m, "q", 0, "Samples side by side."),
  )
  Stdin.after(10ms, " t")
  Stdin.after(time, key)
  expect run(arguments) == :exited(status)

  screen = last_screen().text
  expect screen.contains(sign)
    and screen.contains("space resume") == screen.contains("side by side")
}

test "--help tells the staff how to end an unattended exhibit" {
  _ = cli.parse<Options>("districts", ["--help"]) catch e {
    help = e.help.map(line => "{line}").join("\n")
    for words in ["--unattended", "ignore q", "Ctrl-C or a signal", "two minutes"] {
      expect help.contains(words)
    }

    return
  }

  panic("it gave no help")
}

test "it says so if there's no terminal" {
  Terminal.attached = false
  expect run() == :exited(1) and Log.lines.any(line => line.contains("can't use the terminal"))
}

test "a seed repeats a series of maps" {
  run_as_written()
  var outputs = List<List<u8>>()
  for seed in [7, 7, 8] {
    Stdin.after(5s, "q")
    expect run("--seed {seed}") == :exited(0)
    outputs.push(Stdout.out)
  }

  expect outputs[0] == outputs[1] and outputs[0] != outputs[2]
}

test "what reaches a resized terminal is the map that the seed alone leads to" {
  run_as_written()
  Terminal.after(1s, 145, 33)
  Stdin.after(3s, "q")
  expect run("--seed 7") == :exited(0)

  var model = Model(seed: 7)
  for _ in 0..8 { model.beat() }

  screen = last_screen(145, 33)
  map = screen.map_of(larkhaven.geography())
  expect map.districts == model.shown_map() and map.blocks[0].size == 10
  expect screen.chart().sum(row => row.count) == 4
  expect screen.text.contains("● Amber 7,944  ▲ Teal 7,762")
}

test "with 16 colors, all but the water can be read" {
  run_as_written()
  (keys, time, sign) = each(
    ("", 100ms, "start: Wards"),
    ("", 500ms, "districts merge"),
    ("", 800ms, "a new border"),
    ("n", 100ms, "░"),
    ("++", 500ms, "of 61 maps"),
    ("t", 100ms, "side by side"),
  )
  Env.vars["TERM"] = "xterm"
  Stdin.after(10ms, keys)
  Stdin.after(time, "q")
  expect run("--seed 7") == :exited(0)

  screen = last_screen()
  expect screen.text.contains(sign)
  expect xterm.hard_to_read(screen) == []
}

test "with 16 colors, the lit bar stands out and no bar is red" {
  run_as_written()
  Env.vars["TERM"] = "xterm"
  Stdin.after(10ms, "++")
  Stdin.after(500ms, "q")
  expect run("--seed 7") == :exited(0)

  bars = last_screen().chart().filter(row => row.count > 0)
  lit = bars.first_where(row => row.is_bold) else panic("no bar is lit")
  expect bars.size > 1
  for row in bars {
    expect (row.bar.color == lit.bar.color) == row.is_bold
    expect row.bar.color is some(color) and not xterm.is_red(color)
  }
}

test "256 colors or more get the full palette, and NO_COLOR gets none" {
  run_as_written()
  (name, value, fill): (Text, Text, tui.Color) = each(
    ("TERM", "xterm-256color", :numbered(23)),
    ("COLORTERM", "truecolor", :numbered(23)),
    ("NO_COLOR", "1", :usual),
  )
  Env.vars["TERM"] = "xterm"
  Env.vars[name] = value
  Stdin.after(100ms, "q")
  expect run() == :exited(0)

  // The first block of Wards is in a district that Teal wins.
  expect last_screen().map_of(larkhaven.geography()).blocks[0][0].style.background == fill
}

const paste_start = "\x1b[200~"
const paste_end = "\x1b[201~"

test "the keys work again after a paste with no end, whether it was sent or typed" {
  run_as_written()
  if each(false, true) {
    for at, key in ["\x1b[", "2", "0", "0", "~"] { Stdin.after(1s + 500ms * at, key) }
  } else {
    Stdin.after(3s, paste_start)
  }

  (option, key, status): (Str, Str, u8) = each(("--unattended", "\x03", 130), ("", "q", 0))
  Stdin.after(6s, "t")
  Stdin.after(7s, key)
  expect run("--seed 7 {option}", within: 7100ms) == :exited(status)
  expect last_screen().text.contains("Samples side by side.")
}

test "Ctrl-C ends the program at once in the middle of a paste" {
  run_as_written()
  Stdin.after(1s, "{paste_start}abc")
  Stdin.after(1500ms, "\x03")
  expect run("--seed 7 --unattended", within: 1600ms) == :exited(130)
}

test "a paste's text does nothing, whether its end comes late or in time" {
  run_as_written()
  Stdin.after(24300ms, " ")
  Stdin.after(25s, "{paste_start}cnsq")
  Stdin.after(28s, paste_end)
  Stdin.after(29s, "{paste_start}cn")
  (key, signs): (Str, List<Text>) = each(
    ("", ["Paused.", "in a sample of 24 maps", " Any shape\n", "start: Wards"]),
    ("t", ["Samples side by side."]),
  )
  Stdin.after(29500ms, "sq{paste_end}{key}")
  Stdin.after(30s, "\x03")
  expect run("--seed 7", within: 30100ms) == :exited(130)
  for sign in signs { expect last_screen().text.contains(sign) }
}

test "the two idle minutes start again when a paste with no end is over" {
  run_as_written()
  Stdin.after(10ms, " t")
  Stdin.after(100s, paste_start + each("", "c"))
  (time, is_back) = each((221900ms, false), (222100ms, true))
  Stdin.after(time, "\x03")
  expect run("--seed 7 --unattended", within: time + 100ms) == :exited(130)
  expect last_screen().text.contains("Samples side by side.") == not is_back
}

// The pieces that keys, pastes and a terminal's replies are made of. Any may come without the rest.
table Piece      | bytes: List<u8> {
  start_of_paste | copy paste_start.bytes
  end_of_paste   | copy paste_end.bytes
  escape         | [0x1b]
  alt_bracket    | [0x1b, '[']
  start_number   | ['2', '0', '0']
  end_number     | ['2', '0', '1']
  tilde          | ['~']
  mouse_report   | [0x1b, '[', 'M']
  function_key   | [0x1b, 'O']
  system_reply   | [0x1b, ']', '1', ';']
  device_reply   | [0x1b, 'P', '1']
  half_a_letter  | [0xc3]
  letter         | ['x']
}

table Gap       | time: Duration {
  together      | 0s
  instant       | 20ms
  keystroke     | 500ms
  almost_enough | 1950ms
}

type Noise = List<(Gap, Piece)> where it.size <= 8

// Sends the pieces to a moving exhibit or a paused one, and returns the time of the last.
fn send_noise(noise: Noise, is_paused: Bool) -> Duration {
  if is_paused { Stdin.after(10ms, " ") }
  var time = 100ms
  for (gap, piece) in noise {
    time += gap.time
    Stdin.after(time, piece.bytes)
  }

  time
}

test "whatever was typed or pasted, Ctrl-C ends the exhibit at once" (
  noise: Noise,
  gap: Gap,
  is_paused: Bool,
  is_unattended: Bool,
) {
  run_as_written()
  time = send_noise(noise, is_paused) + gap.time
  Stdin.after(time, "\x03")
  option = if is_unattended { "--unattended" } else { "" }
  expect run("--seed 7 {option}", within: time + 100ms) == :exited(130)
}

test "no unfinished key or sequence swallows Ctrl-C" {
  run_as_written()
  time = send_noise([(:together, each(Piece.all))], is_paused: false) + each(Gap.all).time
  Stdin.after(time, "\x03")
  expect run("--seed 7 --unattended", within: time + 100ms) == :exited(130)
}

// Each key has a sign that it worked, which no noise leads to.
table Key      | text: Str | sign: Str {
  faster       | "+"       | "+- brisk"
  slower       | "-"       | "+- slow"
  compact      | "c"       | "compact: on"
  neighborhood | "n"       | "whole: Old Town"
  start        | "s"       | "start: Strips"
  view_start   | "v"       | "This is the starting map"
  samples      | "t"       | "Samples side by side."
  example      | "7"       | "Amber winning 7."
  extremes     | "e"       | "Extremes under"
  figures      | "d"       | "The districts of this map"
}

test "whatever was typed or pasted, the keys work after two quiet seconds" (
  noise: Noise,
  key: Key,
  is_paused: Bool,
) {
  run_as_written()
  time = send_noise(noise, is_paused) + 2050ms
  Stdin.after(time, key.text)
  Stdin.after(time + 100ms, "q")
  expect run("--seed 7", within: time + 200ms) == :exited(0)
  expect last_screen().text.contains(key.sign)
}

type SlowText = List<(Gap, Key)> where it.size <= 8

test "a paste's text does nothing for as long as it keeps arriving" (
  text: SlowText,
  has_end: Bool,
  is_paused: Bool,
) {
  run_as_written()
  var time = send_noise([(:together, :start_of_paste)], is_paused)
  for (gap, key) in text {
    time += gap.time
    Stdin.after(time, "{key.text}q")
  }

  if has_end { Stdin.after(time, paste_end) }
  Stdin.after(time + 3s, "\x03")
  expect run("--seed 7", within: time + 3100ms) == :exited(130)
  screen = last_screen().text
  expect Key.all.all(key => not screen.contains(key.sign))
}
