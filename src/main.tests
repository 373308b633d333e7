// These tests run the real main on a fake terminal. Time is simulated, so waiting takes no time.
import sockets { FakeSignals }
import system { FakeEnv, FakeLog, FakeStdin, FakeStdout }
import unix { FakeTerminal, SignalKind }
import extra/tui
import ./exhibit_model { Model }
import ./screen_reader { Screen }
import ./xterm

with Env = FakeEnv.new(),
  Log = FakeLog.new(),
  Signals = FakeSignals.new(),
  Stdin = FakeStdin { input: [], stays_open: true },
  Stdout, Console = FakeStdout.new(),
  Terminal = FakeTerminal.new()

pub type Outcome = exited(u8) | stopped_by(SignalKind)

// Runs the program with the keys that the test has scheduled, and sends it SIGTERM if they haven't
// ended it in time. However it ends, it has to put the terminal back.
pub fn run(arguments: Str = "", within: Duration = 1h) -> Outcome {
  Env.arguments = arguments.words().map(word => copy word)
  Stdout.out.clear()
  Signals.after(within, :term)
  status = main()

  could_not_start = status is 1 | 2
  expect Terminal.mode is :normal and (could_not_start or Stdout.out.contains(leave_screen))
  if Signals.exit_signal is some(signal) { :stopped_by(signal) } else { :exited(status) }
}

// This leaves the alternate screen, which clears the picture.
const leave_screen = "\x1b[?1049l"

// Returns what the terminal showed just before the program ended.
pub fn last_screen(columns: tui.Dimension = 80, rows: tui.Dimension = 24) -> Screen {
  var pane = tui.Pane.new(columns, rows, 0)
  _ = pane.push(Stdout.out.cut_bytes(leave_screen).0)
  Screen(pane.frame(0))
}

test "q or Q quits, and the terminal is put back" {
  // If the q were lost, the program would rightly keep running.
  run_as_written()
  Stdin.after(2s, each("q", "Q"))
  Stdin.after(3s, "\x03")  // This ends a run that ignored the key.
  expect run() == :exited(0)
  expect Stdout.out.contains("Restless")
}

test "Ctrl-C isn't a success" {
  run_as_written()
  Stdin.after(1s, "\x03")
  expect run() == :exited(130)
}

test "when q and Ctrl-C arrive together, the first decides the exit code" {
  run_as_written()
  (keys, status): (Str, u8) = each(("q\x03", 0), ("\x03q", 130))
  Stdin.after(1s, keys)
  expect run() == :exited(status)
}

test "the terminal is put back after SIGTERM" {
  run_as_written()  // If the signal were lost, the program would rightly keep running.
  expect run(each("", "--unattended"), within: 1s) == :stopped_by(:term)
}

test "an unattended exhibit goes on after q, Q and Ctrl-Z, and Ctrl-C ends it" {
  run_as_written()
  Stdin.after(1s, each("q", "Q", "\x1a"))
  Stdin.after(3s, "\x03")
  expect run("--unattended") == :exited(130)

  // It left the alternate screen only at the end, and had drawn maps until then.
  expect last_screen().text.contains("in a sample of 4 maps")
  expect not Stdout.out.contains("quit")
}

test "only with --unattended does a paused table give way to the live map" {
  run_as_written()
  (arguments, time, key, status, sign): (Str, Duration, Str, u8, Str) = each(
    ("--unattended --seed 7", 119s, "\x03", 130, "Samples side by side."),
    ("--unattended --seed 7", 121s, "\x03", 130, "in a sample of 2 maps"),
    ("--seed 7", 10m, "q", 0, "Samples side by side."),
  )
  Stdin.after(10ms, " t")
  Stdin.after(time, key)
  expect run(arguments) == :exited(status)

  screen = last_screen().text
  expect screen.contains(sign)
    and screen.contains("space resume") == screen.contains("side by side")
}

test "--help tells the staff how to end an unattended exhibit" {
  _ = cli.parse<Options>("districts", ["--help"]) catch e {
    help = e.help.map(line => "{line}").join("\n")
    for words in ["--unattended", "ignore q", "Ctrl-C or a signal", "two minutes"] {
      expect help.contains(words)
    }

    return
  }

  panic("it gave no help")
}

test "a wrong command line is refused in one line" {
  (arguments, reason) = each(
    ("--seed", "--seed needs a value after it: N"),
    ("--seed x", "--seed has to be an integer"),
    ("7", "it doesn't take any operands"),
  )
  expect run(arguments) == :exited(2) and Stdout.out.is_empty()
  expect Log.lines == ["districts: {reason} (see --help)"]
}

test "it says so if there's no terminal" {
  Terminal.attached = false
  expect run() == :exited(1) and Log.lines.any(line => line.contains("can't use the terminal"))
}

test "a seed repeats a series of maps" {
  run_as_written()
  var outputs = List<List<u8>>()
  for seed in [7, 7, 8] {
    Stdin.after(5s, "q")
    expect run("--seed {seed}") == :exited(0)
    outputs.push(Stdout.out)
  }

  expect outputs[0] == outputs[1] and outputs[0] != outputs[2]
}

test "what reaches a resized terminal is the map that the seed alone leads to" {
  run_as_written()
  Terminal.after(1s, 145, 33)
  Stdin.after(3s, "q")
  expect run("--seed 7") == :exited(0)

  var model = Model(seed: 7)
  for _ in 0..8 { model.beat() }

  screen = last_screen(145, 33)
  map = screen.map_of(larkhaven.geography())
  expect map.districts == model.shown_map() and map.blocks[0].size == 10
  expect screen.chart().sum(row => row.count) == 4
  expect screen.text.contains("● Amber 7,944  ▲ Teal 7,762")
}

test "with 16 colors, all but the water can be read" {
  run_as_written()
  (keys, time, sign) = each(
    ("", 100ms, "start: Wards"),
    ("", 500ms, "districts merge"),
    ("", 800ms, "a new border"),
    ("n", 100ms, "░"),
    ("++", 500ms, "of 61 maps"),
    ("t", 100ms, "side by side"),
  )
  Env.vars["TERM"] = "xterm"
  Stdin.after(10ms, keys)
  Stdin.after(time, "q")
  expect run("--seed 7") == :exited(0)

  screen = last_screen()
  expect screen.text.contains(sign)
  expect xterm.hard_to_read(screen) == []
}

test "with 16 colors, the lit bar stands out and no bar is red" {
  run_as_written()
  Env.vars["TERM"] = "xterm"
  Stdin.after(10ms, "++")
  Stdin.after(500ms, "q")
  expect run("--seed 7") == :exited(0)

  bars = last_screen().chart().filter(row => row.count > 0)
  lit = bars.first_where(row => row.is_bold) else panic("no bar is lit")
  expect bars.size > 1
  for row in bars {
    expect (row.bar.color == lit.bar.color) == row.is_bold
    expect row.bar.color is some(color) and not xterm.is_red(color)
  }
}

test "256 colors or more get the full palette, and NO_COLOR gets none" {
  run_as_written()
  (name, value, fill): (Text, Text, tui.Color) = each(
    ("TERM", "xterm-256color", :numbered(23)),
    ("COLORTERM", "truecolor", :numbered(23)),
    ("NO_COLOR", "1", :usual),
  )
  Env.vars["TERM"] = "xterm"
  Env.vars[name] = value
  Stdin.after(100ms, "q")
  expect run() == :exited(0)

  // The first block of Wards is in a district that Teal wins.
  expect last_screen().map_of(larkhaven.geography()).blocks[0][0].style.background == fill
}
