// Stands between the terminal and term_ui, so that no input can leave the keys dead. By itself,
// that library waits forever for the end of a paste, and can take Ctrl-C for part of a sequence.
import screen_io { ScreenIo }
import tasks
import extra/tui { InputParser }

// A paste with no end is over once nothing has arrived for this long.
const quiet_time = 2s

const ctrl_c: u8 = 3
const end_of_paste = "\x1b[201~"

// The library's tasks share the Keyboard, so what that remembers has to be behind a port.
pub shared port Input = InputState { receive, paste_deadline, has_ended }

pub type InputState {
  // It's given all that the library's parser is, so the two agree on whether a paste is under way.
  // Its events are dropped, so it doesn't matter what size of pieces it cuts a paste into.
  parser: InputParser = InputParser.new(max_pending_bytes: 4096),
  last_arrival: MonotonicTime = MonotonicTime.distant_past(),
  has_had_ctrl_c: Bool = false,
}

pub fn InputState.new() -> InputState { InputState {} }

// Returns the bytes to pass on, which are those before any Ctrl-C.
fn InputState.receive(edit self, bytes: [u8], now: MonotonicTime) -> List<u8> {
  (before, after) = bytes.cut(ctrl_c)
  if after is not none { @has_had_ctrl_c = true }
  @last_arrival = now
  @parser.push(before)
  while @parser.next() is not none {}
  copy before
}

// Returns when the paste that's under way will be over, unless more of it arrives.
fn InputState.paste_deadline(self) -> MonotonicTime? {
  if @parser.bytes_to_end_paste() is none { none } else { @last_arrival + quiet_time }
}

// Ctrl-C ends the input, which interrupts the library whatever it's in the middle of.
fn InputState.has_ended(self) -> Bool { @has_had_ctrl_c }

pub data Keyboard {}

pub Keyboard is ScreenIo {
  forward size, palette, is_full_screen, hold, release, draw, write, wait_for_resize, suspend

  fn read(self, max_bytes: Size) -> ScreenIo.read {
    if Input.has_ended() { return :closed }
    match read_or_end_paste(max_bytes) {
      :bytes(bytes) => :bytes(Input.receive(bytes, Clock.monotonic()))
      other => other
    }
  }
}

fn read_or_end_paste(max_bytes: Size) -> ScreenIo.read {
  deadline = Input.paste_deadline() else return ScreenIo.read(max_bytes)

  // Look even if the time is up, since more may have arrived while the program was held up.
  time_left = max(deadline - Clock.monotonic(), 1ms)
  answer = tasks.limit_waits(time_left, () => ScreenIo.read(max_bytes))

  // A read also times out when one of the view's timers is due.
  if answer is :timed_out and Clock.monotonic() >= deadline {
    :bytes(copy end_of_paste.bytes)
  } else {
    answer
  }
}
