// Wards standing in for Yours, while that splits the neighborhood that has to stay whole. Map 24 of
// seed 7 splits Old Town and Cider Lane, and keeps The Docks and Heron Hill whole.
import ./kiosk { Kiosk }
import ./larkhaven
import ./screen_reader { Districts }
import ./yours { start_of, starts_after, with_map_24 }

const geography = larkhaven.geography()

// Returns the explanation that's on the screen, if there is one.
fn explanation(edit kiosk: Kiosk) -> Text? {
  copy kiosk.screen().lines().first_where(line => line.contains("Yours splits"))
}

fn splits(name: Str) -> Text {
  "Yours splits {name}, which has to stay whole, so the start is Wards."
}

fn map_after(keys: Str) -> Districts {
  var fresh = Kiosk()
  fresh.press(keys)
  fresh.districts()
}

// When Wards stands in, and for how long.

test "Wards is the start in place of Yours while that splits the required neighborhood" {
  var (kiosk, taken) = with_map_24()
  expect starts_after(edit kiosk, "nsss") == ["Wards 3", "Strips 4", "Bands 2", "Wards 3"]
  expect kiosk.screen().contains("Any shape, Old Town whole")
  expect starts_after(edit kiosk, "nsss") == ["Wards 3", "Strips 4", "Bands 2", "Yours 5"]
  expect kiosk.screen().contains("Any shape, The Docks whole") and kiosk.districts() == taken
}

test "Yours stays the start under a neighborhood that it keeps whole" {
  var kiosk = Kiosk(seed: 7)
  kiosk.pause_at(4)
  taken = kiosk.districts()
  expect starts_after(edit kiosk, "mnnnnn").all(start => start.starts_with("Yours"))
  expect kiosk.districts() == taken
}

test "Wards only stands in, and Yours is back at the first n that it allows" {
  var (kiosk, taken) = with_map_24()
  steps: List<(Text, Text?)> = [
    ("Wards 3", splits("Old Town")),
    ("Yours 5", none),
    ("Wards 3", splits("Cider Lane")),
    ("Yours 5", none),
    ("Yours 5", none),
  ]

  for (start, why) in steps {
    expect kiosk.press("n").contains("sample of 1 map\n")
    expect start_of(edit kiosk) == start and explanation(edit kiosk) == why
    expect (kiosk.districts() == taken) == (why is none)
  }
}

test "Wards goes on standing in after c, and not after s or m" {
  var (kiosk, taken) = with_map_24()
  (keys, start, title, map) = each(
    ("ncn", "Yours 5", "Compact", taken),
    ("nsn", "Strips 4", "Any shape", map_after("s")),
    ("nsssn", "Wards 3", "Any shape", map_after("")),
    ("nmn", "Yours 3", "Any shape", map_after("")),
  )
  expect kiosk.press(keys).contains(" {title}, The Docks whole\n")
  expect start_of(edit kiosk) == start and kiosk.districts() == map
  expect explanation(edit kiosk) is none
}

test "Wards goes on standing in after an m that takes nothing" {
  var (kiosk, taken) = with_map_24()
  page = each("e", "t", "3")
  kiosk.press("n{page}m{page}n")
  expect start_of(edit kiosk) == "Yours 5" and kiosk.districts() == taken
}

test "Wards goes on standing in after the exhibit is left alone" {
  var (kiosk, taken) = with_map_24(is_unattended: true)
  kiosk.press("n")
  expect kiosk.leave(125s).contains("space pause") and explanation(edit kiosk) is none

  moving = kiosk.districts()
  kiosk.leave(1s)
  expect kiosk.districts() != moving and start_of(edit kiosk) == "Wards 3"
  kiosk.press(" n")
  expect start_of(edit kiosk) == "Yours 5" and kiosk.districts() == taken
}

test "a seed draws known samples while Wards stands in, and once Yours is back" {
  var (kiosk, _) = with_map_24()
  kiosk.press("n")
  kiosk.pause_at(100)
  expect kiosk.counts() == [0, 0, 10, 38, 40, 12, 0, 0]

  kiosk.press("n")
  kiosk.pause_at(100)
  expect kiosk.counts() == [0, 0, 7, 31, 36, 22, 4, 0]
  expect kiosk.press("6").contains("Map 68, picked")
}

// How the screen explains it.

test "the screen says why Wards is the start in place of Yours, whether n or s led there" {
  var (kiosk, _) = with_map_24()
  expect kiosk.press("n").lines().has(splits("Old Town"))
  expect not kiosk.press("s").contains("Yours") and not kiosk.press("s").contains("Yours")
  expect kiosk.press("s").lines().has(splits("Old Town"))
  expect kiosk.press("nsssn").lines().has(splits("Cider Lane"))
}

test "each n that leaves Wards standing in names its own neighborhood, and c names none" {
  var kiosk = Kiosk(seed: 7)
  kiosk.pause_at(12)  // This map splits all four.
  kiosk.press("m")
  for name in ["Old Town", "The Docks", "Cider Lane", "Heron Hill"] {
    kiosk.press("n")
    expect start_of(edit kiosk) == "Wards 3" and explanation(edit kiosk) == splits(name)
    kiosk.press("c")
    expect start_of(edit kiosk) == "Wards 3" and explanation(edit kiosk) is none
  }

  expect kiosk.press("n").contains("s start: Yours") and explanation(edit kiosk) is none
}

test "an explanation outlasts keys that aren't offered, and goes at one that is" {
  var (kiosk, _) = with_map_24()
  kiosk.press("n")
  explained = kiosk.read_screen().cells()
  for key in ["\x1bc", "\x1bq", "\x1b[A", "\t", "\r", "8"] {  // Alt-C, Alt-Q, Up, Tab, Enter, 8
    kiosk.press(key)
    expect kiosk.read_screen().cells() == explained and not kiosk.has_quit()
    expect explanation(edit kiosk) == splits("Old Town")
  }

  screen = kiosk.press("=")
  expect screen.contains("+- brisk") and screen.contains("Districts stay connected")
}

test "the extremes say why the start changed, in place of the legend" {
  var (kiosk, taken) = with_map_24()
  legend = kiosk.press("e").lines()[21]
  expect legend.starts_with("Who leads each block")

  lines = kiosk.press("n").lines()
  expect lines[20].starts_with("Map 1: ● Amber 3  ▲ Teal 4") and lines[21] == splits("Old Town")
  expect kiosk.read_screen().halves().0.map_of(geography).districts == map_after("")

  screen = kiosk.press("n")
  expect screen.lines()[20].starts_with("Map 1: ● Amber 5  ▲ Teal 2")
    and screen.lines()[21] == legend
  expect kiosk.read_screen().halves().0.map_of(geography).districts == taken
}
