// Starting from the map on the screen, with known maps of known seeds.
import ./kiosk { Kiosk }
import ./larkhaven
import ./screen_reader { Districts }

const geography = larkhaven.geography()

// Returns the start that the hints name, and the result that the chart marks, as in "Wards 3".
fn start_of(edit kiosk: Kiosk) -> Text {
  screen = kiosk.read_screen()
  (_, some(rest)) = screen.text.cut_text("s start: ") else panic("no hint names the start")
  [marked] = screen.chart().filter(row => row.is_start) else panic("there isn't just one mark")
  "{rest.cut(' ').0} {marked.seats}"
}

fn starts_after(edit kiosk: Kiosk, keys: Str) -> List<Text> {
  var starts = List<Text>()
  for key in keys.chars {
    kiosk.press("{key}")
    starts.push(start_of(edit kiosk))
  }

  starts
}

// Returns the table's one earlier sample, as its size and then its share of each result.
fn earlier_sample(edit kiosk: Kiosk) -> Text {
  rows = kiosk.read_screen().samples()
  [row] = rows.filter(row => row.is_earlier) else panic("there isn't just one")
  shares = row.cells.map(cell => "{if cell.is_start { "▶" } else { "" }}{cell.share}")
  "{row.maps}: {shares.join(" ")}"
}

// Returns an exhibit that has just taken map 24 of seed 7, and that map.
fn with_map_24(is_unattended: Bool = false) -> (Kiosk, Districts) {
  var kiosk = Kiosk(seed: 7, is_unattended: is_unattended)
  kiosk.pause_at(24)
  taken = kiosk.districts()
  kiosk.press("m")
  (kiosk, taken)
}

test "m begins a sample from the map on the screen, and puts the last one away" {
  var (kiosk, taken) = with_map_24()
  for words in ["Amber 5 ● ● ● ● ● ▲ ▲ 2 Teal", "Paused.", "sample of 1 map\n", " Any shape\n"] {
    expect kiosk.screen().contains(words)
  }

  expect kiosk.districts() == taken and start_of(edit kiosk) == "Yours 5"
  expect kiosk.press("5").contains("Map 1, picked") and kiosk.districts() == taken
  expect kiosk.press("3").contains("So far, no map in this sample has Amber winning 3.")

  kiosk.press("t")
  expect earlier_sample(edit kiosk) == "24: · · · ▶54% 38% 8% · ·"
}

test "v shows Yours with its figures, and c begins again from it" {
  var (kiosk, taken) = with_map_24()
  kiosk.pause_at(50)
  expect kiosk.districts() != taken
  expect kiosk.press("vd").contains("This is the starting map, Yours.")
  expect kiosk.districts() == taken
  expect kiosk.read_screen().figures().any(row => row.words.join(" ") == "3,075 +2.5% 910 1,391 ▲")

  screen = kiosk.press("dvc")
  expect screen.contains("Paused.") and screen.contains("sample of 1 map\n")
  expect screen.contains(" Compact\n")
  expect kiosk.districts() == taken and start_of(edit kiosk) == "Yours 5"
}

test "s goes through Yours once there is one, and m replaces it" {
  var (kiosk, _) = with_map_24()
  expect starts_after(edit kiosk, "ssssss")
    == ["Wards 3", "Strips 4", "Bands 2", "Yours 5", "Wards 3", "Strips 4"]

  strips = kiosk.districts()
  expect starts_after(edit kiosk, "m") == ["Yours 4"] and kiosk.districts() == strips
  expect starts_after(edit kiosk, "ssss") == ["Wards 3", "Strips 4", "Bands 2", "Yours 4"]
  expect kiosk.districts() == strips

  var fresh = Kiosk(seed: 7)
  expect starts_after(edit fresh, "sss") == ["Strips 4", "Bands 2", "Wards 3"]
}

test "while two districts are merged, m takes the map from before" {
  var kiosk = Kiosk(seed: 7)
  kiosk.pause_at(22)
  before = kiosk.districts()
  kiosk.press(" ")
  screen = kiosk.wait(2)
  expect screen.contains("districts merge") and screen.contains("sample of 22 maps")

  var untouched = copy kiosk
  expect untouched.wait(1).contains("Amber 5 ●")

  expect kiosk.press("m").contains("Amber 4 ● ● ● ● ▲ ▲ ▲ 3 Teal")
  expect kiosk.districts() == before and before.size == 7 and start_of(edit kiosk) == "Yours 4"
  expect kiosk.wait(2).contains("sample of 2 maps")
  expect kiosk.districts().count(ids => before.has(ids)) == 5
}

test "in a race, m takes the map that the last beat left on the screen" {
  var kiosk = Kiosk(seed: 7)
  kiosk.wait(each(0..3))  // Every beat of the race then ends at this stage of a redraw.
  kiosk.press("++")
  kiosk.wait(1)
  seen = kiosk.districts()
  expect kiosk.press("mv").contains("+- racing") and kiosk.districts() == seen
}

test "M keeps the requirements" {
  var kiosk = Kiosk(seed: 7)
  kiosk.press("n")
  kiosk.pause_at(170)
  screen = kiosk.press("M")
  for words in ["Amber 1 ● ▲ ▲ ▲ ▲ ▲ ▲ 6 Teal", "sample of 1 map\n", "Any shape, Old Town whole"] {
    expect screen.contains(words)
  }

  expect kiosk.drawn_map().shaded == larkhaven.neighborhoods()[0].blocks
  expect start_of(edit kiosk) == "Yours 1"

  kiosk.press("t")
  expect earlier_sample(edit kiosk) == "170: · 2% 17% ▶61% 20% · · ·"
}

test "m does nothing on the extremes or the table" {
  var kiosk = Kiosk(seed: 7)
  live = kiosk.pause_at(24)
  for page in ["e", "t"] { expect kiosk.press(page) == kiosk.press("m") }
  expect kiosk.press("t") == live and live.contains("sample of 24 maps")
  expect start_of(edit kiosk) == "Wards 3"
  expect starts_after(edit kiosk, "sss") == ["Strips 4", "Bands 2", "Wards 3"]
}

test "m does nothing while the window is too small to show a map" {
  var (kiosk, _) = with_map_24()
  live = kiosk.pause_at(3)
  kiosk.resize((79, 24))
  kiosk.press("m")
  kiosk.resize((80, 24))
  expect kiosk.screen() == live
}

test "the other keys still work while the window is too small for m" {
  var kiosk = Kiosk(seed: 7, is_unattended: true)
  kiosk.pause_at(24)
  kiosk.resize((79, 24))
  expect kiosk.screen().trim() == "Please make the window at least 80 by 24."

  kiosk.press("cmsd")
  kiosk.resize((80, 24))
  for words in ["Paused.", "The districts of this map", "c compact: on", "s start: Strips"] {
    expect kiosk.screen().contains(words)
  }

  expect kiosk.press("s").contains("s start: Bands") and kiosk.press("s").contains("s start: Wards")
}

test "on a digit's page m takes nothing, whether or not that result has come up" {
  var kiosk = Kiosk(seed: 7)
  live = kiosk.pause_at(24)
  digit = each("4", "7")
  expect kiosk.press("{digit}m{digit}") == live
  expect starts_after(edit kiosk, "sss") == ["Strips 4", "Bands 2", "Wards 3"]
}

test "on the starting map's page, m takes that map and leaves the page, figures and pace" {
  var kiosk = Kiosk(seed: 7)
  wards = kiosk.districts()
  kiosk.pause_at(24)
  screen = kiosk.press(" -vdm")
  for words in ["This is the starting map, Yours.", "of this map", "+- slow", "space pause"] {
    expect screen.contains(words)
  }

  expect kiosk.press("vd").contains("sample of 1 map\n") and kiosk.districts() == wards
}

// Map 24 splits Old Town and Cider Lane, and keeps The Docks and Heron Hill whole.
test "Wards is the start in place of Yours while that splits the required neighborhood" {
  var (kiosk, taken) = with_map_24()
  expect starts_after(edit kiosk, "nsss") == ["Wards 3", "Strips 4", "Bands 2", "Wards 3"]
  expect kiosk.screen().contains("Any shape, Old Town whole")
  expect starts_after(edit kiosk, "nsss") == ["Wards 3", "Strips 4", "Bands 2", "Yours 5"]
  expect kiosk.screen().contains("Any shape, The Docks whole") and kiosk.districts() == taken
}

test "Yours stays the start under a neighborhood that it keeps whole" {
  var kiosk = Kiosk(seed: 7)
  kiosk.pause_at(4)
  taken = kiosk.districts()
  expect starts_after(edit kiosk, "mnnnnn").all(start => start.starts_with("Yours"))
  expect kiosk.districts() == taken
}

test "a seed draws the same maps after m, at any pace" {
  var steady = Kiosk(seed: 7), brisk = Kiosk(seed: 7)
  brisk.press("+")
  for maps in 2..=24 { expect_same_at(edit steady, edit brisk, maps) }
  steady.press("m")
  brisk.press("m")
  for maps in 1..=100 { expect_same_at(edit steady, edit brisk, maps) }
  expect brisk.press("-") == steady.screen() and start_of(edit steady) == "Yours 5"
}

test "a seed draws a known sample from Yours" {
  var (kiosk, _) = with_map_24()
  kiosk.pause_at(100)
  expect kiosk.counts() == [0, 0, 3, 66, 29, 2, 0, 0]
  for (key, number) in [("2", 22), ("3", 10), ("4", 41), ("5", 1)] {
    expect kiosk.press(key).contains("Map {number}, picked")
  }
}

test "a seed draws known samples while Wards stands in, and once Yours is back" {
  var (kiosk, _) = with_map_24()
  kiosk.press("n")
  kiosk.pause_at(100)
  expect kiosk.counts() == [0, 0, 10, 38, 40, 12, 0, 0]

  kiosk.press("n")
  kiosk.pause_at(100)
  expect kiosk.counts() == [0, 0, 7, 31, 36, 22, 4, 0]
  expect kiosk.press("6").contains("Map 68, picked")
}

fn expect_same_at(edit one: Kiosk, edit other: Kiosk, maps: Size) {
  one.pause_at(maps)
  other.pause_at(maps)
  expect one.districts() == other.districts()
}

test "an unattended exhibit that's left alone keeps Yours" {
  var (kiosk, taken) = with_map_24(is_unattended: true)
  kiosk.press("v")
  screen = kiosk.leave(125s)
  expect screen.contains("space pause") and not screen.contains("This is the starting map")

  moving = kiosk.districts()
  kiosk.leave(1s)
  expect kiosk.districts() != moving and start_of(edit kiosk) == "Yours 5"
  expect kiosk.press("v").contains("This is the starting map, Yours.")
  expect kiosk.districts() == taken
}

test "m says why it takes no example, until the next key or until the exhibit is left alone" {
  var kiosk = Kiosk(seed: 7, is_unattended: true)
  why = "\nVotes pick the examples, and lines must ignore votes. Use m on the live map.\n"
  expect not kiosk.press(each("3", "7")).contains(why)
  expect kiosk.press("m").contains(why) and kiosk.wait(9).contains(why)

  screen = if each(false, true) { kiosk.press("d") } else { kiosk.leave(2m) }
  expect not screen.contains(why) and screen.contains("Districts stay connected")
}

test "the screen says why Wards is the start in place of Yours, whether n or s led there" {
  var (kiosk, _) = with_map_24()
  why = "\nYours splits Old Town, which has to stay whole, so the start is Wards.\n"
  expect kiosk.press("n").contains(why)
  expect not kiosk.press("s").contains("Yours") and not kiosk.press("s").contains("Yours")
  expect kiosk.press("s").contains(why)
  expect kiosk.press("nsssn").contains(why.replace("Old Town", "Cider Lane"))
}

test "m works as the very first key" {
  var kiosk = Kiosk()
  expect kiosk.press("m").contains("s start: Yours")
}

test "a seed draws the same maps after m takes the same map, whatever its letters were" {
  set_time_limit(120s)
  var early = Kiosk(seed: 7), late = Kiosk(seed: 7)
  early.press("cd")
  late.press("cd")
  early.pause_at(8)
  late.pause_at(14)
  letters = late.drawn_map().letters
  expect early.districts() == late.districts()
  expect early.drawn_map().letters != letters

  early.press("m")
  late.press("m")
  expect late.drawn_map().letters == letters
  for choice in ["", "c", "ssss"] {
    early.press(choice)
    late.press(choice)
    for maps in 1..=20 { expect_same_at(edit early, edit late, maps) }
  }
}

// Returns the explanation that's on the screen, if there is one.
fn explanation(edit kiosk: Kiosk) -> Text? {
  copy kiosk.screen().lines().first_where(line => line.contains("Yours splits"))
}

fn splits(name: Str) -> Text {
  "Yours splits {name}, which has to stay whole, so the start is Wards."
}

test "Wards only stands in, and Yours is back at the first n that it allows" {
  var (kiosk, taken) = with_map_24()
  steps: List<(Text, Text?)> = [
    ("Wards 3", splits("Old Town")),
    ("Yours 5", none),
    ("Wards 3", splits("Cider Lane")),
    ("Yours 5", none),
    ("Yours 5", none),
  ]

  for (start, why) in steps {
    expect kiosk.press("n").contains("sample of 1 map\n")
    expect start_of(edit kiosk) == start and explanation(edit kiosk) == why
    expect (kiosk.districts() == taken) == (why is none)
  }
}

fn map_after(keys: Str) -> Districts {
  var fresh = Kiosk()
  fresh.press(keys)
  fresh.districts()
}

test "Wards goes on standing in after c, and not after s or m" {
  var (kiosk, taken) = with_map_24()
  (keys, start, title, map) = each(
    ("ncn", "Yours 5", "Compact", taken),
    ("nsn", "Strips 4", "Any shape", map_after("s")),
    ("nsssn", "Wards 3", "Any shape", map_after("")),
    ("nmn", "Yours 3", "Any shape", map_after("")),
  )
  expect kiosk.press(keys).contains(" {title}, The Docks whole\n")
  expect start_of(edit kiosk) == start and kiosk.districts() == map
  expect explanation(edit kiosk) is none
}

test "Wards goes on standing in after an m that takes nothing" {
  var (kiosk, taken) = with_map_24()
  page = each("e", "t", "3")
  kiosk.press("n{page}m{page}n")
  expect start_of(edit kiosk) == "Yours 5" and kiosk.districts() == taken
}

test "Wards goes on standing in after the exhibit is left alone" {
  var (kiosk, taken) = with_map_24(is_unattended: true)
  kiosk.press("n")
  expect kiosk.leave(125s).contains("space pause") and explanation(edit kiosk) is none

  moving = kiosk.districts()
  kiosk.leave(1s)
  expect kiosk.districts() != moving and start_of(edit kiosk) == "Wards 3"
  kiosk.press(" n")
  expect start_of(edit kiosk) == "Yours 5" and kiosk.districts() == taken
}

test "each n that leaves Wards standing in names its own neighborhood, and c names none" {
  var kiosk = Kiosk(seed: 7)
  kiosk.pause_at(12)  // This map splits all four.
  kiosk.press("m")
  for name in ["Old Town", "The Docks", "Cider Lane", "Heron Hill"] {
    kiosk.press("n")
    expect start_of(edit kiosk) == "Wards 3" and explanation(edit kiosk) == splits(name)
    kiosk.press("c")
    expect start_of(edit kiosk) == "Wards 3" and explanation(edit kiosk) is none
  }

  expect kiosk.press("n").contains("s start: Yours") and explanation(edit kiosk) is none
}

test "an explanation outlasts keys that aren't offered, and goes at one that is" {
  var (kiosk, _) = with_map_24()
  kiosk.press("n")
  explained = kiosk.read_screen().cells()
  for key in ["\x1bc", "\x1bq", "\x1b[A", "\t", "\r", "8"] {  // Alt-C, Alt-Q, Up, Tab, Enter, 8
    kiosk.press(key)
    expect kiosk.read_screen().cells() == explained and not kiosk.has_quit()
    expect explanation(edit kiosk) == splits("Old Town")
  }

  screen = kiosk.press("=")
  expect screen.contains("+- brisk") and screen.contains("Districts stay connected")
}

test "the extremes say why the start changed, in place of the legend" {
  var (kiosk, taken) = with_map_24()
  legend = kiosk.press("e").lines()[21]
  expect legend.starts_with("Who leads each block")

  lines = kiosk.press("n").lines()
  expect lines[20].starts_with("Map 1: ● Amber 3  ▲ Teal 4") and lines[21] == splits("Old Town")
  expect kiosk.read_screen().halves().0.map_of(geography).districts == map_after("")

  screen = kiosk.press("n")
  expect screen.lines()[20].starts_with("Map 1: ● Amber 5  ▲ Teal 2")
    and screen.lines()[21] == legend
  expect kiosk.read_screen().halves().0.map_of(geography).districts == taken
}
