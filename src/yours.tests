// Starting from the map on the screen, with known maps of known seeds.
import ./kiosk { Kiosk }
import ./larkhaven
import ./screen_reader { Districts }

// Returns an exhibit that has just taken map 24 of seed 7, and that map.
pub fn with_map_24(is_unattended: Bool = false) -> (Kiosk, Districts) {
  var kiosk = Kiosk(seed: 7, is_unattended: is_unattended)
  kiosk.pause_at(24)
  taken = kiosk.districts()
  kiosk.press("m")
  (kiosk, taken)
}

// Returns the start that the hints name, and the result that the chart marks, as in "Wards 3".
pub fn start_of(edit kiosk: Kiosk) -> Text {
  screen = kiosk.read_screen()
  (_, some(rest)) = screen.text.cut_text("s start: ") else panic("no hint names the start")
  [marked] = screen.chart().filter(row => row.is_start) else panic("there isn't just one mark")
  "{rest.cut(' ').0} {marked.seats}"
}

pub fn starts_after(edit kiosk: Kiosk, keys: Str) -> List<Text> {
  var starts = List<Text>()
  for key in keys.chars {
    kiosk.press("{key}")
    starts.push(start_of(edit kiosk))
  }

  starts
}

// Returns the table's one earlier sample, as its size and then its share of each result.
fn earlier_sample(edit kiosk: Kiosk) -> Text {
  rows = kiosk.read_screen().samples()
  [row] = rows.filter(row => row.is_earlier) else panic("there isn't just one")
  shares = row.cells.map(cell => "{if cell.is_start { "▶" } else { "" }}{cell.share}")
  "{row.maps}: {shares.join(" ")}"
}

// What m takes.

test "m begins a sample from the map on the screen, and puts the last one away" {
  var (kiosk, taken) = with_map_24()
  for words in ["Amber 5 ● ● ● ● ● ▲ ▲ 2 Teal", "Paused.", "sample of 1 map\n", " Any shape\n"] {
    expect kiosk.screen().contains(words)
  }

  expect kiosk.districts() == taken and start_of(edit kiosk) == "Yours 5"
  expect kiosk.press("5").contains("Map 1, picked") and kiosk.districts() == taken
  expect kiosk.press("3").contains("So far, no map in this sample has Amber winning 3.")

  kiosk.press("t")
  expect earlier_sample(edit kiosk) == "24: · · · ▶54% 38% 8% · ·"
}

test "m works as the very first key" {
  var kiosk = Kiosk()
  expect kiosk.press("m").contains("s start: Yours")
}

test "M keeps the requirements" {
  var kiosk = Kiosk(seed: 7)
  kiosk.press("n")
  kiosk.pause_at(170)
  screen = kiosk.press("M")
  for words in ["Amber 1 ● ▲ ▲ ▲ ▲ ▲ ▲ 6 Teal", "sample of 1 map\n", "Any shape, Old Town whole"] {
    expect screen.contains(words)
  }

  expect kiosk.drawn_map().shaded == larkhaven.neighborhoods()[0].blocks
  expect start_of(edit kiosk) == "Yours 1"

  kiosk.press("t")
  expect earlier_sample(edit kiosk) == "170: · 2% 17% ▶61% 20% · · ·"
}

test "while two districts are merged, m takes the map from before" {
  var kiosk = Kiosk(seed: 7)
  kiosk.pause_at(22)
  before = kiosk.districts()
  kiosk.press(" ")
  screen = kiosk.wait(2)
  expect screen.contains("districts merge") and screen.contains("sample of 22 maps")

  var untouched = copy kiosk
  expect untouched.wait(1).contains("Amber 5 ●")

  expect kiosk.press("m").contains("Amber 4 ● ● ● ● ▲ ▲ ▲ 3 Teal")
  expect kiosk.districts() == before and before.size == 7 and start_of(edit kiosk) == "Yours 4"
  expect kiosk.wait(2).contains("sample of 2 maps")
  expect kiosk.districts().count(ids => before.has(ids)) == 5
}

test "in a race, m takes the map that the last beat left on the screen" {
  var kiosk = Kiosk(seed: 7)
  kiosk.wait(each(0..3))  // Every beat of the race then ends at this stage of a redraw.
  kiosk.press("++")
  kiosk.wait(1)
  seen = kiosk.districts()
  expect kiosk.press("mv").contains("+- racing") and kiosk.districts() == seen
}

test "on the starting map's page, m takes that map and leaves the page, figures and pace" {
  var kiosk = Kiosk(seed: 7)
  wards = kiosk.districts()
  kiosk.pause_at(24)
  screen = kiosk.press(" -vdm")
  for words in ["This is the starting map, Yours.", "of this map", "+- slow", "space pause"] {
    expect screen.contains(words)
  }

  expect kiosk.press("vd").contains("sample of 1 map\n") and kiosk.districts() == wards
}

// Where m takes nothing.

test "m does nothing on the extremes or the table" {
  var kiosk = Kiosk(seed: 7)
  live = kiosk.pause_at(24)
  for page in ["e", "t"] { expect kiosk.press(page) == kiosk.press("m") }
  expect kiosk.press("t") == live and live.contains("sample of 24 maps")
  expect start_of(edit kiosk) == "Wards 3"
  expect starts_after(edit kiosk, "sss") == ["Strips 4", "Bands 2", "Wards 3"]
}

test "on a digit's page m takes nothing, whether or not that result has come up" {
  var kiosk = Kiosk(seed: 7)
  live = kiosk.pause_at(24)
  digit = each("4", "7")
  expect kiosk.press("{digit}m{digit}") == live
  expect starts_after(edit kiosk, "sss") == ["Strips 4", "Bands 2", "Wards 3"]
}

test "m says why it takes no example, until the next key or until the exhibit is left alone" {
  var kiosk = Kiosk(seed: 7, is_unattended: true)
  why = "\nVotes pick the examples, and lines must ignore votes. Use m on the live map.\n"
  expect not kiosk.press(each("3", "7")).contains(why)
  expect kiosk.press("m").contains(why) and kiosk.wait(9).contains(why)

  screen = if each(false, true) { kiosk.press("d") } else { kiosk.leave(2m) }
  expect not screen.contains(why) and screen.contains("Districts stay connected")
}

test "m does nothing while the window is too small to show a map" {
  var (kiosk, _) = with_map_24()
  live = kiosk.pause_at(3)
  kiosk.resize((79, 24))
  kiosk.press("m")
  kiosk.resize((80, 24))
  expect kiosk.screen() == live
}

test "the other keys still work while the window is too small for m" {
  var kiosk = Kiosk(seed: 7, is_unattended: true)
  kiosk.pause_at(24)
  kiosk.resize((79, 24))
  expect kiosk.screen().trim() == "Please make the window at least 80 by 24."

  kiosk.press("cmsd")
  kiosk.resize((80, 24))
  for words in ["Paused.", "The districts of this map", "c compact: on", "s start: Strips"] {
    expect kiosk.screen().contains(words)
  }

  expect kiosk.press("s").contains("s start: Bands") and kiosk.press("s").contains("s start: Wards")
}

// Yours as a starting map.

test "v shows Yours with its figures, and c begins again from it" {
  var (kiosk, taken) = with_map_24()
  kiosk.pause_at(50)
  expect kiosk.districts() != taken
  expect kiosk.press("vd").contains("This is the starting map, Yours.")
  expect kiosk.districts() == taken
  expect kiosk.read_screen().figures().any(row => row.words.join(" ") == "3,075 +2.5% 910 1,391 ▲")

  screen = kiosk.press("dvc")
  expect screen.contains("Paused.") and screen.contains("sample of 1 map\n")
  expect screen.contains(" Compact\n")
  expect kiosk.districts() == taken and start_of(edit kiosk) == "Yours 5"
}

test "s goes through Yours once there is one, and m replaces it" {
  var (kiosk, _) = with_map_24()
  expect starts_after(edit kiosk, "ssssss")
    == ["Wards 3", "Strips 4", "Bands 2", "Yours 5", "Wards 3", "Strips 4"]

  strips = kiosk.districts()
  expect starts_after(edit kiosk, "m") == ["Yours 4"] and kiosk.districts() == strips
  expect starts_after(edit kiosk, "ssss") == ["Wards 3", "Strips 4", "Bands 2", "Yours 4"]
  expect kiosk.districts() == strips

  var fresh = Kiosk(seed: 7)
  expect starts_after(edit fresh, "sss") == ["Strips 4", "Bands 2", "Wards 3"]
}

test "an unattended exhibit that's left alone keeps Yours" {
  var (kiosk, taken) = with_map_24(is_unattended: true)
  kiosk.press("v")
  screen = kiosk.leave(125s)
  expect screen.contains("space pause") and not screen.contains("This is the starting map")

  moving = kiosk.districts()
  kiosk.leave(1s)
  expect kiosk.districts() != moving and start_of(edit kiosk) == "Yours 5"
  expect kiosk.press("v").contains("This is the starting map, Yours.")
  expect kiosk.districts() == taken
}

// The maps that a seed draws from Yours.

fn expect_same_at(edit one: Kiosk, edit other: Kiosk, maps: Size) {
  one.pause_at(maps)
  other.pause_at(maps)
  expect one.districts() == other.districts()
}

test "a seed draws a known sample from Yours" {
  var (kiosk, _) = with_map_24()
  kiosk.pause_at(100)
  expect kiosk.counts() == [0, 0, 3, 66, 29, 2, 0, 0]
  for (key, number) in [("2", 22), ("3", 10), ("4", 41), ("5", 1)] {
    expect kiosk.press(key).contains("Map {number}, picked")
  }
}

test "a seed draws the same maps after m, at any pace" {
  var steady = Kiosk(seed: 7), brisk = Kiosk(seed: 7)
  brisk.press("+")
  for maps in 2..=24 { expect_same_at(edit steady, edit brisk, maps) }
  steady.press("m")
  brisk.press("m")
  for maps in 1..=100 { expect_same_at(edit steady, edit brisk, maps) }
  expect brisk.press("-") == steady.screen() and start_of(edit steady) == "Yours 5"
}

test "a seed draws the same maps after m takes the same map, whatever its letters were" {
  set_time_limit(120s)
  var early = Kiosk(seed: 7), late = Kiosk(seed: 7)
  early.press("cd")
  late.press("cd")
  early.pause_at(8)
  late.pause_at(14)
  letters = late.drawn_map().letters
  expect early.districts() == late.districts()
  expect early.drawn_map().letters != letters

  early.press("m")
  late.press("m")
  expect late.drawn_map().letters == letters
  for choice in ["", "c", "ssss"] {
    early.press(choice)
    late.press(choice)
    for maps in 1..=20 { expect_same_at(edit early, edit late, maps) }
  }
}
