// Known maps of known seeds, as the examples and the extremes show them.
import ./exhibit_model { Model }
import ./kiosk { Kiosk }
import ./larkhaven
import ./screen_reader { Districts }

const geography = larkhaven.geography()

// Returns the map that has this number in the sample that a seed draws after these keys.
fn map_number(number: Size, seed: Int = 7, keys: Str = "") -> Districts {
  var model = Model(seed)
  for key in keys.chars { model.press(key) }
  while model.sample.maps.size < number { model.beat() }
  model.sample.maps[number - 1]
}

fn shows_example(edit kiosk: Kiosk, number: Size) -> Bool {
  kiosk.screen().contains("Map {number}, picked for result and short border.")
    and kiosk.districts() == map_number(number)
}

// The left map and its caption come first.
fn expect_extremes(edit kiosk: Kiosk, captions: [Str; 2], maps: [Districts; 2]) {
  (left, right) = kiosk.read_screen().halves()
  for side, half in [left, right] {
    expect half.text.contains(captions[side]) and half.map_of(geography).districts == maps[side]
  }
}

test "the example in README.md runs as it's shown there" {
  var kiosk = Kiosk(seed: 7)
  votes = "● Amber 7,944  ▲ Teal 7,762"
  expect kiosk.press("5").contains("So far, no map in this sample has Amber winning 5.")

  example = kiosk.leave(30s)
  expect example.contains("Map 24, picked for result and short border.")
  expect example.contains("Amber 5 ● ● ● ● ● ▲ ▲ 2 Teal") and example.contains(votes)

  start = kiosk.press("v")
  expect start.contains("This is the starting map, Wards.")
  expect start.contains("Amber 3 ● ● ● ▲ ▲ ▲ ▲ 4 Teal") and start.contains(votes)

  kiosk.press("q")
  expect kiosk.has_quit()
}

test "a digit shows the example of its result, and then goes back to the live map" {
  var kiosk = Kiosk(seed: 7)
  live = kiosk.pause_at(20)
  expect kiosk.districts() == map_number(20)
  expect kiosk.press("4").contains("Amber 4 ● ● ● ● ▲ ▲ ▲ 3 Teal") and shows_example(edit kiosk, 17)
  expect kiosk.read_screen().chart().filter(row => row.is_bold).map(row => row.seats) == [4]
  expect map_number(19) != map_number(17)

  wards = kiosk.press("3")
  expect shows_example(edit kiosk, 1) and kiosk.press("89") == wards
  expect kiosk.press("3") == live and kiosk.press("8") == live and kiosk.press("9") == live
}

test "a result that hasn't come up is shown when it does, and then at each shorter border" {
  var kiosk = Kiosk(seed: 7)
  kiosk.pause_at(20)
  expect kiosk.press("5").contains("So far, no map in this sample has Amber winning 5.")
  expect kiosk.districts() == map_number(20)
  expect kiosk.pause_at(22).contains("no map in this sample")
  for (maps, number) in [(23, 23), (24, 24), (253, 24), (254, 254), (255, 255)] {
    expect kiosk.pause_at(maps).contains("in a sample of {maps} maps")
    expect shows_example(edit kiosk, number)
  }
}

test "a race keeps the same examples as the steady pace" {
  (pace, maps) = each(("++", 121), ("++", 241), ("", 111), ("", 253))
  var kiosk = Kiosk(seed: 7)
  kiosk.press(pace)
  kiosk.pause_at(maps)
  for (key, number) in [("2", 111), ("3", 1), ("4", 93), ("5", 24)] {
    kiosk.press(key)
    expect shows_example(edit kiosk, number)
  }

  kiosk.press("e")
  captions = ["Map 111: ● Amber 2  ▲ Teal 5", "Map 24: ● Amber 5  ▲ Teal 2"]
  expect_extremes(edit kiosk, captions, [map_number(111), map_number(24)])
}

test "a negative seed draws a known sample of compact maps from Bands" {
  var kiosk = Kiosk(seed: -1)
  kiosk.press("css")
  screen = kiosk.pause_at(100)
  expect screen.contains("s start: Bands") and screen.contains(" Compact\n")
  expect kiosk.counts() == [0, 0, 4, 56, 25, 13, 2, 0]
  expect kiosk.press("6").contains("Map 85, picked")
}

test "the extremes give their sample, and a new sample has only its starting map" {
  var kiosk = Kiosk(seed: 7)
  kiosk.press("n")
  kiosk.pause_at(200)
  expect kiosk.press("E").contains("Any shape, Old Town whole")
  captions = ["Map 170: ● Amber 1  ▲ Teal 6", "Map 12: ● Amber 4  ▲ Teal 3"]
  expect_extremes(edit kiosk, captions, [map_number(170, keys: "n"), map_number(12, keys: "n")])

  screen = kiosk.read_screen()
  expect screen.words_beside_maps()
    == "A sample of 200 maps"
      + " ◀ Fewest for Amber 11 maps had this result Most for Amber ▶ 34 maps had this result"
      + " The votes are the same on every map"

  (left, right) = screen.halves()
  for map in [left.map_of(geography), right.map_of(geography)] {
    expect map.blocks.count(cells => cells[0].glyph is '●' | '•' | '▲' | '▴' | '=') == 119
    expect map.shaded == larkhaven.neighborhoods()[0].blocks
  }

  expect kiosk.press("n").contains("Only one result so far")
  (wards, rest) = kiosk.read_screen().halves()
  expect wards.map_of(geography).districts == map_number(1) and not rest.has_map()
  expect wards.map_of(geography).shaded == larkhaven.neighborhoods()[1].blocks
}

test "a caption of the extremes gives a tied district to neither party" {
  var kiosk = Kiosk(seed: 7)
  kiosk.press("c")
  expect kiosk.pause_at(54).contains("Amber 4 ● ● ● ● = ▲ ▲ 2 Teal")
  expect kiosk.press("me").lines().has("Map 1: ● Amber 4  ▲ Teal 2")
  (left, right) = kiosk.read_screen().halves()
  expect left.has_map() and not right.has_map()
}

test "an unattended exhibit goes back to the live map and the chart, and keeps its examples" {
  var kiosk = Kiosk(seed: 7, is_unattended: true)
  kiosk.pause_at(200)

  // The pause can come at any stage of a redraw. From the earliest, the next map takes 1.05 s.
  (stages, maps) = each((0, 200), (1, 201), (2, 201))
  kiosk.press(" ")
  kiosk.wait(stages)
  example = kiosk.press(" d2")
  expect shows_example(edit kiosk, 111) and kiosk.read_screen().figures().size == 7
  expect kiosk.leave(119s) == example

  expect kiosk.leave(2s).contains("in a sample of {maps} maps")
  screen = kiosk.read_screen()
  expect screen.figures().is_empty() and screen.map_of(geography).letters.is_empty()
  expect kiosk.leave(50ms).contains("in a sample of 201 maps")
  expect kiosk.press(" ").contains("Paused.") and kiosk.districts() == map_number(201)

  kiosk.press("2")
  expect shows_example(edit kiosk, 111)
}

test "looking at examples and figures changes no map that's drawn or counted" {
  set_time_limit(120s)
  var untouched = Kiosk(seed: 3), busy = Kiosk(seed: 3)
  keys = "0123e4d56dedd789".char_list()
  for redraw in 0..299 {
    for stage in 0..3 {
      busy.press("{keys[(3 * redraw + stage) % keys.size]}")
      busy.wait(1)
    }

    // From any page, these keys lead to the live map and the chart.
    var glance = copy busy
    expect glance.press("tdd") == untouched.wait(3)
  }

  busy.press("tdd")
  var both = [untouched, busy]
  for edit kiosk in both {
    expect kiosk.counts() == [0, 0, 10, 120, 121, 47, 2, 0]
    kiosk.press("e")
    captions = ["Map 26: ● Amber 2  ▲ Teal 5", "Map 59: ● Amber 6  ▲ Teal 1"]
    expect_extremes(edit kiosk, captions, [map_number(26, seed: 3), map_number(59, seed: 3)])
  }
}
