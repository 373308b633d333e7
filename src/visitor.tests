// A simulated visitor, who checks the whole screen after every key, beat and change of size. A
// visitor misses the maps that go by in a race or behind another page, so a model that knows no
// votes says which maps there have been.
import colors { ColorSupport }
import ./election { Election }
import ./exhibit_model { Model }
import ./kiosk { Kiosk }
import ./larkhaven
import ./larkhaven_votes
import ./palette { Palette }
import ./screen_checks as checks
import ./screen_reader { Districts, Screen }
import ./xterm

const geography = larkhaven.geography()

pub type Visit {
  pub kiosk: Kiosk,
  pub readonly model: Model,
  election: Election,
  support: ColorSupport,
  is_window_too_small: Bool = false,
}

pub fn Visit.new(
  seed: Int,
  election: Election = larkhaven_votes.votes(),
  support: ColorSupport = :ansi256,
  is_unattended: Bool = false,
) -> Visit {
  var visit = Visit {
    kiosk: Kiosk(
      seed: seed,
      election: election,
      colors: Palette.for_terminal(support),
      is_unattended: is_unattended,
    ),
    model: Model(seed, is_unattended),
    election,
    support,
  }

  visit.look()
  visit
}

pub fn Visit.press(edit self, keys: Str) {
  for key in keys.chars {
    @kiosk.send_keys("{key}")

    // Where there's no map to take, m is like a key that does nothing.
    @model.press(if key == 'm' and @is_window_too_small { 'x' } else { key })
    @look()
  }
}

pub fn Visit.watch(edit self, beats: Size) {
  for _ in 0..beats { @look_after(1s) }
}

// The timer skips the beats that it misses, so a second or more is one beat at any pace.
pub fn Visit.look_after(edit self, time: Duration) {
  @kiosk.pass_time(time)
  @model.beat()
  @model.pass_time(time)
  @look()
}

pub fn Visit.resize(edit self, window: (Int, Int)) {
  @kiosk.resize(window)
  @is_window_too_small = window.0 < 80 or window.1 < 24
  @look()
}

pub fn Visit.results(self) -> List<Size> { checks.results_of(@election, @model.sample) }

// Returns the number of the first map with the shortest border, of all those that have this result.
pub fn Visit.example_number(self, seats: Size) -> Size? {
  var candidates = List<(Int, Size)>()
  for at, won in @results() {
    if won == seats {
      candidates.push((checks.border_of(@model.sample.maps[at]), at + 1))
    }
  }

  (try candidates.min()).1
}

// Checks all that's on the screen. This follows every key, beat and change of size.
fn Visit.look(edit self) {
  frame = @kiosk.frame()
  (screen, seen) = (Screen(frame), xterm.shown(frame, @support))
  expect xterm.hard_to_read(seen) == []
  if @is_window_too_small {
    expect screen.text.contains("at least 80 by 24")
    return
  }

  for caption in @model.captions() { expect screen.text.contains(caption) }
  if @model.showing is :samples {
    return checks.expect_true_table(screen, [@model.sample] + @model.earlier_samples(), @election)
  }

  if @model.showing is :extremes { return @look_at_extremes(screen) }
  if @model.showing is :example(seats) {
    if @example_number(seats) is some(number) {
      expect screen.text.contains("Map {number.with_commas()}, picked for result and short border.")
      return @look_at_map(screen, seen, @model.sample.maps[number - 1], merge: none)
    }

    expect screen.text.contains("no map in this sample has Amber winning {seats}.")
  }

  expect screen.text.contains("districts merge")
    == (@model.showing is :live and @model.shown_merge() is not none)
  @look_at_map(screen, seen, @model.shown_map(), @model.shown_merge())
}

fn Visit.look_at_extremes(self, screen: Screen) {
  results = @results()
  (some(fewest), some(most)) = (results.min(), results.max()) else panic("the sample is empty")
  fewest_maps = "{in_words(results.count(won => won == fewest))} had this result"
  most_maps = "{in_words(results.count(won => won == most))} had this result"
  notes = if fewest == most {
    "◀ Only one result so far {fewest_maps}"
  } else {
    "◀ Fewest for Amber {fewest_maps} Most for Amber ▶ {most_maps}"
  }

  expect screen.words_beside_maps()
    == "A sample of {in_words(results.size)} {notes} The votes are the same on every map"
  expect screen.text.contains("Extremes under \"{@model.sample.title}\".")

  (left, right) = screen.halves()
  @look_at_extreme(screen, left, fewest)
  if fewest == most { expect not right.has_map() } else { @look_at_extreme(screen, right, most) }
}

fn in_words(maps: Size) -> Text {
  if maps == 1 { "1 map" } else { "{maps.with_commas()} maps" }
}

fn Visit.look_at_extreme(self, screen: Screen, half: Screen, seats: Size) {
  number = @example_number(seats) else panic("no map has that result")
  (map, colors) = (half.map_of(geography), Palette.for_terminal(@support))
  expect map.districts == @model.sample.maps[number - 1] and map.letters.is_empty()

  teal = map.districts.count(ids => checks.amber_lead(@election, ids) < 0)
  expect half.text.contains("Map {number.with_commas()}: ● Amber {seats}  ▲ Teal {teal}")
  checks.expect_true_marks(map, @election, colors)
  if @model.notice is none { checks.expect_marks_explained(screen, map) }
  checks.expect_true_fills(map, @election, colors)
  checks.expect_fair(screen, map)
}

// `merge` is what's drawn in place of `whole_map` while two of its districts are merged.
fn Visit.look_at_map(self, screen: Screen, seen: Screen, whole_map: Districts, merge: Districts?) {
  (map, colors) = (screen.map_of(geography), Palette.for_terminal(@support))
  if @model.has_figures {
    checks.expect_true_figures(screen, map, whole_map, @election)
  } else {
    expect screen.text.contains(" {@model.sample.title}\n")
    checks.expect_true_chart(screen, @results(), checks.amber_wins(@election, whole_map))
    expect map.letters.is_empty() and screen.figures().is_empty()
  }

  checks.expect_telling_colors(seen, whole_map, @election)
  checks.expect_true_marks(map, @election, colors)
  checks.expect_marks_explained(screen, map)
  if merge is some(merged) {
    // Two districts have become one, and the rest are as they were.
    expect map.districts == merged and map.districts.size == 6
    expect map.districts.count(ids => whole_map.has(ids)) == 5

    // The merged pair isn't a district, so it's shown as won by nobody.
    for ids in map.districts {
      is_merged = not whole_map.has(ids)
      expect (map.blocks[ids[0]][0].style.background == colors.merged) == is_merged
    }
  } else {
    expect map.districts == whole_map
    checks.expect_fair(screen, map)
    checks.expect_true_winners(screen, map, @election, colors)
  }
}
