// The visits that the simulated visitor makes. Most generated visits are short, so the others go to
// the places that those seldom reach.
import colors { ColorSupport }
import ./election { Election, Votes }
import ./kiosk { Kiosk }
import ./larkhaven
import ./larkhaven_votes
import ./screen_checks as checks
import ./visitor { Visit }

const geography = larkhaven.geography()

// The smallest window for each scale of the map.
const windows = [(80, 24), (97, 24), (121, 33), (145, 33), (193, 42), (241, 51)]

type Voting = as_published | sides_swapped | amber_landslide | all_tied

fn Voting.election(self) -> Election {
  published = larkhaven_votes.votes()
  Election.new(List.filled_by(geography.blocks.size, id => {
    votes = published.in_block(id)
    match self {
      :as_published => votes
      :sides_swapped => Votes { amber: votes.teal, teal: votes.amber }
      :amber_landslide => Votes { amber: 90, teal: 10 }
      :all_tied => Votes { amber: 40, teal: 40 }
    }
  }))
}

// Generated visits.

table Key      | text: Str {
  pause        | " "
  faster       | "+"
  slower       | "-"
  compact      | "c"
  neighborhood | "n"
  start        | "s"
  take_map     | "m"
  view_start   | "v"
  samples      | "t"
  extremes     | "e"
  figures      | "d"
  unused       | "x"
}

type Columns = Int where 70 <= it <= 260
type Rows = Int where 20 <= it <= 64
type Digit = Int where 0 <= it <= 9

type Action =
  | glance
  | watch
  | step_away
  | leave
  | race
  | press(Key)
  | press_digit(Digit)
  | resize(Columns, Rows)

type Actions = List<Action> where it.size <= 12

test "every map on the screen is fair, and the chart counts just those" (
  seed: u32,
  voting: Voting,
  has_few_colors: Bool,
  is_unattended: Bool,
  actions: Actions,
) {
  set_time_limit(120s)
  support: ColorSupport = if has_few_colors { :ansi16 } else { :ansi256 }
  var visit = Visit(seed, voting.election(), support, is_unattended)
  for action in actions {
    match action {
      :glance => {}
      :watch => visit.watch(4)
      :step_away => visit.look_after(70s)
      :leave => visit.look_after(2m)
      :race => visit.press("+++")
      :press(key) => visit.press(key.text)
      :press_digit(digit) => visit.press("{digit}")
      :resize(columns, rows) => visit.resize((columns, rows))
    }

    visit.watch(1)
  }
}

table Choice   | keys: Str {
  neighborhood | "n"
  two_along    | "nn"
  compact      | "c"
  start        | "s"
  take_map     | "m"
  view_start   | "v"
  extremes     | "e"
  samples      | "t"
}

type Choices = List<Choice> where it.size <= 10

test "the start is the visitor's choice whenever that meets the requirements" (
  seed: u32,
  choices: Choices,
) {
  set_time_limit(120s)
  var visit = Visit(seed)
  visit.press("++")
  visit.watch(1)  // After a race, a map nearly always splits some neighborhood.
  visit.press("--m")
  for choice in choices {
    visit.press(choice.keys)
    visit.watch(2)
  }

  visit.press("nnnnn")
}

// The map and the chart.

test "the map can be read at every scale" {
  (election, scale) = (larkhaven_votes.votes(), each(0..windows.size))
  var kiosk = Kiosk(windows[scale].0, windows[scale].1)
  kiosk.press("n")
  kiosk.wait(2)
  screen = kiosk.read_screen()
  map = screen.map_of(geography)
  expect map.blocks[0].size == [2, 3, 8, 10, 21, 36][scale]
  checks.expect_true_marks(map, election, :full)
  checks.expect_true_winners(screen, map, election, :full)
  checks.expect_fair(screen, map)
  expect screen.text.contains("within 5% of equal population")
}

test "every mark and the shading can be read on every kind of district, with 16 colors or 256" {
  var visit =
    Visit(seed: 1, election: each(Voting.all).election(), support: each(:ansi16, :ansi256))
  visit.press("n")
  visit.watch(15)
  visit.press("nt")
  visit.resize((79, 24))
}

test "the lit bar follows the map away from the starting result, at every scale" {
  var visit = Visit(seed: 1)
  visit.resize(each(windows))
  visit.watch(30)
  expect visit.results().any(won => won != 3)
}

test "a pause at any stage shows a whole map, and a choice during one begins a new sample" {
  var visit = Visit(seed: 1)
  visit.watch(each(3..6))
  for key in " cn ".chars {
    visit.press("{key}")
    visit.watch(2)
  }

  expect visit.results().size == 2
}

test "a race counts every map that goes by, and draws the same lines under any votes" {
  var visit = Visit(seed: 1, election: each(Voting.all).election())
  visit.watch(each(0..3))  // The race can begin at any stage of a redraw.
  visit.press("++")
  visit.watch(3)
  visit.press("-")
  visit.watch(1)
  expect visit.results().size > 60
}

test "the walk goes on while the window is too small" {
  var visit = Visit(seed: 1)
  visit.resize(each((79, 24), (80, 23)))
  visit.watch(9)
  visit.resize((80, 24))
  expect visit.results().size == 4
}

test "being left alone on any page, at any pace, paused or not, loses no sample and skips no map" {
  var visit = Visit(seed: 1, is_unattended: true)
  visit.watch(2)
  visit.press("cns")
  visit.watch(4)  // This stops while two districts are merged.
  visit.press(each("", "v", "t", "d3", "de") + each("-", "", "+", "++") + each("", " "))
  visit.look_after(2m)
  expect visit.model.showing is :live

  visit.watch(3)
  visit.press("t")
  expect visit.model.earlier_samples().size == 1 and visit.results().size > 2
}

// The starting maps.

test "the starting map is shown whole, with its own result, while the walk goes on" {
  var visit = Visit(seed: 1)
  visit.press("snv")
  visit.watch(30)
  visit.press("v")
  expect visit.results().size == 11 and visit.results().any(won => won != 4)
}

test "m on any page leads to the same lines under any votes" {
  var visit = Visit(seed: 1, election: each(Voting.all).election())
  visit.press("++")
  visit.watch(2)
  visit.press("--" + each("", "v", "e", "t", "0", "4", "7") + "m")
  visit.watch(3)
  visit.press("tddv")
}

test "m at any stage of a redraw, paused or not, takes a whole map that s comes back to" {
  var visit = Visit(seed: 1)
  visit.watch(each(3..6))
  visit.press(each("", " ") + "dm")
  visit.watch(3)
  visit.press("dcssssvt")
}

test "a required neighborhood is whole whatever Yours is, under every choice that follows" {
  set_time_limit(120s)
  var visit = Visit(seed: 7)
  visit.press(each("", "n") + "++")
  visit.watch(each(1, 2))
  visit.press("m--" + each("", "v", "e"))
  for _ in 0..5 {
    visit.press("n")
    visit.watch(2)
    visit.press("sss")
  }
}

test "every page explains a change of start, in any window, until the next key or the idle time" {
  set_time_limit(120s)
  var visit = Visit(seed: 7, is_unattended: true)
  visit.resize(each(windows[0], windows[2], windows[5]))
  visit.press("++")
  visit.watch(2)
  visit.press("m" + each("", "v", "e", "t", "3", "d") + "nx")
  visit.watch(1)
  expect visit.model.notice is not none

  visit.press("csss")
  expect visit.model.notice is not none
  visit.look_after(2m)
}

// The examples and the extremes.

test "each digit shows its result's example, in this sample and then in the next" {
  var visit = Visit(seed: 1, election: each(Voting.all).election())
  visit.press("++")
  for choice in "cns".chars {
    visit.watch(2)
    visit.press("01234567893{choice}")
  }
}

test "the live map merges and splits until the result that's asked for comes up" {
  var visit = Visit(seed: 7)
  visit.press("5")
  visit.watch(72)
  expect visit.example_number(5) == 24
}

test "the extremes can be read in any window, and their maps grow with it" {
  (window, cells) = each(
    ((80, 24), 1),
    ((111, 60), 1),
    ((112, 24), 2),
    ((144, 24), 3),
    ((176, 33), 8),
    ((208, 33), 10),
    ((272, 42), 21),
    ((336, 51), 36),
  )
  var visit = Visit(seed: 1, support: each(:ansi16, :ansi256))
  visit.resize(window)
  visit.press("ne++")
  visit.watch(2)

  (left, right) = visit.kiosk.read_screen().halves()
  expect [left, right].all(half => half.map_of(geography).blocks[0].size == cells)
}

test "the extremes follow the sample as it grows, and stay up for the next one" {
  var visit = Visit(seed: 1, election: each(Voting.all).election())
  visit.press("e++")
  for choice in "cnnnns".chars {
    visit.watch(2)
    visit.press("{choice}")
  }

  visit.press("e")
  expect visit.model.showing is :live
}

// The figures.

test "the letters and figures follow the map at every scale, and hide no mark, border or shading" {
  var visit = Visit(seed: 1, support: each(:ansi16, :ansi256))
  visit.resize(each(windows))
  visit.press("d")
  for _ in 0..4 {
    visit.press("n")
    visit.watch(4)
  }
}

test "the figures stay on among the live map, the starting map and the examples" {
  var visit = Visit(seed: 1, election: each(Voting.all).election())
  visit.press("d++")
  visit.watch(2)
  visit.press("v01234567s3tdtdededeevdd")
  expect visit.model.has_figures
}

// The table of samples.

test "the table has the true figures of a sample under every set of requirements" {
  var visit = Visit(seed: 1)
  visit.press("++t")
  for key in "nnnncnnnnn".chars {
    visit.watch(1)
    visit.press("s{key}")
  }

  for window in windows { visit.resize(window) }
  expect visit.model.earlier_samples().size == 10
}

test "an earlier sample gives way to one that's as large, and not to a smaller one" {
  var visit = Visit(seed: 1)
  visit.press("++t")
  for beats in [2, 1, 2, 3] {
    visit.watch(beats)
    visit.press("s")
  }

  expect visit.model.earlier_samples().map(sample => sample.maps.size) == [61]
}

test "a rare result still shows in a sample of over a thousand maps" {
  set_time_limit(120s)
  var visit = Visit(seed: 2)  // Not every seed gives a result that's so rare.
  visit.press("++")
  visit.watch(50)
  visit.press("t")
  expect visit.results().size == 1001 and visit.kiosk.screen().contains("<1%")
}

test "the table can be read when Amber wins every seat, or none" {
  var visit = Visit(seed: 1, election: each(Voting.amber_landslide, Voting.all_tied).election())
  visit.press("t")
  visit.watch(3)
  expect visit.kiosk.screen().contains("▶100%")
}
