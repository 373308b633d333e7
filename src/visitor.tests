// Checks the rules as a visitor could, from nothing but what's on the screen and the town's
// published figures. It calls none of the code that checks plans or counts seats.
import sim
import ./election { Election }
import ./kiosk { Kiosk }
import ./larkhaven
import ./larkhaven_votes
import ./palette
import ./screen_reader { Districts, DrawnMap, Screen }
import ./town { BlockId }

const geography = larkhaven.geography()
const neighborhoods = larkhaven.neighborhoods()

fn amber_lead(election: Election, ids: [BlockId]) -> Int {
  ids.sum(id => election.in_block(id).amber - election.in_block(id).teal)
}

fn amber_wins(election: Election, districts: Districts) -> Size {
  districts.count(ids => amber_lead(election, ids) > 0)
}

table mark_for(amber_lead: Int) -> Char {
  0        => '='
  1..=19   => '•'
  -19..=-1 => '▴'
  20..     => '●'
  else     => '▲'
}

fn expect_true_marks(map: DrawnMap, election: Election) {
  for id, cells in map.blocks {
    marks = cells.map(cell => cell.glyph).filter(glyph => glyph is not ' ' | '░')
    expect marks == [mark_for(amber_lead(election, [id]))]
  }
}

fn expect_true_winners(screen: Screen, map: DrawnMap, election: Election) {
  leads = map.districts.map(ids => amber_lead(election, ids))
  (amber, teal) = (leads.count(lead => lead > 0), leads.count(lead => lead < 0))
  seats = "● ".repeat(amber) + "= ".repeat(7 - amber - teal) + "▲ ".repeat(teal)
  expect screen.text.contains("Amber {amber} {seats}{teal} Teal")

  for district, lead in leads {
    fill = palette.deep(if lead > 0 { :amber } else if lead < 0 { :teal } else { none })
    expect map.districts[district].all(
      id => map.blocks[id].all(cell => cell.style.background == fill)
    )
  }
}

// `results` has the result of each map in the sample, and `shown` that of the map on the screen.
fn expect_true_chart(screen: Screen, results: [Size], shown: Size) {
  chart = screen.chart()
  expect chart.map(row => row.seats) == [0, 1, 2, 3, 4, 5, 6, 7]
  for row in chart {
    expect row.count == results.count(won => won == row.seats)
    expect row.is_start == (row.seats == results[0])
    expect row.is_bold == (row.seats == shown)
    expect (row.bar.color == palette.bright(:amber)) == (row.seats == shown)
    expect (row.bar.length > 0) == (row.count > 0)

    // The bars are in proportion, but for being rounded up to an eighth of a cell.
    expect chart.all(other => (row.bar.length - 1) * other.count <= other.bar.length * row.count)
  }

  expect screen.text.contains("in a sample of {results.size.with_commas()} map")
  expect screen.text.contains("Only a sample, so not the odds")
}

fn expect_fair(screen: Screen, map: DrawnMap) {
  expect map.districts.size == 7
  expect map.districts.all(
    ids => 2850 <= ids.sum(id => Int(geography.blocks[id].residents)) <= 3150
  )

  required = neighborhoods
    .filter(neighborhood => screen.text.contains("keep whole: {neighborhood.name}"))
    .flat_map(neighborhood => neighborhood.blocks)
  expect map.districts.any(ids => required.all(id => ids.has(id)))
  for id, cells in map.blocks {
    expect cells.any(cell => cell.glyph == '░') == required.has(id)
  }
}

// The smallest window for each scale of the map.
const windows = [(80, 24), (97, 24), (121, 33), (145, 33), (193, 42), (241, 51)]

test "the map can be read at every scale" {
  (election, scale) = (larkhaven_votes.votes(), each(0..windows.size))
  var kiosk = Kiosk(windows[scale].0, windows[scale].1)
  kiosk.press("n")
  kiosk.wait(2)
  screen = Screen(kiosk.frame())
  map = screen.map_of(geography)
  expect map.blocks[0].size == [2, 3, 8, 10, 21, 36][scale]
  expect_true_marks(map, election)
  expect_true_winners(screen, map, election)
  expect_fair(screen, map)
}

table Action   | key: Str | beats: Size | restarts: Bool {
  glance       | ""       | 1           | false
  watch        | ""       | 5           | false
  resize       | ""       | 1           | false
  pause        | " "      | 1           | false
  compact      | "c"      | 0           | true
  neighborhood | "n"      | 0           | true
  start        | "s"      | 0           | true
}

// Checks every screen of a visit, and returns the results in its last sample.
fn checked_visit(seed: Int, window: (Int, Int), visit: [Action]) -> ignorable List<Size> {
  election = larkhaven_votes.votes()
  var kiosk = Kiosk(window.0, window.1, seed)
  var shown = Screen(kiosk.frame()).map_of(geography).districts
  var results: List<Size> = [amber_wins(election, shown)]
  for action in visit {
    kiosk.send_keys(action.key)
    if action is :resize { kiosk.resize((80 + Sim.below(180), 24 + Sim.below(40))) }
    if action.restarts { results.clear() }
    for beat in 0..=action.beats {
      // The timer skips the beats that it misses, so this is one beat at any pace.
      if beat > 0 { kiosk.pass_time(1s) }
      screen = Screen(kiosk.frame())
      map = screen.map_of(geography)
      expect_true_marks(map, election)

      districts = map.districts
      if screen.text.contains("districts merge") {
        // Two districts have become one, and the rest are as they were.
        expect districts.size == 6 and districts.count(ids => shown.has(ids)) == 5
      } else {
        expect_fair(screen, map)
        expect_true_winners(screen, map, election)
        if results.is_empty() or districts != shown {
          results.push(amber_wins(election, districts))
        }

        shown = districts
      }

      expect_true_chart(screen, results, amber_wins(election, shown))
    }
  }

  results
}

type Actions = List<Action> where it.size <= 12

test "every map on the screen is fair, and the chart counts just those" (
  seed: u32,
  actions: Actions,
) {
  set_time_limit(120s)
  checked_visit(seed, (80, 24), actions)
}

// Most generated visits are too short for the result to change.
test "the lit bar follows the map away from the starting result, at every scale" {
  results = checked_visit(1, each(windows), List.filled(6, Action.watch))
  expect results.any(won => won != results[0])
}
