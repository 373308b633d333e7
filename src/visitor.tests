// Checks the rules as a visitor could, from nothing but what's on the screen and the town's
// published figures. It calls none of the code that checks plans or counts seats.
import ./election { Election }
import ./kiosk { Kiosk }
import ./larkhaven
import ./larkhaven_votes
import ./palette
import ./screen_reader { Districts, DrawnMap, Screen }
import ./town { BlockId }

const geography = larkhaven.geography()
const neighborhoods = larkhaven.neighborhoods()

fn amber_lead(election: Election, ids: [BlockId]) -> Int {
  ids.sum(id => election.in_block(id).amber - election.in_block(id).teal)
}

fn amber_wins(election: Election, districts: Districts) -> Size {
  districts.count(ids => amber_lead(election, ids) > 0)
}

table mark_for(amber_lead: Int) -> Char {
  0        => '='
  1..=19   => '•'
  -19..=-1 => '▴'
  20..     => '●'
  else     => '▲'
}

fn expect_true_marks(map: DrawnMap, election: Election) {
  for id, cells in map.blocks {
    marks = cells.map(cell => cell.glyph).filter(glyph => glyph is not ' ' | '░')
    expect marks == [mark_for(amber_lead(election, [id]))]
  }
}

fn expect_true_winners(screen: Screen, map: DrawnMap, election: Election) {
  leads = map.districts.map(ids => amber_lead(election, ids))
  (amber, teal) = (leads.count(lead => lead > 0), leads.count(lead => lead < 0))
  seats = "● ".repeat(amber) + "= ".repeat(7 - amber - teal) + "▲ ".repeat(teal)
  expect screen.text.contains("Amber {amber} {seats}{teal} Teal")

  for district, lead in leads {
    fill = palette.deep(if lead > 0 { :amber } else if lead < 0 { :teal } else { none })
    expect map.districts[district].all(
      id => map.blocks[id].all(cell => cell.style.background == fill)
    )
  }
}

// Reads the number at the end of each bar.
fn chart_on(screen: Str) -> List<Int> {
  List.filled_by(8, seats => {
    line = screen.lines()[9 + seats]
    (_, some(bar)) = line.cut_text("{seats}│") else panic("there's no bar in {line}")
    if bar.is_blank() {
      0
    } else {
      bar.words().list()[1].to_int() else panic("no count in {line}")
    }
  })
}

fn expect_fair(screen: Screen, map: DrawnMap) {
  expect map.districts.size == 7
  expect map.districts.all(
    ids => 2850 <= ids.sum(id => Int(geography.blocks[id].residents)) <= 3150
  )

  required = neighborhoods
    .filter(neighborhood => screen.text.contains("keep whole: {neighborhood.name}"))
    .flat_map(neighborhood => neighborhood.blocks)
  expect map.districts.any(ids => required.all(id => ids.has(id)))
  for id, cells in map.blocks {
    expect cells.any(cell => cell.glyph == '░') == required.has(id)
  }
}

// The smallest window for each scale of the map.
const windows = [(80, 24), (97, 24), (121, 33), (145, 33), (193, 42), (241, 51)]

test "the map can be read at every scale" {
  (election, scale) = (larkhaven_votes.votes(), each(0..windows.size))
  var kiosk = Kiosk(windows[scale].0, windows[scale].1)
  kiosk.press("n")
  kiosk.wait(2)
  screen = Screen(kiosk.frame())
  map = screen.map_of(geography)
  expect map.blocks[0].size == [2, 3, 8, 10, 21, 36][scale]
  expect_true_marks(map, election)
  expect_true_winners(screen, map, election)
  expect_fair(screen, map)
}

table Action   | key: Str | beats: Size | restarts: Bool {
  glance       | ""       | 1           | false
  watch        | ""       | 5           | false
  pause        | " "      | 1           | false
  compact      | "c"      | 0           | true
  neighborhood | "n"      | 0           | true
  start        | "s"      | 0           | true
}

type Visit = List<Action> where it.size <= 12

test "every map on the screen is fair, and the chart counts just those" (seed: u32, visit: Visit) {
  set_time_limit(120s)
  election = larkhaven_votes.votes()
  var kiosk = Kiosk(seed: seed), shown = Screen(kiosk.frame()).map_of(geography).districts
  var results: List<Size> = [amber_wins(election, shown)]
  for action in visit {
    kiosk.send_keys(action.key)
    if action.restarts { results.clear() }
    for beat in 0..=action.beats {
      // The timer skips the beats that it misses, so this is one beat at any pace.
      if beat > 0 { kiosk.pass_time(1s) }
      screen = Screen(kiosk.frame())
      map = screen.map_of(geography)
      expect_true_marks(map, election)

      districts = map.districts
      if screen.text.contains("districts merge") {
        // Two districts have become one, and the rest are as they were.
        expect districts.size == 6 and districts.count(ids => shown.has(ids)) == 5
      } else {
        expect_fair(screen, map)
        expect_true_winners(screen, map, election)
        if results.is_empty() or districts != shown {
          results.push(amber_wins(election, districts))
        }

        shown = districts
      }

      expect chart_on(screen.text) == List.filled_by(8, seats => results.count(won => won == seats))
      expect screen.text.contains("start ▶{results[0]}│")
        and screen.text.contains("sample of {results.size} map")
    }
  }
}
