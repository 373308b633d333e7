// What a visitor can check on one screen, from the town's published figures. It does its own sums
// and words its own sentences, so that it shares no mistake with the code that it checks.
import ./election { Election, Party }
import ./exhibit_model { Sample }
import ./larkhaven
import ./palette { Palette }
import ./screen_reader { Districts, DrawnMap, Screen }
import ./town { BlockId }
import ./xterm

const geography = larkhaven.geography()
const neighborhoods = larkhaven.neighborhoods()

pub fn amber_lead(election: Election, ids: [BlockId]) -> Int {
  ids.sum(id => election.in_block(id).amber - election.in_block(id).teal)
}

pub fn amber_wins(election: Election, districts: Districts) -> Size {
  districts.count(ids => amber_lead(election, ids) > 0)
}

pub fn results_of(election: Election, sample: Sample) -> List<Size> {
  sample.maps.map(map => amber_wins(election, map))
}

// How many sides of blocks lie between two districts.
pub fn border_of(districts: Districts) -> Int {
  districts.sum(ids => ids.sum(id => {
    (column, row) = (Int(geography.blocks[id].column), Int(geography.blocks[id].row))
    beside = [geography.block_at(column + 1, row), geography.block_at(column, row + 1)]
    beside.count(place => place is some(other) and not ids.has(other))
  }))
}

fn leader_for(amber_lead: Int) -> Party? {
  if amber_lead > 0 { :amber } else if amber_lead < 0 { :teal } else { none }
}

table mark_for(amber_lead: Int) -> Char {
  0        => '='
  1..=19   => '•'
  -19..=-1 => '▴'
  20..     => '●'
  else     => '▲'
}

pub fn expect_true_marks(map: DrawnMap, election: Election, colors: Palette) {
  for id, cells in map.blocks {
    lead = amber_lead(election, [id])
    marks = cells.filter(cell => cell.glyph is not ' ' | '░')
    expect marks.map(cell => cell.glyph) == [mark_for(lead)]
    expect marks[0].style.color == colors.mark(leader_for(lead))
  }
}

// A visitor can look up any mark that's on the map, in a legend that isn't cut short.
pub fn expect_marks_explained(screen: Screen, map: DrawnMap) {
  lines = screen.text.lines()
  legend = lines.first_where(line => line.contains("Larkhaven")) else panic("there's no legend")
  expect not legend.contains("…")
  for cell in map.blocks.flat_map(cells => cells) {
    if cell.glyph is not ' ' | '░' { expect legend.contains("{cell.glyph}") }
  }
}

pub fn expect_true_winners(screen: Screen, map: DrawnMap, election: Election, colors: Palette) {
  leads = map.districts.map(ids => amber_lead(election, ids))
  (amber, teal) = (leads.count(lead => lead > 0), leads.count(lead => lead < 0))
  seats = "● ".repeat(amber) + "= ".repeat(7 - amber - teal) + "▲ ".repeat(teal)
  expect screen.text.contains("Amber {amber} {seats}{teal} Teal")
  expect_true_fills(map, election, colors)
}

pub fn expect_true_fills(map: DrawnMap, election: Election, colors: Palette) {
  for ids in map.districts {
    fill = colors.fill(leader_for(amber_lead(election, ids)))
    expect ids.all(id => map.blocks[id].all(cell => cell.style.background == fill))
  }
}

// `results` has the result of each map in the sample, and `shown` that of the map on the screen.
pub fn expect_true_chart(screen: Screen, results: [Size], shown: Size) {
  chart = screen.chart()
  expect chart.map(row => row.seats) == [0, 1, 2, 3, 4, 5, 6, 7]
  for row in chart {
    expect row.count == results.count(won => won == row.seats)
    expect row.is_start == (row.seats == results[0])
    expect row.is_bold == (row.seats == shown)
    expect (row.bar.color == palette.bright(:amber)) == (row.seats == shown)
    expect (row.bar.length > 0) == (row.count > 0)

    // The bars are in proportion, but for being rounded up to an eighth of a cell.
    expect chart.all(other => (row.bar.length - 1) * other.count <= other.bar.length * row.count)
  }

  expect screen.text.contains("Districts won by Amber")
  expect screen.text.contains("in a sample of {results.size.with_commas()} map")
  expect screen.text.contains("Only a sample, so not the odds")
}

fn figures_for(ids: [BlockId], election: Election) -> List<Text> {
  residents = ids.sum(id => Int(geography.blocks[id].residents))
  percent = (F64(residents - 3000) / 30.0).abs().to_fixed(1)
  sign = if percent == "0.0" { "" } else if residents > 3000 { "+" } else { "-" }
  [
    residents.with_commas(),
    "{sign}{percent}%",
    ids.sum(id => Int(election.in_block(id).amber)).with_commas(),
    ids.sum(id => Int(election.in_block(id).teal)).with_commas(),
    ["▲", "=", "●"][amber_lead(election, ids).sign() + 1],
  ]
}

// Each district has one letter in it, and that letter's row has the district's figures.
pub fn expect_true_figures(
  screen: Screen,
  map: DrawnMap,
  whole_map: Districts,
  election: Election,
) {
  rows = screen.figures()
  expect rows.map(row => row.letter) == "ABCDEFG".char_list()
  expect map.letters.map(((letter, _)) => letter).sorted() == "ABCDEFG".char_list()
  for ids in whole_map {
    [(letter, _)] = map.letters.filter(((_, id)) => ids.has(id)) else panic("not just one letter")
    expect rows.first_where(row => row.letter == letter)?.words == figures_for(ids, election)
  }

  expect screen.chart().is_empty()
}

fn share_for(count: Size, total: Size) -> Text {
  if count == 0 { return "·" }
  if count == total { return "100%" }
  percent = (100.0 * F64(count) / F64(total)).round()
  if percent < 1.0 { "<1%" } else if percent > 99.0 { ">99%" } else { "{percent}%" }
}

// The first of `samples` is the current one.
pub fn expect_true_table(screen: Screen, samples: [Sample], election: Election) {
  rows = screen.samples()
  expect rows.map(row => row.title) == samples.map(sample => sample.title)
  for at, row in rows {
    results = results_of(election, samples[at])
    expect row.maps == results.size and row.is_earlier == (at > 0)
    expect row.cells.map(cell => cell.seats) == [0, 1, 2, 3, 4, 5, 6, 7]
    for cell in row.cells {
      expect cell.share == share_for(results.count(won => won == cell.seats), results.size)
      expect cell.is_start == (cell.seats == results[0])
    }
  }

  expect screen.text.contains("Districts won by Amber, as a share of each sample")
  expect screen.text.contains("These are only samples")

  // Wherever samples can be compared, the next line warns against reading much into a difference.
  lines = screen.text.lines()
  at = lines.find_where(line => line.contains("▶ marks the")) else panic("▶ isn't explained")
  expect lines[at + 1].trim()
    == "Even large samples under the same requirements can differ by 10 points or more."
}

pub fn expect_fair(screen: Screen, map: DrawnMap) {
  expect map.districts.size == 7
  expect map.districts.all(
    ids => 2850 <= ids.sum(id => Int(geography.blocks[id].residents)) <= 3150
  )

  required = neighborhoods
    .filter(neighborhood => screen.text.contains("n whole: {neighborhood.name}"))
    .flat_map(neighborhood => neighborhood.blocks)
  expect map.districts.any(ids => required.all(id => ids.has(id)))
  expect map.shaded == required
}

// What differs in meaning has to differ in color on the terminal too, whichever colors those are.
pub fn expect_telling_colors(seen: Screen, whole_map: Districts, election: Election) {
  map = seen.map_of(geography)
  fills = map.districts.map(ids => {
    // This is who wins, or none for two districts that have merged.
    meaning: Int? = if whole_map.has(ids) { amber_lead(election, ids).sign() } else { none }
    (meaning, map.blocks[ids[0]][0].style.background)
  })

  for (meaning, fill) in fills {
    expect fills.all(other => (other.0 == meaning) == (other.1 == fill))
  }

  bars = seen.chart().filter(row => row.count > 0)
  for row in bars {
    expect row.bar.color is some(color) and not xterm.is_red(color)
    expect bars.all(other => (other.is_bold == row.is_bold) == (other.bar.color == row.bar.color))
  }
}
