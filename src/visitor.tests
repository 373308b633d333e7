// Checks the rules as a visitor could, from nothing but what's on the screen and the town's
// published figures. It calls none of the code that checks plans or counts seats.
import extra/term_ui as ui
import ./exhibit { Exhibit }
import ./larkhaven
import ./larkhaven_votes
import ./town { Block, BlockId }
import ./view

type Cell = (Int, Int)

// Where a block's mark is, on a screen of 80 by 24.
fn mark_cell(block: Block) -> Cell { (Int(block.column) * 3 + 1, Int(block.row) * 2 + 2) }

// Every cell that can be reached from `first` without crossing a line.
fn enclosure(rows: [List<Char>], first: Cell) -> Set<Cell> {
  var cells = Set<Cell>(), waiting: List<Cell> = [first]
  while waiting.pop() is some((x, y)) {
    if cells.has((x, y)) or rows[y][x] is '─'..='╿' { continue }
    cells.add((x, y))
    waiting.extend([(x - 1, y), (x + 1, y), (x, y - 1), (x, y + 1)])
  }

  cells
}

// Groups the blocks by the enclosures that they're drawn in.
fn districts_on(screen: Str) -> List<List<BlockId>> {
  rows = screen.lines().map(line => line.char_list())
  var enclosures = List<Set<Cell>>(), districts = List<List<BlockId>>()
  for id, block in larkhaven.geography().blocks {
    if enclosures.find_where(cells => cells.has(mark_cell(block))) is some(at) {
      districts[at].push(id)
    } else {
      enclosures.push(enclosure(rows, mark_cell(block)))
      districts.push([id])
    }
  }

  districts
}

fn marks_on(screen: Str) -> List<Char> {
  rows = screen.lines().map(line => line.char_list())
  larkhaven.geography().blocks.map(mark_cell).map(((x, y)) => rows[y][x])
}

fn amber_wins(districts: [List<BlockId>]) -> Size {
  votes = larkhaven_votes.votes()
  districts.count(ids => ids.sum(id => votes.in_block(id).amber - votes.in_block(id).teal) > 0)
}

// Reads the number at the end of each bar.
fn chart_on(screen: Str) -> List<Int> {
  List.filled_by(8, seats => {
    line = screen.lines()[9 + seats]
    (_, some(bar)) = line.cut_text("{seats}│") else panic("there's no bar in {line}")
    if bar.is_blank() {
      0
    } else {
      bar.words().list()[1].to_int() else panic("no count in {line}")
    }
  })
}

fn expect_fair(districts: [List<BlockId>], screen: Str) {
  blocks = larkhaven.geography().blocks
  expect districts.size == 7
  expect districts.all(ids => 2850 <= ids.sum(id => Int(blocks[id].residents)) <= 3150)
  expect screen.contains("Amber {amber_wins(districts)} ")
  for neighborhood in larkhaven.neighborhoods() {
    if not screen.contains("keep whole: {neighborhood.name}") { continue }
    expect districts.any(ids => neighborhood.blocks.all(id => ids.has(id)))
  }
}

fn render(edit session: ui.Session, edit state: Exhibit) -> Text {
  session.render((edit provider) => with ui.View = edit provider { view.show(edit state) }).text()
}

table Action   | key: Str | beats: Size | restarts: Bool {
  glance       | ""       | 1           | false
  watch        | ""       | 5           | false
  pause        | " "      | 1           | false
  compact      | "c"      | 0           | true
  neighborhood | "n"      | 0           | true
  start        | "s"      | 0           | true
}

type Visit = List<Action> where it.size <= 12

test "every map on the screen is fair, and the chart counts just those" (seed: u32, visit: Visit) {
  set_time_limit(120s)
  var state =
    Exhibit.new(larkhaven.starting_maps(), larkhaven.neighborhoods(), larkhaven_votes.votes(), seed)
  var session = ui.Session.new((80, 24)), screen = render(edit session, edit state)
  marks = marks_on(screen)
  var shown = districts_on(screen), results: List<Size> = [amber_wins(shown)]
  for action in visit {
    session.send_keys(action.key)
    if action.restarts { results.clear() }
    for beat in 0..=action.beats {
      if beat > 0 { session.advance(state.pace.beat) }
      screen = render(edit session, edit state)
      expect marks_on(screen) == marks

      districts = districts_on(screen)
      if screen.contains("districts merge") {
        // Two districts have become one, and the rest are as they were.
        expect districts.size == 6 and districts.count(ids => shown.has(ids)) == 5
      } else {
        expect_fair(districts, screen)
        if results.is_empty() or districts != shown { results.push(amber_wins(districts)) }
        shown = districts
      }

      expect chart_on(screen) == List.filled_by(8, seats => results.count(won => won == seats))
      expect screen.contains("start ▶{results[0]}│")
        and screen.contains("sample of {results.size} map")
    }
  }
}
