// Reads the exhibit back from a screen of any size. It finds each thing by how it looks, and calls
// none of the code that lays out or draws it.
import extra/tui { Color, Frame, Style }
import ./town { BlockId, Town }

pub data Cell { glyph: Char, style: Style }

pub type Screen { pub readonly text: Text, rows: List<List<Cell>> }

pub fn Screen.new(frame: Frame) -> Screen {
  rows = frame.runs().map(runs => {
    var cells = runs.flat_map(run => run.text.chars.map(glyph => Cell { glyph, style: run.style }))
    cells.grow_to(frame.columns, Cell { glyph: ' ', style: Style {} })
    cells
  })

  Screen { text: frame.text(), rows }
}

pub fn Screen.cells(self) -> List<Cell> { @rows.flat_map(row => row) }

// Returns the left half of the screen, and the right.
pub fn Screen.halves(self) -> (Screen, Screen) {
  middle = @rows[0].size / 2
  (of_rows(@rows.map(row => copy row[..middle])), of_rows(@rows.map(row => copy row[middle..])))
}

fn of_rows(take rows: List<List<Cell>>) -> Screen {
  Screen { text: rows.map(row => text_of(row)).join("\n"), rows }
}

pub fn Screen.has_map(self) -> Bool { @map_bounds() is not none }

// Returns the words that are between two maps, or to the right of the only one, as a single line.
pub fn Screen.words_beside_maps(self) -> Text {
  (left, right) = @halves()
  first = left.map_bounds() else panic("there's no map in {@text}")
  end = left.rows[0].size + (right.map_bounds()?.left else right.rows[0].size)
  lines = @rows[first.top..first.bottom + 1].map(row => text_of(row[first.right + 1..end]))
  lines.join(" ").words().list().join(" ")
}

fn Cell.is_line(self) -> Bool { @glyph is '─'..='╿' }

// The chart's axis is upright, so any other line is the map's.
fn Cell.is_map_line(self) -> Bool { @is_line() and @glyph != '│' }

// The outermost lines of the map.
data Bounds { left: Int, top: Int, right: Int, bottom: Int }

fn Screen.map_bounds(self) -> Bounds? {
  Bounds {
    left: try @rows.filter_map(row => row.find_where(cell => cell.is_map_line())).min(),
    right: try @rows.filter_map(row => row.find_last_where(cell => cell.is_map_line())).max(),
    top: try @rows.find_where(row => row.any(cell => cell.is_map_line())),
    bottom: try @rows.find_last_where(row => row.any(cell => cell.is_map_line())),
  }
}

// The blocks of each district, with the districts in the order of their first blocks.
pub type Districts = List<List<BlockId>>

// `blocks` has the cells inside each block, without the edges that it shares with others. A letter
// isn't among those, but in `letters`, with the block that it's drawn in.
pub data DrawnMap {
  districts: Districts = [],
  blocks: List<List<Cell>> = [],
  letters: List<(Char, BlockId)> = [],
  shaded: List<BlockId> = [],
}

fn Cell.is_letter(self) -> Bool { @glyph is 'A'..='Z' }

pub fn Screen.map_of(self, town: Town) -> DrawnMap {
  bounds = @map_bounds() else panic("there's no map in {@text}")
  across = (bounds.right - bounds.left) / town.columns
  down = (bounds.bottom - bounds.top) / town.rows

  var map = DrawnMap {}
  var owners: List<List<Size?>> = @rows.map(row => List.filled(row.size, none))
  for id, block in town.blocks {
    (left, top) = (bounds.left + block.column * across, bounds.top + block.row * down)
    cells = @rows[top + 1..top + down].flat_map(row => copy row[left + 1..left + across])
    map.blocks.push(cells.filter(cell => not cell.is_letter()))
    map.letters.extend(cells.filter(cell => cell.is_letter()).map(cell => (cell.glyph, id)))

    // A block that has room only for its mark shows its shading on its edges.
    ground = if cells.size > 1 {
      cells
    } else {
      @rows[top..top + down + 1].flat_map(row => copy row[left..left + across + 1])
    }

    if ground.any(cell => cell.glyph == '░') { map.shaded.push(id) }
    if owners[top + 1][left + 1] is some(district) {
      map.districts[district].push(id)
    } else {
      @flood(edit owners, (left + 1, top + 1), map.districts.size)
      map.districts.push([id])
    }
  }

  map
}

// Gives `district` every cell that can be reached from `first` without crossing a line.
fn Screen.flood(self, edit owners: List<List<Size?>>, first: (Int, Int), district: Size) {
  var waiting: List<(Int, Int)> = [first]
  while waiting.pop() is some((x, y)) {
    if owners[y][x] is not none or @rows[y][x].is_line() { continue }
    expect @rows[y][x].glyph != '~'
    owners[y][x] = district
    waiting.extend([(x - 1, y), (x + 1, y), (x, y - 1), (x, y + 1)])
  }
}

// `length` is in eighths of a cell, and a bar with no length has no color.
pub data Bar { length: Int, color: Color? }

pub data ChartRow { seats: Int, bar: Bar, count: Int, is_start: Bool, is_bold: Bool }

// Returns the chart's labeled rows, from the top. A thick bar's other rows have to match them.
pub fn Screen.chart(self) -> List<ChartRow> {
  bounds = @map_bounds() else panic("there's no map in {@text}")
  var labeled = List<(Int, ChartRow)>(), unlabeled = List<(Int, Bar)>()
  for y, row in @rows {
    side = row[bounds.right + 1..]
    axis = side.find_where(cell => cell.is_line()) else continue
    (label, after_axis) = (side[axis - 1], side[axis + 1..])
    bar = bar_in(after_axis)
    if label.glyph.to_digit(10) is some(seats) {
      labeled.push(
        (
          y,
          ChartRow {
            seats,
            bar,
            count: if text_of(after_axis).words().last() is some(word) {
              number_in(word)
            } else {
              0
            },
            is_start: text_of(side).contains("start ▶"),
            is_bold: label.style.bold,
          },
        )
      )
    } else if bar.length > 0 {
      unlabeled.push((y, bar))
    }
  }

  for (y, bar) in unlabeled {
    (_, nearest) = labeled.min_by(((at, _)) => (at - y).abs()) else panic("no bar has a label")
    expect bar == nearest.bar
  }

  labeled.map(((_, row)) => row)
}

// Unicode lists the block elements from a whole cell down to an eighth.
fn bar_in(cells: [Cell]) -> Bar {
  filled = cells.filter(cell => cell.glyph is '█'..='▏')
  Bar {
    length: filled.sum(cell => Int('▏') - Int(cell.glyph) + 1),
    color: filled.first()?.style.color,
  }
}

fn text_of(cells: [Cell]) -> Text { cells.map(cell => "{cell.glyph}").join("") }

fn number_in(word: Str) -> Int {
  word.replace(",", "").to_int() else panic("{word} isn't a number")
}

// `words` has all that follows the letter.
pub data FigureRow { letter: Char, words: List<Text> }

// Returns the rows of the districts' figures, each of which begins with a capital by itself.
pub fn Screen.figures(self) -> List<FigureRow> {
  bounds = @map_bounds() else panic("there's no map in {@text}")
  @rows[bounds.top..bounds.bottom + 1].filter_map(row => {
    side = row[bounds.right + 2..]
    if not side[0].is_letter() or side[1].glyph != ' ' { return none }
    FigureRow { letter: side[0].glyph, words: text_of(side[1..]).words().map(word => copy word) }
  })
}

pub data TableCell { seats: Int, share: Text, is_start: Bool }
pub data TableRow { title: Text, maps: Int, cells: List<TableCell>, is_earlier: Bool }

// Returns the rows of the table of samples. A figure belongs to the heading that it's under.
pub fn Screen.samples(self) -> List<TableRow> {
  lines = @rows.map(row => text_of(row))
  (some(heading), some(divider), some(legend)) = (
    lines.find_where(line => line.contains("This sample")),
    lines.find_where(line => line.contains("The largest earlier sample")),
    lines.find_where(line => line.contains("▶ marks the starting map")),
  ) else panic("there's no table in {@text}")

  var rows = List<TableRow>()
  for y in heading + 1..legend {
    if y == divider or lines[y].is_blank() or lines[y].contains("None yet") { continue }
    columns = under_headings(@rows[heading], @rows[y])
    (title, some(maps)) = columns[0].1.cut_last(' ') else panic("there's no count in {lines[y]}")
    cells = columns[1..].map(((seats, figure)) => TableCell {
      seats: number_in(seats),
      share: figure.trim_prefix("▶"),
      is_start: figure.starts_with("▶"),
    })

    rows.push(TableRow {
      title: title.trim(),
      maps: number_in(maps),
      cells,
      is_earlier: y > divider,
    })
  }

  rows
}

// Returns each heading with what's under it. Columns are aligned on the right, so one ends with
// the word "maps", and then one with each digit.
fn under_headings(headings: [Cell], row: [Cell]) -> List<(Text, Text)> {
  var columns = List<(Text, Text)>(), left = 0
  for x, cell in headings {
    heading = text_of(headings[left..x + 1])
    if not cell.glyph.is_digit() and not heading.ends_with("maps") { continue }
    columns.push((heading.trim(), text_of(row[left..x + 1]).trim()))
    left = x + 1
  }

  columns
}
