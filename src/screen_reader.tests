// Reads the exhibit back from a screen of any size. It finds each thing by how it looks, and calls
// none of the code that lays out or draws it.
import extra/tui { Frame, Style }
import ./town { BlockId, Town }

pub data Cell { glyph: Char, style: Style }

pub type Screen { pub readonly text: Text, rows: List<List<Cell>> }

pub fn Screen.new(frame: Frame) -> Screen {
  rows = frame.runs().map(runs => {
    var cells = runs.flat_map(run => run.text.chars.map(glyph => Cell { glyph, style: run.style }))
    cells.grow_to(frame.columns, Cell { glyph: ' ', style: Style {} })
    cells
  })

  Screen { text: frame.text(), rows }
}

fn Cell.is_line(self) -> Bool { @glyph is '─'..='╿' }

// The chart's axis is upright, so any other line is the map's.
fn Cell.is_map_line(self) -> Bool { @is_line() and @glyph != '│' }

// The outermost lines of the map.
data Bounds { left: Int, top: Int, right: Int, bottom: Int }

fn Screen.map_bounds(self) -> Bounds? {
  Bounds {
    left: try @rows.filter_map(row => row.find_where(cell => cell.is_map_line())).min(),
    right: try @rows.filter_map(row => row.find_last_where(cell => cell.is_map_line())).max(),
    top: try @rows.find_where(row => row.any(cell => cell.is_map_line())),
    bottom: try @rows.find_last_where(row => row.any(cell => cell.is_map_line())),
  }
}

// The blocks of each district, with the districts in the order of their first blocks.
pub type Districts = List<List<BlockId>>

// `blocks` has the cells inside each block, without the edges that it shares with others.
pub data DrawnMap { districts: Districts, blocks: List<List<Cell>> }

pub fn Screen.map_of(self, town: Town) -> DrawnMap {
  bounds = @map_bounds() else panic("there's no map in {@text}")
  across = (bounds.right - bounds.left) / town.columns
  down = (bounds.bottom - bounds.top) / town.rows

  var map = DrawnMap { districts: [], blocks: [] }
  var owners: List<List<Size?>> = @rows.map(row => List.filled(row.size, none))
  for id, block in town.blocks {
    (left, top) = (bounds.left + block.column * across, bounds.top + block.row * down)
    map.blocks.push(@rows[top + 1..top + down].flat_map(row => copy row[left + 1..left + across]))
    if owners[top + 1][left + 1] is some(district) {
      map.districts[district].push(id)
    } else {
      @flood(edit owners, (left + 1, top + 1), map.districts.size)
      map.districts.push([id])
    }
  }

  map
}

// Gives `district` every cell that can be reached from `first` without crossing a line.
fn Screen.flood(self, edit owners: List<List<Size?>>, first: (Int, Int), district: Size) {
  var waiting: List<(Int, Int)> = [first]
  while waiting.pop() is some((x, y)) {
    if owners[y][x] is not none or @rows[y][x].is_line() { continue }
    expect @rows[y][x].glyph != '~'
    owners[y][x] = district
    waiting.extend([(x - 1, y), (x + 1, y), (x, y - 1), (x, y + 1)])
  }
}
