// Draws a plan. Each block takes a rectangle of cells, and shares its outermost cells with the
// blocks around it, which is where borders go.
import extra/tui { Color, Frame, Style }
import ./palette
import ./plan { District, Plan }
import ./town { BlockId, Town }

// How many cells it is from one block to the next.
pub data Scale { across: Int, down: Int }

// Largest first. A cell is about twice as tall as it's wide, so these keep blocks roughly square.
const scales = [
  Scale { across: 10, down: 5 },
  Scale { across: 8, down: 4 },
  Scale { across: 6, down: 3 },
  Scale { across: 5, down: 3 },
  Scale { across: 4, down: 2 },
  Scale { across: 3, down: 2 },
]

// Returns the columns and rows that the map takes.
pub fn Scale.map_size(self, town: Town) -> (Size, Size) {
  (town.columns * @across + 1, town.rows * @down + 1)
}

pub fn largest_scale(town: Town, columns: Int, rows: Int) -> Scale? {
  scales.first_where(scale => {
    (width, height) = scale.map_size(town)
    width <= columns and height <= rows
  })
}

// The blocks under the four quarters of a cell. They differ only where a border could run.
data Quarters {
  top_left: BlockId?,
  top_right: BlockId?,
  bottom_left: BlockId?,
  bottom_right: BlockId?,
}

fn quarters_at(town: Town, scale: Scale, column: Int, row: Int) -> Quarters {
  (left, right) = ((column - 1).floor_div(scale.across), column / scale.across)
  (top, bottom) = ((row - 1).floor_div(scale.down), row / scale.down)
  Quarters {
    top_left: town.block_at(left, top),
    top_right: town.block_at(right, top),
    bottom_left: town.block_at(left, bottom),
    bottom_right: town.block_at(right, bottom),
  }
}

// Returns the line that separates the quarters that are apart, or none if they're all together.
fn Quarters.line(self, are_apart: fn(BlockId?, BlockId?) -> Bool) -> Str? {
  line_glyph(
    up: are_apart(@top_left, @top_right),
    down: are_apart(@bottom_left, @bottom_right),
    left: are_apart(@top_left, @bottom_left),
    right: are_apart(@top_right, @bottom_right),
  )
}

table line_glyph(up: Bool, down: Bool, left: Bool, right: Bool) -> Str? {
  false | false | false | false => none
  _     | _     | false | false => "│"
  false | false | _     | _     => "─"
  false | true  | false | true  => "╭"
  false | true  | true  | false => "╮"
  true  | false | false | true  => "╰"
  true  | false | true  | false => "╯"
  true  | true  | false | true  => "├"
  true  | true  | true  | false => "┤"
  false | true  | true  | true  => "┬"
  true  | false | true  | true  => "┴"
  true  | true  | true  | true  => "┼"
}

fn district_of(plan: Plan, block: BlockId?) -> District? { plan.districts[try block] }

pub fn draw(edit frame: Frame, plan: Plan, scale: Scale) {
  town = plan.town
  (columns, rows) = scale.map_size(town)
  for row in 0..rows {
    for column in 0..columns {
      quarters = quarters_at(town, scale, column, row)
      if quarters.line((a, b) => district_of(plan, a) != district_of(plan, b)) is some(border) {
        frame.put(column, row, border, palette.ink(palette.border))
      } else if quarters.top_left is none {
        frame.put(column, row, ripple(column, row), palette.ink(palette.water))
      } else {
        frame.put(column, row, " ", Style { background: palette.land })
      }
    }
  }
}

fn ripple(column: Int, row: Int) -> Str {
  if (column + 2 * row) % 4 == 1 { "~" } else { " " }
}
