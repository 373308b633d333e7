// Draws a plan. Each block takes a rectangle of cells, and shares its outermost cells with the
// blocks around it, which is where borders go.
import extra/term_ui as ui
import extra/tui { Color, Frame, Style }
import ./election { Election, Votes }
import ./exhibit { Exhibit }
import ./palette { Palette }
import ./party_view { mark_glyph }
import ./plan { District, Plan }
import ./requirements { Requirements }
import ./town { Block, BlockId, Town }
import ./walk { Stage }

// How many cells it is from one block to the next.
pub data Scale { across: Int, down: Int }

// Largest first. A cell is about twice as tall as it's wide, so these keep blocks roughly square.
const scales = [
  Scale { across: 10, down: 5 },
  Scale { across: 8, down: 4 },
  Scale { across: 6, down: 3 },
  Scale { across: 5, down: 3 },
  Scale { across: 4, down: 2 },
  Scale { across: 3, down: 2 },
]

// For two maps side by side. A block has room for its mark, and none for a letter.
pub const narrow_scale = Scale { across: 2, down: 2 }

// Returns the columns and rows that the map takes.
pub fn Scale.map_size(self, town: Town) -> (Size, Size) {
  (town.columns * @across + 1, town.rows * @down + 1)
}

fn Scale.is_center(self, column: Int, row: Int) -> Bool {
  column % @across == @across / 2 and row % @down == @down / 2
}

pub fn largest_scale(town: Town, columns: Int, rows: Int) -> Scale? {
  scales.first_where(scale => {
    (width, height) = scale.map_size(town)
    width <= columns and height <= rows
  })
}

// The blocks under the four quarters of a cell. They differ only where a border could run.
data Quarters {
  top_left: BlockId?,
  top_right: BlockId?,
  bottom_left: BlockId?,
  bottom_right: BlockId?,
}

fn quarters_at(town: Town, scale: Scale, column: Int, row: Int) -> Quarters {
  (left, right) = ((column - 1).floor_div(scale.across), column / scale.across)
  (top, bottom) = ((row - 1).floor_div(scale.down), row / scale.down)
  Quarters {
    top_left: town.block_at(left, top),
    top_right: town.block_at(right, top),
    bottom_left: town.block_at(left, bottom),
    bottom_right: town.block_at(right, bottom),
  }
}

// Returns the line that separates the quarters that are apart, or none if they're all together.
fn Quarters.line(self, are_apart: fn(BlockId?, BlockId?) -> Bool) -> Str? {
  line_glyph(
    up: are_apart(@top_left, @top_right),
    down: are_apart(@bottom_left, @bottom_right),
    left: are_apart(@top_left, @bottom_left),
    right: are_apart(@top_right, @bottom_right),
  )
}

table line_glyph(up: Bool, down: Bool, left: Bool, right: Bool) -> Str? {
  false | false | false | false => none
  _     | _     | false | false => "│"
  false | false | _     | _     => "─"
  false | true  | false | true  => "╭"
  false | true  | true  | false => "╮"
  true  | false | false | true  => "╰"
  true  | false | true  | false => "╯"
  true  | true  | false | true  => "├"
  true  | true  | true  | false => "┤"
  false | true  | true  | true  => "┬"
  true  | false | true  | true  => "┴"
  true  | true  | true  | true  => "┼"
}

data Scene {
  plan: read Plan,
  stage: Stage,
  election: read Election,
  requirements: read Requirements,
  colors: Palette,
  has_letters: Bool = false,
}

// Returns none for water. Two districts that have merged count as the first of them.
fn Scene.region_of(self, block: BlockId?) -> District? {
  district = @plan.districts[try block]
  if @stage is :merged(found) and found.pair.has(district) { found.pair.first } else { district }
}

fn Scene.is_fresh_border(self, a: BlockId?, b: BlockId?) -> Bool {
  :split(pair) = @stage else return false
  (some(one), some(other)) = (@region_of(a), @region_of(b)) else return false
  one != other and pair.has(one) and pair.has(other)
}

// Returns the color of each district, which shows who wins it.
fn Scene.fills(self) -> List<Color> {
  var fills = @election.winners(@plan).map(winner => @colors.fill(winner))
  if @stage is :merged(found) { fills[found.pair.first] = @colors.merged }
  fills
}

// Shows one of the exhibit's maps, in an element that's just as wide.
pub fn show(
  state: Exhibit,
  plan: Plan,
  scale: Scale,
  colors: Palette,
  stage: Stage = :settled,
  has_letters: Bool = false,
) {
  requirements = state.walk.requirements
  scene = Scene { plan, stage, election: state.election, requirements, colors, has_letters }
  (width, _) = scale.map_size(plan.town)
  ui.canvas(width: :fixed(width), (edit frame) => draw(edit frame, scene, scale))
}

fn draw(edit frame: Frame, scene: Scene, scale: Scale) {
  town = scene.plan.town
  fills = scene.fills()
  (columns, rows) = scale.map_size(town)
  for row in 0..rows {
    for column in 0..columns {
      quarters = quarters_at(town, scale, column, row)
      if border_at(scene, quarters) is some((line, style)) {
        frame.put(column, row, line, style)
      } else if quarters.top_left is some(block) and scene.region_of(block) is some(region) {
        (glyph, color) = if scale.is_center(column, row) {
          mark(scene.election.in_block(block), scene.colors)
        } else {
          ground(scene, quarters)
        }

        frame.put(column, row, glyph, Style { color, background: fills[region] })
      } else {
        frame.put(column, row, ripple(column, row), palette.ink(palette.water))
      }
    }
  }

  if scene.has_letters { draw_letters(edit frame, scene, scale) }
}

pub fn letter(district: District) -> Text { "{Char(u8(Int('A') + district))}" }

// Each goes just after a mark. That cell is inside the mark's block, so no border runs through it.
fn draw_letters(edit frame: Frame, scene: Scene, scale: Scale) {
  require scale.across >= 3

  for district in 0..scene.plan.town.district_count {
    block = scene.lettered_block(district)
    column = block.column * scale.across + scale.across / 2 + 1
    row = block.row * scale.down + scale.down / 2
    frame.put(column, row, letter(district), palette.letter())
  }
}

// Returns the block that's nearest the district's middle, of those that aren't shaded. It depends
// on no other district, so a letter stays put until its own is redrawn.
fn Scene.lettered_block(self, district: District) -> Block {
  var members = List<(BlockId, Block)>()
  for id, block in @plan.town.blocks {
    if @plan.districts[id] == district { members.push((id, block)) }
  }

  (_, nearest) = members.min_by(((id, block)) => {
    (@requirements.protects(id), members.sum(((_, other)) => squared_distance(block, other)))
  }) else panic("a district has no blocks")

  nearest
}

fn squared_distance(a: Block, b: Block) -> Int {
  (Int(a.column) - b.column).pow(2) + (Int(a.row) - b.row).pow(2)
}

fn border_at(scene: Scene, quarters: Quarters) -> (Str, Style)? {
  line = try quarters.line((a, b) => scene.region_of(a) != scene.region_of(b))
  is_fresh = quarters.line((a, b) => scene.is_fresh_border(a, b)) is not none
  (line, if is_fresh { scene.colors.fresh_border() } else { palette.ink(palette.border) })
}

// The neighborhood that has to stay whole is shaded.
fn ground(scene: Scene, quarters: Quarters) -> (Str, Color) {
  is_shaded = [
    quarters.top_left,
    quarters.top_right,
    quarters.bottom_left,
    quarters.bottom_right,
  ].all(quarter => quarter is some(block) and scene.requirements.protects(block))
  (if is_shaded { "░" } else { " " }, scene.colors.shading)
}

// A party that leads a block by this many votes gets a large mark there.
const large_lead = 20

fn mark(votes: Votes, colors: Palette) -> (Str, Color) {
  is_large = (votes.amber - votes.teal).abs() >= large_lead
  (mark_glyph(votes.leader(), is_large), colors.mark(votes.leader()))
}

fn ripple(column: Int, row: Int) -> Str {
  if (column + 2 * row) % 4 == 1 { "~" } else { " " }
}
