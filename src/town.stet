// The geography of a town: its blocks, and how many people live on each. It has no votes, so code
// that's given only a Town can't be swayed by them.

// A block's position in `Town.blocks`.
pub type BlockId = Size

pub type DistrictCount = u8 where it >= 1

pub data Block { column: u8, row: u8, residents: u16 }

// Blocks touch if they share a side. Meeting at a corner isn't enough.
pub fn Block.touches(self, other: Block) -> Bool {
  claim result == share_a_side(self, other)

  (Int(@column) - other.column).abs() + (Int(@row) - other.row).abs() == 1
}

spec fn share_a_side(a: Block, b: Block) -> Bool {
  (a.row == b.row and (a.column == b.column + 1 or b.column == a.column + 1))
    or (a.column == b.column and (a.row == b.row + 1 or b.row == a.row + 1))
}

pub type Town {
  pub readonly blocks: List<Block>,
  // For each block, the blocks that touch it.
  pub readonly neighbors: List<List<BlockId>>,
  pub readonly population: Int,
  pub readonly district_count: DistrictCount,
  pub readonly columns: Size,
  pub readonly rows: Size,
  ids_by_place: Map<(Int, Int), BlockId>,
}
  claim @population == @blocks.sum(block => Int(block.residents))
  claim @neighbors.size == @blocks.size
  claim every id, others in @neighbors {
    every other in others {
      other < @blocks.size and share_a_side(@blocks[id], @blocks[other])
    }
  }

  // No neighbor is left out, or listed twice.
  claim every id, others in @neighbors {
    others == ids_touching(@blocks, @blocks[id], @blocks.size)
  }

// Those of the first `count` blocks that share a side with this one.
pub spec fn ids_touching(blocks: [Block], block: Block, count: Int) -> [Int] {
  range_list(0, count).filter(id => blocks.get(id) is some(other) and share_a_side(block, other))
}

pub spec fn Town.are_neighbors(self, a: Int, b: Int) -> Bool {
  0 <= a < @blocks.size and 0 <= b < @blocks.size and share_a_side(@blocks[a], @blocks[b])
}

// The drawing has a line for each row of the town, and a word for each place in the row. That's the
// number of residents on a block, or ~ for water.
pub fn Town.from_drawing(drawing: Str, district_count: DistrictCount) -> Town {
  var blocks = List<Block>(), ids_by_place = Map<(Int, Int), BlockId>(), columns = 0
  for row, line in drawing.lines() {
    for column, word in line.words().list() {
      columns = max(columns, column + 1)
      if word == water { continue }
      ids_by_place[(column, row)] = blocks.size
      blocks.push(Block { column: u8(column), row: u8(row), residents: u16(number_in(word)) })
    }
  }

  neighbors = blocks.map(block => blocks_touching(blocks, block))
  population = blocks.sum(block => Int(block.residents))
  rows = drawing.lines().size
  Town { blocks, neighbors, population, district_count, columns, rows, ids_by_place }
}

// Reads another drawing of the town, and returns its word for each block.
pub fn Town.words_in(self, drawing: Str) -> List<Text> {
  rows = drawing.lines().map(line => line.words().map(word => copy word))
  @blocks.map(block => rows[block.row][block.column])
}

pub fn Town.numbers_in(self, drawing: Str) -> List<Int> {
  @words_in(drawing).map(word => number_in(word))
}

const water = "~"

// Drawings are part of the program, so a mistake in one is a bug.
fn number_in(word: Str) -> Int {
  word.to_int() else panic("a drawing has {word} for a number")
}

fn blocks_touching(blocks: [Block], block: Block) -> List<BlockId> {
  claim every id in result { id < blocks.size and share_a_side(block, blocks[id]) }
  claim result == ids_touching(blocks, block, blocks.size)

  var ids = List<BlockId>()
  for id, other in blocks {
    if block.touches(other) { ids.push(id) }
  }

  ids
}

// Returns none for water, and for a place outside the town.
pub fn Town.block_at(self, column: Int, row: Int) -> BlockId? { @ids_by_place.get((column, row)) }
