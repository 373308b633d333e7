// The geography of a town: its blocks, and how many people live on each. It has no votes, so code
// that's given only a Town can't be swayed by them.

// A block's position in `Town.blocks`.
pub type BlockId = Size

pub data Block { column: u8, row: u8, residents: u16 }

// Blocks touch if they share a side. Meeting at a corner isn't enough.
pub fn Block.touches(self, other: Block) -> Bool {
  (Int(@column) - other.column).abs() + (Int(@row) - other.row).abs() == 1
}

pub type Town {
  pub readonly blocks: List<Block>,
  // For each block, the blocks that touch it.
  pub readonly neighbors: List<List<BlockId>>,
  pub readonly columns: Size,
  pub readonly rows: Size,
  ids_by_place: Map<(Int, Int), BlockId>,
}

// The drawing has a line for each row of the town, and a word for each place in the row. That's the
// number of residents on a block, or ~ for water.
pub fn Town.from_drawing(drawing: Str) -> Town {
  var blocks = List<Block>(), ids_by_place = Map<(Int, Int), BlockId>(), columns = 0
  for row, line in drawing.lines() {
    for column, word in line.words().list() {
      columns = max(columns, column + 1)
      if word == water { continue }
      ids_by_place[(column, row)] = blocks.size
      blocks.push(Block { column: u8(column), row: u8(row), residents: u16(number_in(word)) })
    }
  }

  neighbors = blocks.map(block => blocks_touching(blocks, block))
  Town { blocks, neighbors, columns, rows: drawing.lines().size, ids_by_place }
}

const water = "~"

// Drawings are part of the program, so a mistake in one is a bug.
fn number_in(word: Str) -> Int {
  word.to_int() else panic("a drawing has {word} for a number")
}

fn blocks_touching(blocks: [Block], block: Block) -> List<BlockId> {
  var ids = List<BlockId>()
  for id, other in blocks {
    if block.touches(other) { ids.push(id) }
  }

  ids
}

// Returns none for water, and for a place outside the town.
pub fn Town.block_at(self, column: Int, row: Int) -> BlockId? { @ids_by_place.get((column, row)) }

pub fn Town.population(self) -> Int { @blocks.sum(block => Int(block.residents)) }
