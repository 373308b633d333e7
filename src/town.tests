const pond = """
  1 2 3
  4 ~ 5
  ~ 6 7
  """

test "blocks are numbered in reading order, and water isn't a block" {
  town = Town.from_drawing(pond, 2)
  expect (town.columns, town.rows, town.population) == (3, 3, 28)
  expect town.block_at(2, 1) == 4 and town.blocks[4] == Block { column: 2, row: 1, residents: 5 }
  expect town.block_at(1, 1) is none and town.block_at(-1, 0) is none
}

test "blocks don't touch at a corner or across water" {
  town = Town.from_drawing(pond, 2)
  expect town.neighbors == [[1, 3], [0, 2], [1, 4], [0], [2, 6], [6], [4, 5]]
}
