import ./requirements { Requirements }

fn tally_of(maps: Size, favors_compact: Bool) -> Tally {
  var tally = Tally.new(Requirements { favors_compact }, 3, start_seats: 1)
  for _ in 1..maps { tally.add(2) }
  tally
}

test "the shelf keeps the largest sample for each set of requirements" {
  var shelf = Shelf.new()
  shelf.keep(tally_of(1, false))
  expect shelf.tallies.is_empty()

  for (maps, favors_compact) in [(5, false), (3, true), (4, false), (9, true)] {
    shelf.keep(tally_of(maps, favors_compact))
  }

  expect shelf.tallies == [tally_of(5, false), tally_of(9, true)]
}
