// The results of the maps that one walk has visited. A map's result is how many seats Amber wins.
import ./requirements { Requirements }
import ./town { DistrictCount }

// `counts[n]` is the number of maps on which Amber won n seats.
pub type Tally {
  pub readonly requirements: Requirements,
  pub readonly start_seats: Size,
  pub readonly counts: List<Size>,
}

// The starting map is the first one visited, so it's counted like any other.
pub fn Tally.new(
  requirements: Requirements,
  district_count: DistrictCount,
  start_seats: Size,
) -> Tally {
  require start_seats <= district_count

  var tally = Tally {
    requirements,
    start_seats,
    counts: List.filled(Int(district_count) + 1, Size(0)),
  }

  tally.add(start_seats)
  tally
}

pub fn Tally.add(edit self, seats: Size) {
  require seats < @counts.size

  @counts[seats] += 1
}

pub fn Tally.map_count(self) -> Size { @counts.sum() }

test "a tally begins with its starting map" {
  var tally = Tally.new(Requirements {}, 3, start_seats: 3)
  expect tally.counts == [0, 0, 0, 1]
  for seats in [0, 3, 2] { tally.add(seats) }
  expect tally.counts == [1, 0, 1, 2] and tally.map_count() == 4 and tally.start_seats == 3
}
