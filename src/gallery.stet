// One example of each result that has come up in a sample. It's the map with the shortest border,
// which is the hardest to dismiss.
import ./plan { Plan }
import ./town { DistrictCount }

// `seats` is the map's result, and `number` its place in the sample, where the starting map is 1.
pub data Example { plan: Plan, seats: Size, number: Size }

// It has one place for each result, so it stays small however large the sample grows.
pub type Gallery { pub readonly by_seats: List<Example?> }

pub fn Gallery.new(district_count: DistrictCount) -> Gallery {
  Gallery { by_seats: List.filled(Int(district_count) + 1, none) }
}

// Of two maps whose borders are as short, the one that was offered first stays.
pub fn Gallery.offer(edit self, plan: Plan, seats: Size, number: Size) {
  require seats < @by_seats.size

  if @by_seats[seats] is some(kept) and kept.plan.border_length() <= plan.border_length() { return }
  @by_seats[seats] = Example { plan, seats, number }
}

// Returns none if that result hasn't come up.
pub fn Gallery.example(self, seats: Size) -> read Example? { try @by_seats.get(seats) }

// Returns the examples of Amber's fewest seats and of its most, which may be the same one.
pub fn Gallery.extremes(self) -> (Example, Example)? {
  fewest = try @by_seats.find_where(kept => kept is not none)
  most = try @by_seats.find_last_where(kept => kept is not none)
  (try @by_seats[fewest], try @by_seats[most])
}
