// One example of each result that has come up in a sample. It's the map with the shortest border,
// which is the hardest to dismiss.
import ./plan { Plan }
import ./town { DistrictCount }

// `seats` is the map's result, and `number` its place in the sample, where the starting map is 1.
pub data Example { plan: Plan, seats: Size, number: Size }

// It has one place for each result, so it stays small however large the sample grows.
pub type Gallery { pub readonly by_seats: List<Example?> }

pub fn Gallery.new(district_count: DistrictCount) -> Gallery {
  Gallery { by_seats: List.filled(Int(district_count) + 1, none) }
}

// Of two maps whose borders are as short, the one that was offered first stays.
pub fn Gallery.offer(edit self, plan: Plan, seats: Size, number: Size) {
  require seats < @by_seats.size

  claim @by_seats.size == old @by_seats.size
  claim every at, kept in @by_seats {
    if at == seats and gives_way((old @by_seats)[at], plan) {
      identical(kept, Example { plan, seats, number })
    } else {
      identical(kept, (old @by_seats)[at])
    }
  }

  if @by_seats[seats] is some(kept) and kept.plan.border_length() <= plan.border_length() { return }
  @by_seats[seats] = Example { plan, seats, number }
}

pub spec fn gives_way(kept: Example?, plan: Plan) -> Bool {
  example = kept else return true
  plan.border() < example.plan.border()
}

// Returns none if that result hasn't come up.
pub fn Gallery.example(self, seats: Size) -> read Example? {
  claim if seats < @by_seats.size { identical(result, @by_seats[seats]) } else { result is none }

  try @by_seats.get(seats)
}

// Returns the first example and the last, in order of seats.
pub fn Gallery.extremes(self) -> (Example, Example)? {
  claim if result is some((first, last)) {
    any low in 0..@by_seats.size {
      any high in 0..@by_seats.size {
        identical(@by_seats[low], first)
          and identical(@by_seats[high], last)
          and every seats, kept in @by_seats { kept is none or low <= seats <= high }
      }
    }
  }

  fewest = try @by_seats.find_where(kept => kept is not none)
  most = try @by_seats.find_last_where(kept => kept is not none)
  (try @by_seats[fewest], try @by_seats[most])
}
