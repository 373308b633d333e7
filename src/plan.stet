// A plan divides a town into districts. Any code may propose one, but a Plan can only come from the
// check in this module, so every Plan keeps the rules below.
import ./town { BlockId, Town, ids_touching }

// Districts are numbered from 0.
pub type District = Size

// How far a district's population may be from an equal share.
pub const tolerance_percent = 5

pub type Plan { pub readonly town: Frozen<Town>, pub readonly districts: List<District> }
  // Each block belongs to exactly one district.
  claim @districts.size == @town.blocks.size
  claim every district in @districts { district < @town.district_count }

  // Every district is within the population tolerance.
  claim every district in 0..@town.district_count {
    is_within_tolerance(@town, @districts, district)
  }

  // Every district is in one piece.
  claim every from in 0..@districts.size {
    every to in 0..@districts.size {
      if @districts[from] == @districts[to] { can_walk(@town, @districts, from, to) }
    }
  }

spec fn is_within_tolerance(town: Town, districts: [District], district: Int) -> Bool {
  everyone = town.blocks.sum(block => Int(block.residents))
  scaled = residents_among(town, districts, district, districts.size) * town.district_count * 100
  (100 - tolerance_percent) * everyone <= scaled <= (100 + tolerance_percent) * everyone
}

// How many of a district's residents live on the town's first `count` blocks.
pub spec fn residents_among(town: Town, districts: [District], district: Int, count: Int) -> Int {
  range_list(0, count).sum(id => {
    if districts.get(id) == district and town.blocks.get(id) is some(block) {
      block.residents
    } else {
      0
    }
  })
}

// Whether someone can get from one block to the other without leaving the district.
spec fn can_walk(town: Town, districts: [District], from: Int, to: Int) -> Bool {
  any route: Route { is_route(town, districts, route, from, to) }
}

spec data Route { stops: List<Int> }

spec fn is_route(town: Town, districts: [District], route: Route, from: Int, to: Int) -> Bool {
  route.stops.size > 0
    and route.stops[0] == from
    and route.stops[route.stops.size - 1] == to
    and every i in 1..route.stops.size {
      is_step(town, districts, route.stops[i - 1], route.stops[i])
    }
}

spec fn is_step(town: Town, districts: [District], from: Int, to: Int) -> Bool {
  town.are_neighbors(from, to) and districts.get(from) == districts.get(to)
}

pub data StartingMap { name: Text, plan: Plan }

pub type Flaw = wrong_block_count | unknown_district | unfair_size(District) | in_pieces(District)

// Checks a proposal, which has a district for each block.
pub fn Plan.check(take town: Frozen<Town>, take districts: List<District>) -> Plan {
  claim if succeeds {
    identical(result.town, town) and result.districts == districts
  }

  if districts.size != town.blocks.size { fail Flaw.wrong_block_count }
  if districts.any(district => district >= town.district_count) { fail Flaw.unknown_district }

  for district in 0..town.district_count {
    invariant every from in 0..districts.size {
      every to in 0..districts.size {
        if districts[from] == districts[to] < district { can_walk(town, districts, from, to) }
      }
    }

    if not is_fair_size(town, residents_of(town, districts, district)) {
      fail Flaw.unfair_size(district)
    }

    if not is_connected(town, districts, district) { fail Flaw.in_pieces(district) }
  }

  Plan { town, districts }
}

// Reads a plan from a drawing of the town, whose districts are numbered from 1.
pub fn Plan.from_drawing(town: Frozen<Town>, drawing: Str) -> Plan {
  Plan.check(town, town.numbers_in(drawing).map(number => District(number - 1)))
}

pub fn is_fair_size(town: Town, residents: Int) -> Bool {
  gap = (residents * town.district_count - town.population).abs()
  gap * 100 <= tolerance_percent * town.population
}

pub fn Plan.residents(self, district: District) -> Int { residents_of(@town, @districts, district) }

fn residents_of(town: Town, districts: [District], district: District) -> Int {
  require districts.size == town.blocks.size

  claim result == residents_among(town, districts, district, districts.size)

  var total = 0
  for id, block in town.blocks {
    if districts[id] == district { total += block.residents }
  }

  total
}

// How many sides of blocks lie between different districts, among the town's first `count` blocks.
spec fn Plan.border_among(self, count: Int) -> Int {
  range_list(0, count).sum(block => {
    ids_touching(@town.blocks, @town.blocks[block], @town.blocks.size)
      .count(other => other < block and @districts.get(other) != @districts.get(block))
  })
}

pub spec fn Plan.border(self) -> Int { @border_among(@districts.size) }

// How many sides of blocks lie between different districts. Shores don't count.
pub fn Plan.border_length(self) -> Int {
  claim result == @border()

  var length = 0
  for block, neighbors in @town.neighbors {
    invariant length == @border_among(block)

    length += neighbors.count(other => other < block and @districts[other] != @districts[block])
  }

  length
}

// Spreads out from one of the district's blocks, and sees whether that reaches them all.
fn is_connected(town: Town, districts: [District], district: District) -> Bool {
  require districts.size == town.blocks.size

  claim if result {
    every from in 0..districts.size {
      every to in 0..districts.size {
        if districts[from] == district and districts[to] == district {
          can_walk(town, districts, from, to)
        }
      }
    }
  }

  first = districts.find(district) else return true
  var is_reached = List.filled(districts.size, false), waiting: List<BlockId> = [first]
  is_reached[first] = true
  proof can_stay(town, districts, first)
  while waiting.pop() is some(block) {
    // Someone can walk between any two of the blocks reached so far.
    invariant is_reached.size == districts.size and are_linked(town, districts, is_reached)
    invariant every id in waiting {
      id < districts.size and is_reached[id] and districts[id] == district
    }

    for next in town.neighbors[block] {
      invariant is_reached.size == districts.size and are_linked(town, districts, is_reached)
      invariant every id in waiting {
        id < districts.size and is_reached[id] and districts[id] == district
      }

      if districts[next] != district or is_reached[next] { continue }
      proof stay_linked(town, districts, is_reached, block, next)
      is_reached[next] = true
      waiting.push(next)
    }
  }

  for id, owner in districts {
    if owner == district and not is_reached[id] { return false }
  }

  true
}

// Whether someone can walk between any two of the marked blocks.
spec fn are_linked(town: Town, districts: [District], marks: [Bool]) -> Bool {
  every from in 0..marks.size {
    every to in 0..marks.size {
      if marks[from] and marks[to] { can_walk(town, districts, from, to) }
    }
  }
}

proof fn can_stay(town: Town, districts: [District], block: Int) {
  claim can_walk(town, districts, block, block)

  prove is_route(town, districts, Route { stops: [block] }, block, block)
}

// A walk that ends at `block`, or begins there, can take in a block next to it.
proof fn can_extend(town: Town, districts: [District], far: Int, block: Int, next: Int) {
  require is_step(town, districts, block, next)

  claim if can_walk(town, districts, far, block) { can_walk(town, districts, far, next) }
  claim if can_walk(town, districts, block, far) { can_walk(town, districts, next, far) }

  prove every route: Route {
    if is_route(town, districts, route, far, block) { can_walk(town, districts, far, next) }
  } by {
    prove is_route(town, districts, Route { stops: route.stops + [next] }, far, next)
  }

  prove every route: Route {
    if is_route(town, districts, route, block, far) { can_walk(town, districts, next, far) }
  } by {
    prove is_route(town, districts, Route { stops: [next] + route.stops }, next, far)
  }
}

proof fn stay_linked(town: Town, districts: [District], marks: [Bool], block: Int, next: Int) {
  require 0 <= block < marks.size and 0 <= next < marks.size and marks[block]
  require are_linked(town, districts, marks) and is_step(town, districts, block, next)

  claim can_walk(town, districts, next, next)
  claim every far in 0..marks.size {
    if marks[far] {
      can_walk(town, districts, far, next) and can_walk(town, districts, next, far)
    }
  }

  can_stay(town, districts, next)
  prove every far in 0..marks.size {
    if marks[far] {
      can_walk(town, districts, far, next) and can_walk(town, districts, next, far)
    }
  } by {
    can_extend(town, districts, far, block, next)
  }
}
