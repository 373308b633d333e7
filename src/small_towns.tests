// Towns that are small enough for a test to try every way of dividing them.
import ./plan { District, Plan }
import ./town { DistrictCount, Town }

// Every block has ten residents.
pub fn square(side: Size, districts: DistrictCount) -> Frozen<Town> {
  Frozen.of(Town.from_drawing(("10 ".repeat(side) + "\n").repeat(side), districts))
}

// Reads a plan of a square that's as large as the drawing.
pub fn square_plan(drawing: Str, districts: DistrictCount = 2) -> Plan {
  Plan.from_drawing(square(drawing.lines().size, districts), drawing)
}

// Numbers districts in order of appearance, so that plans with the same borders compare equal.
pub fn renumbered(districts: [District]) -> List<District> {
  var order = List<District>()
  for district in districts { order.push_unique(district) }
  districts.filter_map(district => order.find(district))
}

// How many sides of blocks lie between two districts.
pub fn total_border(plan: Plan) -> Int {
  var sides = 0
  for block, neighbors in plan.town.neighbors {
    sides += neighbors.count(other => plan.districts[other] != plan.districts[block])
  }

  sides / 2
}

// Tries every assignment of blocks to districts, and keeps those that pass the check.
pub fn every_plan(town: Frozen<Town>) -> Set<List<District>> {
  var plans = Set<List<District>>()
  count = Int(town.district_count)

  // The last block can stay in district 0, since the numbering doesn't matter.
  for code in 0..count.pow(town.blocks.size - 1) {
    districts = List.filled_by(town.blocks.size, id => District(code / count.pow(id) % count))
    _ = Plan.check(town, districts) catch _ { continue }
    plans.add(renumbered(districts))
  }

  plans
}
