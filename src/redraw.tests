import random
import ./larkhaven
import ./requirements { Neighborhood }
import ./small_towns { every_plan, renumbered, square, square_plan, total_border }

// Returns the plans that follow `start`, one after another.
fn plans_after(
  start: Plan,
  count: Size,
  seed: Int,
  requirements: Requirements = Requirements {},
) -> List<Plan> {
  var rng = random.new(seed), current = start, plans = List<Plan>()
  for _ in 0..count {
    current = (find(current, requirements, edit rng) else panic("it found no new border")).plan
    plans.push(current)
  }

  plans
}

fn different_maps(plans: [Plan]) -> Set<List<District>> {
  Set.of(plans.map(each_plan => renumbered(each_plan.districts)))
}

test "each redraw in Larkhaven finds a new border" (seed: u32, favors_compact: Bool) {
  start = larkhaven.starting_maps()[seed % 3].plan
  var before = start
  for after in plans_after(start, 10, seed, Requirements { favors_compact }) {
    expect renumbered(after.districts) != renumbered(before.districts)
    before = after
  }
}

test "redrawing reaches every plan of a small town" {
  town = square(3, districts: 3)
  start = Plan.from_drawing(town, "1 1 1\n2 2 2\n3 3 3")
  expect different_maps(plans_after(start, 300, 1)) == every_plan(town)
}

// OEIS A172477 gives the count.
test "redrawing reaches all 117 ways to divide a square of 16 blocks into 4" {
  start = square_plan("1 2 3 4\n".repeat(4), districts: 4)
  expect different_maps(plans_after(start, 6000, 1)).size == 117
}

test "it gives up on a town that has only one plan" {
  var rng = random.new(1)
  street = Frozen.of(Town.from_drawing("5 5 5 5", 2))
  expect find(Plan.from_drawing(street, "1 1 2 2"), Requirements {}, edit rng) is none
  expect find(square_plan("1 1\n1 1", districts: 1), Requirements {}, edit rng) is none
}

test "favoring compact shapes shortens the borders, and the maps keep changing" {
  start = larkhaven.starting_maps()[0].plan
  usual = plans_after(start, 300, 1)
  compact = plans_after(start, 300, 1, Requirements { favors_compact: true })
  expect compact.sum(total_border) * 100 < usual.sum(total_border) * 85
  expect different_maps(compact).size > 250
}

fn is_split(plan: Plan, neighborhood: Neighborhood) -> Bool {
  Set.of(neighborhood.blocks.map(block => plan.districts[block])).size > 1
}

test "each neighborhood is split at times, unless it has to stay whole" {
  start = larkhaven.starting_maps()[each(0..3)].plan
  neighborhood = larkhaven.neighborhoods()[each(0..4)]
  expect plans_after(start, 60, 1).any(visited => is_split(visited, neighborhood))

  required = Requirements { favors_compact: each(false, true), kept_whole: neighborhood }
  expect required.allow(start)
  expect not plans_after(start, 60, 1, required).any(visited => is_split(visited, neighborhood))
}

test "keeping a neighborhood whole rules out no other plan of a small town" {
  town = square(4, districts: 2)
  start = Plan.from_drawing(town, "1 1 2 2\n".repeat(4))
  corner = Neighborhood { name: "Corner", blocks: [0, 1, 5] }

  // The most winding of these plans comes up about once in 3,000 redraws.
  reached = different_maps(plans_after(start, 20_000, 1, Requirements { kept_whole: corner }))
  expect reached == every_plan(town).filter(ids => ids[0] == ids[1] and ids[1] == ids[5])
}

test "by place, the borders found don't depend on how the districts are numbered" (
  seed: u32,
  favors_compact: Bool,
) {
  var rng = random.new(seed), numbers: List<District> = [0, 1, 2, 3, 4, 5, 6]
  rng.shuffle(edit numbers)
  plan = larkhaven.starting_maps()[seed % 3].plan
  twin = Plan.check(plan.town, plan.districts.map(district => numbers[district]))

  var twin_rng = copy rng
  requirements = Requirements {
    favors_compact,
    kept_whole: larkhaven.neighborhoods().get(seed % 5),
  }

  (some(found), some(twin_found)) = (
    find(plan, requirements, edit rng, :by_place),
    find(twin, requirements, edit twin_rng, :by_place),
  ) else panic("it found no new border")
  expect twin_found.plan.districts == found.plan.districts.map(district => numbers[district])
  expect twin_rng.next() == rng.next()
}
