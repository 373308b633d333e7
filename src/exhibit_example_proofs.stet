// What makes an example the right one, and the proof that it stays so as a sample grows.
part of exhibit

spec fn has_result(plan: Plan, seats: Int, election: Election) -> Bool {
  election.amber_majorities(plan, plan.town.district_count) == seats
}

// An example is the visited map that has its number, and it has its result. No other map with that
// result has a shorter border, and no earlier one has a border that's as short.
spec fn is_right_example(kept: Example?, seats: Int, visited: [Plan], election: Election) -> Bool {
  opaque

  example = kept else return every plan in visited { not has_result(plan, seats, election) }
  1 <= example.number <= visited.size
    and identical(example.plan, visited[example.number - 1])
    and example.seats == seats
    and has_result(example.plan, seats, election)
    and every at, plan in visited {
      if has_result(plan, seats, election) {
        if at < example.number - 1 {
          plan.border() > example.plan.border()
        } else {
          plan.border() >= example.plan.border()
        }
      }
    }
}

// What a gallery does with one more map keeps each example right.
proof fn stays_right(
  before: Example?,
  after: Example?,
  seats: Int,
  visited: [Plan],
  plan: Plan,
  election: Election,
) {
  require is_right_example(before, seats, visited, election)
  require if has_result(plan, seats, election) and gives_way(before, plan) {
    after is some(example)
      and identical(example.plan, plan)
      and example.seats == seats
      and example.number == visited.size + 1
  } else {
    identical(after, before)
  }

  claim is_right_example(after, seats, visited + [plan], election)
}
