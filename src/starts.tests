import ./requirements { Neighborhood }
import ./small_towns { square_plan }

fn two_starts() -> Starts {
  Starts(["First", "Second"].map(name => StartingMap { name, plan: square_plan("1 1\n2 2") }))
}

fn names_in_turn(take starts: Starts) -> List<Text> {
  var names = List<Text>()
  for _ in 0..4 {
    names.push(starts.map_in_use().name)
    starts = starts.with_next_chosen()
  }

  names
}

test "Yours comes after the town's maps, and another replaces it" {
  expect names_in_turn(two_starts()) == ["First", "Second", "First", "Second"]

  earlier = two_starts().with_yours_chosen(square_plan("1 2\n1 2")).with_next_chosen()
  starts = earlier.with_yours_chosen(square_plan("2 1\n2 1"))
  expect names_in_turn(starts) == ["Yours", "First", "Second", "Yours"]
  expect starts.map_in_use().plan.districts == [1, 0, 1, 0]
}

test "Yours gives way only while it splits the required neighborhood, and is kept" {
  top_row = Requirements { kept_whole: Neighborhood { name: "Top", blocks: [0, 1] } }
  rows = two_starts().with_yours_chosen(square_plan("2 2\n1 1"))
  expect rows.with_requirements(top_row).slot_in_use() is :yours

  columns = two_starts().with_yours_chosen(square_plan("1 2\n1 2"))
  expect columns.with_requirements(Requirements { favors_compact: true }).slot_in_use() is :yours

  barred = columns.with_requirements(top_row)
  expect names_in_turn(barred) == ["First", "Second", "First", "Second"]
  expect names_in_turn(barred.with_next_chosen().with_requirements(Requirements {}))
    == ["Second", "Yours", "First", "Second"]
  expect barred.with_requirements(Requirements {}).slot_in_use() is :yours

  second = columns.with_next_chosen().with_next_chosen()
  expect second.with_requirements(top_row).map_in_use().name == "Second"
}
