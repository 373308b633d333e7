import ./requirements { Neighborhood }
import ./small_towns { square_plan }

fn two_starts() -> Starts {
  Starts(["First", "Second"].map(name => StartingMap { name, plan: square_plan("1 1\n2 2") }))
}

fn names_in_turn(take starts: Starts) -> List<Text> {
  var names = List<Text>()
  for _ in 0..4 {
    names.push(starts.current().name)
    starts = starts.next()
  }

  names
}

test "Yours comes after the town's maps, and another replaces it" {
  expect names_in_turn(two_starts()) == ["First", "Second", "First", "Second"]

  starts =
    two_starts().with_yours(square_plan("1 2\n1 2")).next().with_yours(square_plan("2 1\n2 1"))
  expect names_in_turn(starts) == ["Yours", "First", "Second", "Yours"]
  expect starts.current().plan.districts == [1, 0, 1, 0]
}

test "Yours gives way only while it splits the required neighborhood, and is kept" {
  top_row = Requirements { kept_whole: Neighborhood { name: "Top", blocks: [0, 1] } }
  expect two_starts().with_yours(square_plan("2 2\n1 1")).allowed_by(top_row).is_at_yours()

  columns = two_starts().with_yours(square_plan("1 2\n1 2"))
  expect columns.allowed_by(Requirements { favors_compact: true }).is_at_yours()
  expect names_in_turn(columns.allowed_by(top_row)) == ["First", "Second", "First", "Second"]
  expect names_in_turn(columns.allowed_by(top_row).next().allowed_by(Requirements {}))
    == ["Second", "Yours", "First", "Second"]
  expect columns.allowed_by(top_row).allowed_by(Requirements {}).is_at_yours()
  expect columns.next().next().allowed_by(top_row).current().name == "Second"
}
