import ./small_towns { every_plan, square, square_plan }

test "a plan needs one district for each block" {
  town = square(2, districts: 2)
  expect Plan.check(town, [0, 0, 1, 1]).residents(1) == 20
  expect Plan.check(town, [0, 0, 1]) fails :wrong_block_count
  expect Plan.check(town, [0, 0, 1, 2]) fails :unknown_district
}

test "a district can't be empty, or joined only at a corner or across water" {
  expect square_plan("2 2\n2 2") fails :unfair_size(0)
  expect square_plan("1 2\n2 1") fails :in_pieces(0)

  banks = Frozen.of(Town.from_drawing("10 ~ 10\n10 ~ 10", 2))
  expect Plan.from_drawing(banks, "1 ~ 1\n2 ~ 2") fails :in_pieces(0)
  expect Plan.from_drawing(banks, "1 ~ 2\n1 ~ 2").districts == [0, 1, 0, 1]
}

fn district_per_block(residents: Str) -> Plan {
  Plan.from_drawing(Frozen.of(Town.from_drawing(residents, 3)), "1 2 3")
}

test "5% over or under is allowed, and one resident more isn't" {
  expect district_per_block("1050 1000 950").residents(0) == 1050
  expect district_per_block("1051 975 974") fails :unfair_size(0)
  expect district_per_block("1025 1026 949") fails :unfair_size(2)
}

// These counts are known from the literature, as OEIS A172477 and A167242.
test "the check accepts exactly as many ways to divide a square as there are" {
  expect every_plan(square(3, districts: 3)).size == 10
  expect every_plan(square(4, districts: 2)).size == 70
}

test "a border's length is the sides between districts, without the shores" {
  expect square_plan("1 1\n2 2").border_length() == 2
  expect square_plan("1 1 2\n1 2 2\n3 3 3", districts: 3).border_length() == 6

  banks = Frozen.of(Town.from_drawing("10 ~ 10\n10 ~ 10", 2))
  expect Plan.from_drawing(banks, "1 ~ 2\n1 ~ 2").border_length() == 0
}
