import ./small_towns { square_plan }

fn of_pairs(pairs: [(Size, Size)]) -> Election {
  Election.new(pairs.map(((amber, teal)) => Votes { amber, teal }))
}

test "the same votes turn out differently under different lines" {
  election = of_pairs([(8, 2), (8, 2), (3, 7), (3, 7)])
  expect election.in_town() == Votes { amber: 22, teal: 18 }
  expect election.winners(square_plan("1 1\n2 2")) == [:amber, :teal]
  expect election.amber_seats(square_plan("1 1\n2 2")) == 1
  expect election.amber_seats(square_plan("1 2\n1 2")) == 2
}

test "nobody wins a tied district" {
  election = of_pairs([(6, 4), (4, 6), (5, 5), (5, 4)])
  expect election.winners(square_plan("1 1\n2 2")) == [none, :amber]
  expect election.amber_seats(square_plan("1 1\n2 2")) == 1
}
