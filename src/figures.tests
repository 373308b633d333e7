import ./larkhaven
import ./larkhaven_votes

test "the figures of a starting map add up to the town's" {
  rows = of_districts(larkhaven.starting_maps()[each(0..3)].plan, larkhaven_votes.votes())
  expect rows.size == 7 and rows.sum(row => row.residents) == 21_000
  expect rows.sum(row => row.votes.amber) == 7944 and rows.sum(row => row.votes.teal) == 7762
}

test "a difference goes to the nearest tenth of a percent, and has no sign if that's zero" {
  town = larkhaven.geography()
  expect [2850, 2984, 2997, 2998, 2999, 3000, 3001, 3002, 3149].map(
    residents => Figures { residents, votes: Votes {} }.difference(town)
  ) == ["-5.0%", "-0.5%", "-0.1%", "-0.1%", "0.0%", "0.0%", "0.0%", "+0.1%", "+5.0%"]
}
