// How Larkhaven voted.
import ./election { Election, Votes }
import ./larkhaven

const turnout_percent = 75

const amber_percent = """
   ~  ~  ~ 47 58 52 54 58 70 49  ~  ~ 69 75 74 56
   ~ 55 53 54 60 58 57 56 64 63 53 57 70 77 74 60
  53 54 54 56 49 50 41 43 50 62 72 67 59 52 36 50
  47 46 46 48 53 41 35 28 32 48  ~  ~ 49 38 38 43
  45 51 55 53 58 57 45 27 23 42  ~  ~ 53 43 47 44
  54 51 56 50 52 59 70 57 49 52 53 50 52 46 51 44
   ~ 37 47 46 43 48 53 51 53 43 55 54 47 51 55 55
   ~  ~  ~ 41 43 47 52 51 50 51 54 47 61 68  ~  ~
   ~  ~  ~  ~  ~ 51 47 48 49 48 55 48  ~  ~  ~  ~
  """

pub fn votes() -> Election {
  town = larkhaven.geography()
  percents = town.numbers_in(amber_percent)
  Election.new(List.filled_by(town.blocks.size, block => {
    voters = Int(town.blocks[block].residents) * turnout_percent / 100
    amber = voters * percents[block] / 100
    Votes { amber, teal: voters - amber }
  }))
}

test "the town is closely divided, and each starting map has a different result" {
  election = votes()
  expect election.in_town() == Votes { amber: 7944, teal: 7762 }
  expect larkhaven.starting_maps().map(start => election.amber_seats(start.plan)) == [3, 4, 2]
}
