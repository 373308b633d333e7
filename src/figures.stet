// The figures by which a visitor can check that districts are fair-sized, and see who won each.
import ./election { Election, Votes }
import ./plan { Plan }
import ./town { Town }

pub data Figures { residents: Int, votes: Votes }

// Returns the figures of each district in turn.
pub fn of_districts(plan: Plan, election: Election) -> List<Figures> {
  List.filled_by(plan.town.district_count, district => Figures {
    residents: plan.residents(district),
    votes: election.in_district(plan, district),
  })
}

// How far the residents are above or below an equal share, to the nearest tenth of a percent.
pub fn Figures.difference(self, town: Town) -> Text {
  excess = @residents * town.district_count - town.population
  tenths = (excess.abs() * 1000 + town.population / 2) / town.population
  sign = if tenths == 0 { "" } else if excess > 0 { "+" } else { "-" }
  "{sign}{tenths / 10}.{tenths % 10}%"
}
