// The figures by which a visitor can check that districts are fair-sized, and see who won each.
import ./election { Election, Party, Votes }
import ./plan { Plan, residents_among }
import ./town { Town }

pub data Figures { residents: Int, votes: Votes }

// Returns the figures of each district in turn.
pub fn of_districts(plan: Plan, election: Election) -> List<Figures> {
  // Each row has the residents and the votes of just that district's blocks.
  claim result.size == plan.town.district_count
  claim every district, row in result {
    row.residents == residents_among(plan.town, plan.districts, district, plan.districts.size)
      and row.votes.amber == election.cast_among(:amber, plan, district, plan.districts.size)
      and row.votes.teal == election.cast_among(:teal, plan, district, plan.districts.size)
  }

  // Nobody is left out, or counted twice.
  claim result.sum(row => row.residents) == plan.town.population
  claim result.sum(row => row.votes.amber) == election.cast_in_town(:amber)
  claim result.sum(row => row.votes.teal) == election.cast_in_town(:teal)

  proof residents_add_up(plan, plan.districts.size)
  proof votes_add_up(plan, election, :amber, plan.districts.size)
  proof votes_add_up(plan, election, :teal, plan.districts.size)
  List.filled_by(plan.town.district_count, district => Figures {
    residents: plan.residents(district),
    votes: election.in_district(plan, district),
  })
}

proof fn residents_add_up(plan: Plan, count: Int) {
  require 0 <= count <= plan.districts.size

  claim range_list(0, plan.town.district_count)
      .sum(district => residents_among(plan.town, plan.districts, district, count))
    == plan.town.blocks[..count].sum(block => Int(block.residents))

  if count > 0 {
    residents_add_up(plan, count - 1)
    sum_differs_at(
      range_list(0, plan.town.district_count),
      plan.districts[count - 1],
      district => residents_among(plan.town, plan.districts, district, count),
      district => residents_among(plan.town, plan.districts, district, count - 1),
    )
  }
}

proof fn votes_add_up(plan: Plan, election: Election, party: Party, count: Int) {
  require 0 <= count <= plan.districts.size

  claim range_list(0, plan.town.district_count)
      .sum(district => election.cast_among(party, plan, district, count))
    == range_list(0, count).sum(block => election.cast(party, block))

  if count > 0 {
    votes_add_up(plan, election, party, count - 1)
    sum_differs_at(
      range_list(0, plan.town.district_count),
      plan.districts[count - 1],
      district => election.cast_among(party, plan, district, count),
      district => election.cast_among(party, plan, district, count - 1),
    )
  }
}

// How far the residents are above or below an equal share, to the nearest tenth of a percent.
pub fn Figures.difference(self, town: Town) -> Text {
  excess = @residents * town.district_count - town.population
  tenths = (excess.abs() * 1000 + town.population / 2) / town.population
  sign = if tenths == 0 { "" } else if excess > 0 { "+" } else { "-" }
  "{sign}{tenths / 10}.{tenths % 10}%"
}
