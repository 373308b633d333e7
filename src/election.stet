// One election's votes, and who wins with them under a plan. Nothing changes an Election once it's
// made.
import ./plan { District, Plan }
import ./town { BlockId }

pub table Party | title: Str {
  amber         | "Amber"
  teal          | "Teal"
}

pub data Votes { amber: Size = 0, teal: Size = 0 }

// Nobody leads in a tie.
pub fn Votes.leader(self) -> Party? {
  if @amber > @teal { :amber } else if @teal > @amber { :teal } else { none }
}

pub type Election { by_block: List<Votes> }

pub fn Election.new(take by_block: List<Votes>) -> Election { Election { by_block } }

pub fn Election.in_block(self, block: BlockId) -> Votes { @by_block[block] }

pub fn Election.in_town(self) -> Votes {
  claim result.amber == @cast_in_town(:amber)
  claim result.teal == @cast_in_town(:teal)

  Votes { amber: @by_block.sum(votes => votes.amber), teal: @by_block.sum(votes => votes.teal) }
}

// A party's votes on one block.
pub spec fn Election.cast(self, party: Party, block: Int) -> Int {
  votes = @by_block.get(block) else return 0
  if party is :amber { votes.amber } else { votes.teal }
}

pub spec fn Election.cast_in_town(self, party: Party) -> Int {
  range_list(0, @by_block.size).sum(block => @cast(party, block))
}

// A party's votes in a district, among the town's first `count` blocks.
pub spec fn Election.cast_among(self, party: Party, plan: Plan, district: Int, count: Int) -> Int {
  range_list(0, count)
    .sum(block => if plan.districts.get(block) == district { @cast(party, block) } else { 0 })
}

// How many more votes Amber has than Teal in a district, among the town's first `count` blocks.
spec fn Election.amber_lead(self, plan: Plan, district: Int, count: Int) -> Int {
  range_list(0, count).sum(block => {
    if plan.districts.get(block) == district and @by_block.get(block) is some(votes) {
      votes.amber - votes.teal
    } else {
      0
    }
  })
}

pub fn Election.in_district(self, plan: Plan, district: District) -> Votes {
  require @by_block.size == plan.districts.size

  claim result.amber == @cast_among(:amber, plan, district, plan.districts.size)
  claim result.teal == @cast_among(:teal, plan, district, plan.districts.size)
  claim result.amber - result.teal == @amber_lead(plan, district, plan.districts.size)

  var total = Votes {}
  for block, votes in @by_block {
    invariant total.amber == @cast_among(:amber, plan, district, block)
    invariant total.teal == @cast_among(:teal, plan, district, block)

    if plan.districts[block] != district { continue }
    total.amber += votes.amber
    total.teal += votes.teal
  }

  total
}

pub fn Election.winner(self, plan: Plan, district: District) -> Party? {
  require @by_block.size == plan.districts.size

  claim (result == :amber) == (@amber_lead(plan, district, plan.districts.size) > 0)
  claim (result == :teal) == (@amber_lead(plan, district, plan.districts.size) < 0)

  @in_district(plan, district).leader()
}

// Returns the winner of each district in turn.
pub fn Election.winners(self, plan: Plan) -> List<Party?> {
  List.filled_by(plan.town.district_count, district => @winner(plan, district))
}

// How many of the first `count` districts give Amber more votes than Teal.
pub spec fn Election.amber_majorities(self, plan: Plan, count: Int) -> Int {
  range_list(0, count).count(district => @amber_lead(plan, district, plan.districts.size) > 0)
}

// This is a plan's result, as the chart counts it.
pub fn Election.amber_seats(self, plan: Plan) -> Size {
  claim result == @amber_majorities(plan, plan.town.district_count)

  var seats = 0
  for district in 0..plan.town.district_count {
    if @winner(plan, district) == :amber { seats += 1 }
  }

  seats
}
