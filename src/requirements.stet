// What a visitor asks of the maps, beyond the rules that every Plan keeps.
import ./plan { Plan }
import ./town { BlockId }

// Its blocks have to be in one piece.
pub data Neighborhood { name: Text, blocks: List<BlockId> }

pub data Requirements { favors_compact: Bool = false, kept_whole: Neighborhood? = none }

pub fn Requirements.title(self) -> Text {
  shape: Text = if @favors_compact { "Compact" } else { "Any shape" }
  if @kept_whole is some(neighborhood) { "{shape}, {neighborhood.name} whole" } else { shape }
}

// Whether the block is in the neighborhood that has to stay whole.
pub fn Requirements.protects(self, block: BlockId) -> Bool {
  @kept_whole is some(neighborhood) and neighborhood.blocks.has(block)
}

// Compactness is only a preference, so no plan falls short of it.
pub fn Requirements.allow(self, plan: Plan) -> Bool {
  claim result == keeps_whole(plan, @kept_whole)

  neighborhood = @kept_whole else return true
  first = neighborhood.blocks.first() else return true
  neighborhood.blocks.all(block => plan.districts[block] == plan.districts[first])
}

pub spec fn keeps_whole(plan: Plan, required: Neighborhood?) -> Bool {
  neighborhood = required else return true
  every one in neighborhood.blocks {
    every other in neighborhood.blocks { plan.districts.get(one) == plan.districts.get(other) }
  }
}
