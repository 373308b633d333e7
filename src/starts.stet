// The maps that a walk can begin from, and which of them is chosen.
import ./plan { Plan, StartingMap }
import ./redraw { PairOrder }
import ./requirements { Requirements, keeps_whole }

pub type Starts {
  pub readonly from_town: List<StartingMap>,
  // The map that the visitor last took from the screen. It comes after the town's.
  pub readonly yours: StartingMap? = none,
  pub readonly position: Size = 0,
} where from_town.size > 0 and position < from_town.size + if yours is none { 0 } else { 1 }

pub fn Starts.new(take from_town: List<StartingMap>) -> Starts {
  require not from_town.is_empty()

  Starts { from_town }
}

pub fn Starts.is_at_yours(self) -> Bool { @position == @from_town.size }

pub fn Starts.chosen(self) -> read StartingMap {
  if @is_at_yours() and @yours is some(yours) { yours } else { @from_town[@position] }
}

// The same map can be taken with its districts numbered in different ways, and a seed has to draw
// the same maps from each. The town's maps have just one numbering, which their seeds rely on.
pub fn Starts.pair_order(self) -> PairOrder {
  if @is_at_yours() { :by_place } else { :by_number }
}

// Chooses the next map, or the first after the last.
pub fn Starts.next(self) -> Starts {
  claim if @is_at_yours() or (@yours is none and @position == @from_town.size - 1) {
    result.position == 0
  } else {
    result.position == @position + 1
  }

  count = @from_town.size + if @yours is none { 0 } else { 1 }
  Starts { ..self, position: (@position + 1) % count }
}

// Chooses this plan as Yours, in place of any earlier one.
pub fn Starts.with_yours(self, take plan: Plan) -> Starts {
  Starts { ..self, yours: StartingMap { name: "Yours", plan }, position: @from_town.size }
}

// Unlike the town's maps, Yours may split a neighborhood. While that one has to stay whole, the
// town's first map is chosen in its place, and Yours is kept for later.
pub fn Starts.allowed_by(self, requirements: Requirements) -> Starts {
  // Yours is never left as the start of a walk that it's unfit for, and gives way at no other time.
  claim result.is_at_yours()
    == (@is_at_yours() and keeps_whole(@chosen().plan, requirements.kept_whole))
  claim result.position == if @is_at_yours() and not result.is_at_yours() { 0 } else { @position }

  is_barred = @is_at_yours() and not requirements.allow(@chosen().plan)
  Starts { ..self, position: if is_barred { 0 } else { @position } }
}
