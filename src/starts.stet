// The maps that a walk can begin from, and which of them is chosen.
import ./plan { Plan, StartingMap }
import ./redraw { PairOrder }
import ./requirements { Requirements, keeps_whole }

pub type Starts {
  pub readonly from_town: List<StartingMap>,
  // The map that the visitor last took from the screen. It comes after the town's.
  pub readonly yours: StartingMap? = none,
  // The position of the map that the visitor chose. No requirement changes it.
  pub readonly choice: Size = 0,
  // Unlike the town's maps, Yours may split the neighborhood that has to stay whole.
  pub readonly is_yours_barred: Bool = false,
} where from_town.size > 0 and choice < from_town.size + if yours is none { 0 } else { 1 }

pub fn Starts.new(take from_town: List<StartingMap>) -> Starts {
  require not from_town.is_empty()

  Starts { from_town }
}

// Whether the visitor chose Yours, and the town's first map is the start in its place.
pub fn Starts.has_stand_in(self) -> Bool { @choice == @from_town.size and @is_yours_barred }

// Where the map that's the start now comes in the order.
pub fn Starts.position(self) -> Size {
  if @has_stand_in() { 0 } else { @choice }
}

pub fn Starts.is_at_yours(self) -> Bool { @position() == @from_town.size }

pub fn Starts.current(self) -> read StartingMap {
  if @is_at_yours() and @yours is some(yours) { yours } else { @from_town[@position()] }
}

pub spec fn Starts.has_chosen(self, map: StartingMap) -> Bool {
  identical(if @choice == @from_town.size { @yours } else { @from_town.get(@choice) }, some(map))
}

// The same map can be taken with its districts numbered in different ways, and a seed has to draw
// the same maps from each. The town's maps have just one numbering, which their seeds rely on.
pub fn Starts.pair_order(self) -> PairOrder {
  if @is_at_yours() { :by_place } else { :by_number }
}

// Whether the next map would be Yours, if that weren't barred.
pub fn Starts.next_skips_yours(self) -> Bool {
  @is_yours_barred and @position() == @from_town.size - 1
}

// Chooses the map after the one that's the start now, or the first after the last.
pub fn Starts.next(self) -> Starts {
  claim not result.has_stand_in()
  claim if @is_at_yours()
      or ((@yours is none or @is_yours_barred) and @position() == @from_town.size - 1) {
    result.choice == 0
  } else {
    result.choice == @position() + 1
  }

  count = @from_town.size + if @yours is none or @is_yours_barred { 0 } else { 1 }
  Starts { ..self, choice: (@position() + 1) % count }
}

// Chooses this plan as Yours, in place of any earlier one.
pub fn Starts.with_yours(self, take plan: Plan) -> Starts {
  Starts {
    ..self,
    yours: StartingMap { name: "Yours", plan },
    choice: @from_town.size,
    is_yours_barred: false,
  }
}

// Bars Yours if it doesn't meet these requirements, and lets it back if it does.
pub fn Starts.allowed_by(self, requirements: Requirements) -> Starts {
  claim result.is_in_step_with(requirements) and result.choice == @choice
  claim result.position()
    == if @choice == @from_town.size and result.is_yours_barred { 0 } else { @choice }

  Starts { ..self, is_yours_barred: @yours is some(yours) and not requirements.allow(yours.plan) }
}

// Yours is never the start of a walk that it's unfit for, and gives way at no other time.
pub spec fn Starts.is_in_step_with(self, requirements: Requirements) -> Bool {
  @is_yours_barred
    == (@yours is some(yours) and not keeps_whole(yours.plan, requirements.kept_whole))
}
