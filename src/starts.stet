// The maps that a walk can begin from. One of them is *chosen*, by the visitor, and one is *in use*
// as the start. They're the same map, except while Yours is chosen and splits the neighborhood that
// has to stay whole. The town's first map then *stands in* for it.
import ./plan { Plan, StartingMap }
import ./redraw { PairOrder }
import ./requirements { Requirements, keeps_whole }

// Names a starting map. The town's are named by their position.
pub type Slot = town(Size) | yours

const first_slot: Slot = :town(0)
const stand_in = first_slot

pub type Starts {
  pub readonly from_town: List<StartingMap>,
  // The map that the visitor last took from the screen.
  pub readonly yours: StartingMap? = none,
  // No requirement changes the visitor's choice.
  pub readonly chosen_slot: Slot = first_slot,
  // Unlike the town's maps, Yours may split the neighborhood that has to stay whole.
  pub readonly is_yours_barred: Bool = false,
}
  where from_town.size > 0 and match chosen_slot {
    :town(position) => position < from_town.size
    :yours => yours is not none
  }

pub fn Starts.new(take from_town: List<StartingMap>) -> Starts {
  require not from_town.is_empty()

  Starts { from_town }
}

pub spec fn Starts.is_chosen(self, map: StartingMap) -> Bool {
  match @chosen_slot {
    :town(position) => identical(@from_town.get(position), some(map))
    :yours => identical(@yours, some(map))
  }
}

pub fn Starts.is_stand_in_used(self) -> Bool { @chosen_slot is :yours and @is_yours_barred }

pub fn Starts.slot_in_use(self) -> Slot {
  if @is_stand_in_used() { stand_in } else { @chosen_slot }
}

pub fn Starts.map_in_use(self) -> read StartingMap {
  claim never panics

  match @slot_in_use() {
    :town(position) => @from_town[position]
    :yours => @yours else panic("Yours is chosen, but no map was taken")
  }
}

// The same map can be taken with its districts numbered in different ways, and a seed has to draw
// the same maps from each. The town's maps have just one numbering, which their seeds rely on.
pub fn Starts.pair_order(self) -> PairOrder {
  if @slot_in_use() is :yours { :by_place } else { :by_number }
}

// The maps go round in this order: the town's, and then Yours if there is one.
fn Starts.next_slot(self) -> Slot {
  match @slot_in_use() {
    :town(position) if position + 1 < @from_town.size => :town(position + 1)
    :town(_) if @yours is not none => :yours
    :town(_) | :yours => first_slot
  }
}

// Whether the next map would be Yours, if that weren't barred.
pub fn Starts.next_skips_yours(self) -> Bool { @next_slot() is :yours and @is_yours_barred }

// Chooses the map after the one that's in use, or the first after the last.
pub fn Starts.with_next_chosen(self) -> Starts {
  claim not result.is_stand_in_used()
  claim match @slot_in_use() {
    :yours => result.chosen_slot is :town(0)
    :town(position) if position < @from_town.size - 1 => result.chosen_slot == :town(position + 1)
    :town(_) if @yours is none or @is_yours_barred => result.chosen_slot is :town(0)
    :town(_) => result.chosen_slot is :yours
  }

  Starts { ..self, chosen_slot: if @next_skips_yours() { first_slot } else { @next_slot() } }
}

// Chooses this plan as Yours, in place of any earlier one.
pub fn Starts.with_yours_chosen(self, take plan: Plan) -> Starts {
  Starts {
    ..self,
    yours: StartingMap { name: "Yours", plan },
    chosen_slot: :yours,
    is_yours_barred: false,
  }
}

// Bars Yours if it doesn't meet these requirements, and lets it back if it does.
pub fn Starts.with_requirements(self, requirements: Requirements) -> Starts {
  claim result.is_in_step_with(requirements) and result.chosen_slot == @chosen_slot
  claim if @chosen_slot is :yours and result.is_yours_barred {
    result.slot_in_use() is :town(0)
  } else {
    result.slot_in_use() == @chosen_slot
  }

  Starts { ..self, is_yours_barred: @yours is some(yours) and not requirements.allow(yours.plan) }
}

// Yours is never the start of a walk that it's unfit for, and gives way at no other time.
pub spec fn Starts.is_in_step_with(self, requirements: Requirements) -> Bool {
  @is_yours_barred
    == (@yours is some(yours) and not keeps_whole(yours.plan, requirements.kept_whole))
}
