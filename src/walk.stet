// An endless walk from plan to plan, taken in stages so that a visitor can follow it. A Walk holds
// everything that decides where lines are drawn.
import random { Rng }
import ./plan { Plan }
import ./redraw { Pair, PairOrder, Redraw, moves_only_within }
import ./requirements { Requirements, keeps_whole }

// While two districts are shown merged, the walk is still at the plan from before they merged.
pub type Stage = settled | merged(Redraw) | split(Pair)

pub type Walk {
  pub readonly requirements: Requirements,
  pub readonly plan: Plan,
  pub readonly stage: Stage = :settled,
  // Every plan that this walk has been at, in order.
  pub readonly visited: ProofOnly<List<Plan>>,
  // What `rng` began from.
  pub readonly seed: i128,
  rng: Rng,
  order: PairOrder,
}
  claim @visited.size > 0 and identical(@visited[@visited.size - 1], @plan)

  // No resident moves: every plan of the walk divides the very same town.
  claim every plan in @visited { identical(plan.town, @plan.town) }
  claim if @stage is :merged(found) { identical(found.plan.town, @plan.town) }

  // Only the two districts that are shown merged are about to change.
  claim if @stage is :merged(found) {
    moves_only_within(found.pair, @plan.districts, found.plan.districts)
  }

  // A required neighborhood is whole in every plan of the walk, and in the one that's coming.
  claim every plan in @visited { keeps_whole(plan, @requirements.kept_whole) }
  claim if @stage is :merged(found) { keeps_whole(found.plan, @requirements.kept_whole) }

pub fn Walk.new(
  take start: Plan,
  requirements: Requirements,
  seed: i128,
  order: PairOrder = :by_number,
) -> Walk {
  require requirements.allow(start)

  Walk {
    requirements,
    plan: start,
    visited: proof_only([start]),
    seed,
    rng: random.new(seed),
    order,
  }
}

// Begins another walk, which makes its own random choices. They follow from this walk's seed, and
// not from how far it has got, since that depends on when a key was pressed.
pub fn Walk.restart(edit self, take start: Plan, requirements: Requirements, order: PairOrder) {
  var seeds = random.new(@seed)
  self = Walk.new(start, requirements, seeds.next(), order)
}

// Moves on by one stage, and returns whether that arrived at the next plan.
pub fn Walk.advance(edit self) -> Bool {
  claim result == (old @stage is :merged(_))
  claim identical(@plan, if old @stage is :merged(found) { found.plan } else { old @plan })
  claim identical(@visited, if result { old @visited + [@plan] } else { old @visited })
  claim if old @stage is :merged(found) { @stage is :split(pair) and pair == found.pair }

  match @stage {
    :settled => if redraw.find(@plan, @requirements, edit @rng, @order) is some(found) {
      @stage = :merged(found)
    }
    :merged(found) => {
      (@plan, @stage) = (found.plan, :split(found.pair))
      @visited = proof_only(@visited + [@plan])
      return true
    }
    :split(_) => @stage = :settled
  }

  false
}

// Where the walk will be after some stages, which depends on nothing but the walk itself.
pub spec fn Walk.after(self, stages: Int) -> Walk {
  if stages <= 0 { self } else { advanced(@after(stages - 1)) }
}

fn advanced(take walk: Walk) -> Walk {
  _ = walk.advance()
  walk
}
