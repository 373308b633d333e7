// One change to a plan: two neighboring districts merge, and split again along a new border.
//
// The method is known as recombination. It joins the merged blocks with a random tree, and cuts a
// branch whose removal leaves two fair-sized parts. Both parts of a tree are in one piece.
import random { Rng }
import ./plan { District, Plan, is_fair_size }
import ./requirements { Requirements, keeps_whole }
import ./town { BlockId, Town }

// Some pairs have no other fair border, so the search has to give up on a pair, and on a plan.
const trees_per_pair = 64
const pairs_per_redraw = 40

// To favor compact shapes, it finds up to this many splits and takes the shortest border.
const splits_compared_for_compactness = 32

pub data Pair { first: District, second: District }

pub fn Pair.has(self, district: District) -> Bool { district == @first or district == @second }

// Which district of a pair comes first, which sways the random choices that follow. By place, it's
// the one that has the earlier block, so the borders found don't depend on the districts' numbers.
pub type PairOrder = by_number | by_place

// The pair that merged, and the plan after it split again.
pub data Redraw { pair: Pair, plan: Plan }

// Returns none if it found no new border this time. `plan` has to meet the requirements already.
pub fn find(
  plan: Plan,
  requirements: Requirements,
  edit rng: Rng,
  order: PairOrder = :by_number,
) -> Redraw? {
  // Blocks only move between the two districts that merged.
  claim if result is some(found) {
    moves_only_within(found.pair, plan.districts, found.plan.districts)
  }

  claim if result is some(found) { identical(found.plan.town, plan.town) }
  claim if result is some(found) { keeps_whole(found.plan, requirements.kept_whole) }

  pairs = neighboring_pairs(plan, order)
  for _ in 0..pairs_per_redraw {
    pair = try rng.choice(pairs)
    is_in_first = find_split(plan, pair, requirements, edit rng) else continue
    next = divided(plan, pair, is_in_first)
    if not requirements.allow(next) { panic("a cut split the neighborhood that has to stay whole") }
    return Redraw { pair, plan: next }
  }

  none
}

pub spec fn moves_only_within(pair: Pair, before: [District], after: [District]) -> Bool {
  merged = [pair.first, pair.second]
  after.size == before.size and every id in 0..before.size {
    after[id] == before[id] or (merged.has(before[id]) and merged.has(after[id]))
  }
}

fn neighboring_pairs(plan: Plan, order: PairOrder) -> List<Pair> {
  ranks = List.filled_by(plan.town.district_count, district => match order {
    :by_number => district
    :by_place => plan.districts.find(district) else panic("a district has no blocks")
  })

  var pairs = List<Pair>()
  for block, first in plan.districts {
    for neighbor in plan.town.neighbors[block] {
      second = plan.districts[neighbor]
      if ranks[first] < ranks[second] { pairs.push_unique(Pair { first, second }) }
    }
  }

  pairs
}

fn divided(plan: Plan, pair: Pair, is_in_first: [Bool]) -> Plan {
  claim moves_only_within(pair, plan.districts, result.districts)
  claim identical(result.town, plan.town)

  districts = List.filled_by(plan.districts.size, block => {
    before = plan.districts[block]
    if not pair.has(before) {
      before
    } else if is_in_first[block] {
      pair.first
    } else {
      pair.second
    }
  })

  Plan.check(plan.town, districts) catch flaw { panic("a cut left a flaw: {flaw}") }
}

// Returns, for each block in town, whether it's in the first part of a new split of the pair.
fn find_split(plan: Plan, pair: Pair, requirements: Requirements, edit rng: Rng) -> List<Bool>? {
  wanted = if requirements.favors_compact { splits_compared_for_compactness } else { 1 }
  var splits = List<List<Bool>>()
  for _ in 0..trees_per_pair {
    tree = random_tree(plan, pair, requirements, edit rng)
    cut = rng.choice(fair_cuts(plan.town, tree, requirements)) else continue
    is_in_first = part_below(plan.town, tree, cut)
    if is_new_border(plan, tree, is_in_first) { splits.push(is_in_first) }
    if splits.size == wanted { break }
  }

  splits.min_by(is_in_first => new_border_length(plan, pair, is_in_first))
}

// How many sides of blocks lie between the two parts. The plan's other borders don't count.
fn new_border_length(plan: Plan, pair: Pair, is_in_first: [Bool]) -> Int {
  var length = 0
  for block, neighbors in plan.town.neighbors {
    if not is_in_first[block] { continue }
    length += neighbors.count(other => pair.has(plan.districts[other]) and not is_in_first[other])
  }

  length
}

// A tree is a list of branches, in which a block is reached before any branch leaves from it.
data Branch { from: BlockId, to: BlockId }

fn Branch.is_protected(self, requirements: Requirements) -> Bool {
  requirements.protects(@from) and requirements.protects(@to)
}

// Gives each possible branch a random rank, and grows the minimum spanning tree by Prim's method.
// Branches inside the required neighborhood rank first, so that cutting any other leaves it whole.
fn random_tree(plan: Plan, pair: Pair, requirements: Requirements, edit rng: Rng) -> List<Branch> {
  var newest = plan.districts.find(pair.first) else panic("a neighboring district has no blocks")
  var is_reached = List.filled(plan.districts.size, false)
  var tree = List<Branch>(), offers = Heap<Offer>()
  loop {
    is_reached[newest] = true
    for to in plan.town.neighbors[newest] {
      if is_reached[to] or not pair.has(plan.districts[to]) { continue }
      offered = Branch { from: newest, to }
      rank = rng.float() + if offered.is_protected(requirements) { 0.0 } else { 1.0 }
      offers.push(Offer { branch: offered, rank }, ranks_before)
    }

    branch = best_offer(edit offers, is_reached) else return tree
    tree.push(branch)
    newest = branch.to
  }
}

data Offer { branch: Branch, rank: F64 }

fn ranks_before(a: Offer, b: Offer) -> Bool { a.rank < b.rank }

fn best_offer(edit offers: Heap<Offer>, is_reached: [Bool]) -> Branch? {
  loop {
    offer = try offers.pop(ranks_before)
    if not is_reached[offer.branch.to] { return offer.branch }
  }
}

// Returns the branches that may be cut, and that have a fair-sized district on each side.
fn fair_cuts(town: Town, tree: [Branch], requirements: Requirements) -> List<Branch> {
  var residents_below = town.blocks.map(block => Int(block.residents))
  for branch in reverse tree { residents_below[branch.from] += residents_below[branch.to] }

  total = residents_below[tree[0].from]
  tree.filter(branch => {
    below = residents_below[branch.to]
    is_fair_size(town, below)
      and is_fair_size(town, total - below)
      and not branch.is_protected(requirements)
  })
}

fn part_below(town: Town, tree: [Branch], cut: Branch) -> List<Bool> {
  var is_below = List.filled(town.blocks.size, false)
  for branch in tree { is_below[branch.to] = branch == cut or is_below[branch.from] }
  is_below
}

// The old border is back if each branch crosses either both borders or neither.
fn is_new_border(plan: Plan, tree: [Branch], is_in_first: [Bool]) -> Bool {
  tree.any(branch => {
    crosses_old = plan.districts[branch.from] != plan.districts[branch.to]
    crosses_new = is_in_first[branch.from] != is_in_first[branch.to]
    crosses_old != crosses_new
  })
}
