// Finished tallies, kept side by side for comparison. They're never added together.
import ./tally { Tally }

// It holds at most one tally for each set of requirements, so it stays small however long the
// exhibit runs.
pub type Shelf { pub readonly tallies: List<Tally> = [] }
  claim every i in 0..@tallies.size {
    every j in 0..i { @tallies[i].requirements != @tallies[j].requirements }
  }

pub fn Shelf.new() -> Shelf { Shelf {} }

// Whether it has a sample of at least as many maps, under the same requirements.
pub spec fn Shelf.has_as_large_as(self, tally: Tally) -> Bool {
  any kept in @tallies {
    kept.requirements == tally.requirements and kept.counts.sum() >= tally.counts.sum()
  }
}

// The larger sample stays, so that passing briefly through a setting doesn't lose a long run.
pub fn Shelf.keep(edit self, take finished: Tally) {
  // Each tally is kept exactly as it was finished.
  claim every kept in @tallies { kept == finished or (old @tallies).has(kept) }

  // A tally is only ever replaced by one with the same requirements.
  claim every kept in old @tallies {
    kept.requirements == finished.requirements or @tallies.has(kept)
  }

  // The largest sample under each set of requirements is never lost.
  claim every earlier in old @tallies { @has_as_large_as(earlier) }
  claim if finished.counts.sum() > 1 { @has_as_large_as(finished) }

  // A walk that never left its starting map has nothing to compare.
  if finished.map_count() == 1 { return }

  at = @tallies.find_where(kept => kept.requirements == finished.requirements)
    else return @tallies.push(finished)

  if finished.map_count() >= @tallies[at].map_count() { @tallies[at] = finished }
}
