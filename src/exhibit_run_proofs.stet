// Proofs about whole runs of the exhibit. The program never calls anything in this file. Each pub
// function plays out events, and claims that a rule held whatever they were.
part of exhibit

// The starting map that a visitor chose is the start whenever it meets the requirements, whatever
// has happened since, until they choose another.
pub fn a_chosen_start_lasts(take state: Exhibit, choice: Event, later: [Event]) -> ProofOnly<Bool> {
  proved require choice.chooses_start(state.page)

  claim result

  state.apply(choice)
  chosen = copy state.start()
  for event in later {
    // Only the start changes with the requirements, and never the choice.
    invariant state.starts.is_chosen(chosen)

    if event.chooses_start(state.page) { break }
    state.apply(event)
  }

  proof_only(
    identical(state.start(), chosen)
      or not keeps_whole(chosen.plan, state.walk.requirements.kept_whole)
  )
}

// Votes never influence where lines are drawn. Two exhibits that are set up alike, apart from their
// votes, have visited the same maps after any series of events.
pub fn votes_change_no_run(
  starts: List<StartingMap>,
  neighborhoods: List<Neighborhood>,
  votes: Election,
  other_votes: Election,
  seed: Int,
  events: [Event],
) -> ProofOnly<Bool> {
  claim result

  var one = Exhibit.new(starts, neighborhoods, votes, seed)
  var other = Exhibit.new(starts, neighborhoods, other_votes, seed)
  for event in events {
    invariant agree_apart_from_votes(one, other)

    one.apply(event)
    other.apply(event)
  }

  proof_only(identical(one.walk, other.walk))
}

// The same for one event, from any state. Two exhibits that differ only in their votes, and in the
// tallies of those votes, still differ only in that way afterward.
pub fn votes_move_no_line(take one: Exhibit, take other: Exhibit, event: Event) -> ProofOnly<Bool> {
  proved require agree_apart_from_votes(one, other)

  claim result

  one.apply(event)
  other.apply(event)
  proof_only(agree_apart_from_votes(one, other))
}

spec fn agree_apart_from_votes(one: Exhibit, other: Exhibit) -> Bool {
  identical(one.walk, other.walk)
    and identical(one.starts, other.starts)
    and one.neighborhoods == other.neighborhoods
    and one.page == other.page
    and one.pace == other.pace
    and one.is_paused == other.is_paused
}

// A seed repeats its maps. However long a visitor takes, and whatever the pace, the pauses and the
// pages, a choice begins the same walk as it would if the choices before it had been made at once,
// with the same maps taken.
pub fn timing_changes_no_walk(
  starts: List<StartingMap>,
  neighborhoods: List<Neighborhood>,
  votes: Election,
  seed: Int,
  earlier: [Event],
  choice: Event,
) -> ProofOnly<Bool> {
  claim result

  var watched = Exhibit.new(starts, neighborhoods, votes, seed)
  var hurried = Exhibit.new(starts, neighborhoods, votes, seed)
  for event in earlier {
    // The two stay alike in all that the next choice depends on.
    invariant agree_apart_from_time(watched, hurried)

    _ = keep_in_step(edit watched, edit hurried, event)
  }

  is_choice = keep_in_step(edit watched, edit hurried, choice)
  proof_only(not is_choice or identical(watched.walk, hurried.walk))
}

// Gives `watched` the event. If that begins a sample, it has `hurried` make the same choice, and
// returns true.
fn keep_in_step(edit watched: Exhibit, edit hurried: Exhibit, event: Event) -> Bool {
  proved require agree_apart_from_time(watched, hurried)

  claim result == event.begins_again(old watched.page)
  claim agree_apart_from_time(watched, hurried)
  claim if result { identical(watched.walk, hurried.walk) }

  is_choice = event.begins_again(watched.page)
  if is_choice and event is :take_map {
    hurried.start_from(watched.offered_map())
  } else if is_choice {
    hurried.apply(event)
  }

  watched.apply(event)
  is_choice
}

spec fn agree_apart_from_time(one: Exhibit, other: Exhibit) -> Bool {
  one.walk.seed == other.walk.seed
    and one.walk.requirements == other.walk.requirements
    and identical(one.starts, other.starts)
    and one.neighborhoods == other.neighborhoods
}
