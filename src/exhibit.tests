import ./election { Votes }
import ./larkhaven
import ./larkhaven_votes
import ./plan { Plan }
import ./small_towns { total_border }
import ./town { Town }

fn after(events: [Event], election: Election = larkhaven_votes.votes()) -> Exhibit {
  var state = Exhibit.new(larkhaven.starting_maps(), larkhaven.neighborhoods(), election, seed: 1)
  for event in events { state.apply(event) }
  state
}

fn Exhibit.is_at_start(self) -> Bool { @walk.plan.districts == @start().plan.districts }

test "districts merge on one beat, split on the next, and then settle" {
  expect after([:beat]).visible_stage() is :merged(_) and after([:beat]).is_at_start()
  expect after([:beat, :beat]).visible_stage() is :split(_)
    and not after([:beat, :beat]).is_at_start()
  expect after([:beat, :beat, :beat]).visible_stage() is :settled
}

test "a pause shows a whole plan, and the walk goes on from where it was" {
  paused = after([:beat, :toggle_pause, :beat, :beat])
  expect paused.visible_stage() is :settled and paused.is_at_start()

  resumed = after([:beat, :toggle_pause, :beat, :toggle_pause, :beat])
  expect resumed.walk.plan.districts == after([:beat, :beat]).walk.plan.districts
}

test "the pace stops at each end of its range" {
  expect after([:slower, :slower]).pace is :slow
  expect after([:faster, :faster, :faster]).pace is :racing
}

test "choosing a starting map begins the walk there, even in the middle of a merge" {
  state = after([:beat, :next_start, :beat])
  expect state.start().name == "Strips" and state.is_at_start()
}

test "a map is counted when its new border appears" {
  expect after([:beat]).tally.counts == [0, 0, 0, 1, 0, 0, 0, 0]
  expect after([:beat, :beat]).tally.map_count() == 2
  expect after([:beat, :beat, :beat, :beat]).tally.map_count() == 2
  expect after([:faster, :faster, :beat]).tally.map_count() == 21
}

test "a search that finds no new border counts nothing" {
  plan = Plan.from_drawing(Frozen.of(Town.from_drawing("5 5 5 5", 2)), "1 1 2 2")
  election = Election.new(List.filled(4, Votes { amber: 2, teal: 1 }))
  var state = Exhibit.new([StartingMap { name: "Street", plan }], [], election, seed: 1)
  for _ in 0..6 {
    state.apply(:beat)
    expect state.visible_stage() is :settled and state.tally.counts == [0, 0, 1]
  }
}

test "a pause keeps the chart, and another starting map begins it again" {
  expect after([:beat, :beat, :toggle_pause, :beat, :toggle_pause]).tally.map_count() == 2

  tally = after([:beat, :beat, :next_start]).tally
  expect tally.counts == [0, 0, 0, 0, 1, 0, 0, 0] and tally.start_seats == 4
}

test "favoring compact shapes begins the chart again from the starting map" {
  state = after([:beat, :beat, :beat, :beat, :toggle_compact])
  expect state.is_at_start() and state.visible_stage() is :settled
  expect state.tally.map_count() == 1 and state.tally.requirements.favors_compact
  expect after([:toggle_compact, :next_start]).tally.requirements.favors_compact
}

test "coming back to the same choices draws new maps, and doesn't replay an earlier sample" {
  var state = after([:faster, :faster]), maps = Set<List<Size>>()
  for _ in 0..4 {
    state.apply(:beat)
    maps.add(state.walk.plan.districts)
    for _ in 0..2 { state.apply(:toggle_compact) }
  }

  expect maps.size == 4
}

fn borders_in_a_race(take state: Exhibit) -> Int {
  var total = 0
  for _ in 0..10 {
    state.apply(:beat)
    total += total_border(state.walk.plan)
  }

  total
}

test "a sample that's labeled compact has shorter borders, whichever neighborhood stays whole" {
  var events: List<Event> = [:faster, :faster]
  events.grow_by(each(0..=4), :next_neighborhood)
  (usual, compact) = (after(events), after(events + [:toggle_compact]))
  expect compact.tally.requirements.favors_compact and not usual.tally.requirements.favors_compact
  expect borders_in_a_race(compact) * 100 < borders_in_a_race(usual) * 90
}

test "requiring each neighborhood in turn, and then none, begins the chart again" {
  var state = after([]), titles = List<Text>()
  for _ in 0..5 {
    // This stops in the middle of a merge, whose split was found under the old requirements.
    for _ in 0..10 { state.apply(:beat) }
    state.apply(:next_neighborhood)
    state.apply(:beat)
    expect state.is_at_start() and state.tally.map_count() == 1
    titles.push(state.tally.requirements.title())
  }

  expect titles == [
    "Any shape, Old Town whole",
    "Any shape, The Docks whole",
    "Any shape, Cider Lane whole",
    "Any shape, Heron Hill whole",
    "Any shape",
  ]
}

test "a finished tally goes on the shelf, and later maps aren't added to it" {
  finished = after([:beat, :beat]).tally
  state = after([:beat, :beat, :toggle_compact, :beat, :beat, :beat, :beat, :beat])
  expect state.shelf.tallies == [finished] and state.tally.map_count() == 3
}

test "a landslide gets the same lines as a close vote, and a different chart" {
  landslide = Election.new(larkhaven.geography().blocks.map(_ => Votes { amber: 90, teal: 10 }))
  events: List<Event> = [:faster, :faster, each(:beat, :toggle_compact, :next_neighborhood), :beat]
  (close, lopsided) = (after(events), after(events, landslide))
  expect close.walk.plan.districts == lopsided.walk.plan.districts and not close.is_at_start()
  expect close.tally.counts[7] == 0 and lopsided.tally.counts[7] == lopsided.tally.map_count()
}

// Returns the number and the border's length of each map that becomes the example of a result.
fn examples_in_turn(seats: Size, maps: Size) -> List<(Size, Int)> {
  var state =
    Exhibit.new(larkhaven.starting_maps(), larkhaven.neighborhoods(), larkhaven_votes.votes(), 7)
  var found = List<(Size, Int)>()
  while state.tally.map_count() < maps {
    state.apply(:beat)
    example = state.gallery.example(seats) else continue
    found.push_unique((example.number, total_border(example.plan)))
  }

  found
}

test "a shorter border replaces an example as soon as it's counted, and one as short doesn't" {
  expect examples_in_turn(seats: 3, maps: 20) == [(1, 37)]
  expect examples_in_turn(seats: 4, maps: 20).last_items(2) == [(11, 49), (17, 45)]
  expect examples_in_turn(seats: 5, maps: 22) == []
  expect examples_in_turn(seats: 5, maps: 255) == [(23, 49), (24, 48), (254, 47), (255, 46)]
}

test "a new sample's only example is its starting map" {
  choice: Event = each(:next_start, :toggle_compact, :next_neighborhood)
  state = after([:faster, :faster, :beat, :beat, choice])
  [example] =
    state.gallery.by_seats.filter_map(kept => copy kept) else panic("there isn't just one")
  expect example.number == 1 and example.seats == state.tally.start_seats
  expect example.plan.districts == state.start().plan.districts
}
