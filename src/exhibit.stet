// The state of the exhibit, and the rules that it always keeps. It knows nothing about the screen.
part exhibit_events, exhibit_example_proofs, exhibit_run_proofs

import ./election { Election }
import ./gallery { Example, Gallery, gives_way }
import ./plan { Plan, StartingMap }
import ./requirements { Neighborhood, Requirements, keeps_whole }
import ./shelf { Shelf }
import ./starts { Starts }
import ./tally { Tally }
import ./walk { Stage, Walk }

pub table Pace | beat: Duration | stages_per_beat: Size {
  slow         | 900ms          | 1
  steady       | 350ms          | 1
  brisk        | 120ms          | 1
  racing       | 150ms          | 60
}

// The walk goes on whichever page is shown. An example's page is named by its result.
pub type Page = live_map | starting_map | example(Size) | extremes | samples

// Whether the page has a single map, and so has the chart or the figures beside it.
pub fn Page.has_one_map(self) -> Bool { self is :live_map | :starting_map | :example(_) }

// Why the last key didn't give the visitor the starting map that they might have expected.
pub type Notice = example_not_taken | yours_splits(Neighborhood)

pub type Exhibit {
  starts: Starts,
  neighborhoods: List<Neighborhood>,
  pub readonly election: Election,
  pub readonly walk: Walk,
  pub readonly tally: Tally,
  pub readonly gallery: Gallery,
  pub readonly shelf: Shelf = Shelf.new(),
  pub readonly page: Page = :live_map,
  // Whether a map has its districts' figures beside it, in place of the chart.
  pub readonly shows_figures: Bool = false,
  pub readonly pace: Pace = :steady,
  pub readonly is_paused: Bool = false,
  pub readonly notice: Notice? = none,
}
  // The chart counts each map of this walk once, under its true result, and counts nothing else.
  claim every seats, count in @tally.counts {
    count == @walk.visited.count(
      plan => @election.amber_majorities(plan, plan.town.district_count) == seats
    )
  }

  claim @tally.counts.sum() == @walk.visited.size

  // The marked result is that of the starting map that's in use, which is where this walk began.
  claim @walk.visited.size > 0 and identical(@walk.visited[0], @starts.map_in_use().plan)
  claim @tally.start_seats
    == @election.amber_majorities(@walk.visited[0], @walk.visited[0].town.district_count)

  // Yours is barred just while it splits the neighborhood that this walk keeps whole.
  claim @starts.is_in_step_with(@walk.requirements)

  // The chart names the requirements that its maps were drawn under.
  claim @tally.requirements == @walk.requirements

  // Each result that has come up in this walk has an example, and it's the right one.
  claim @gallery.by_seats.size == @walk.plan.town.district_count + 1
  claim every seats, kept in @gallery.by_seats {
    is_right_example(kept, seats, @walk.visited, @election)
  }

pub fn Exhibit.new(
  take starts: List<StartingMap>,
  take neighborhoods: List<Neighborhood>,
  take election: Election,
  seed: Int,
) -> Exhibit {
  require not starts.is_empty()

  claim identical(result.election, election)
  claim identical(result.starts.from_town, starts) and result.starts.yours is none

  walk = Walk.new(starts[0].plan, Requirements {}, seed)
  tally = first_tally(walk, election)
  gallery = first_gallery(walk, election)
  Exhibit { starts: Starts(starts), neighborhoods, election, walk, tally, gallery }
}

fn first_tally(walk: Walk, election: Election) -> Tally {
  Tally.new(walk.requirements, walk.plan.town.district_count, election.amber_seats(walk.plan))
}

fn first_gallery(walk: Walk, election: Election) -> Gallery {
  var gallery = Gallery.new(walk.plan.town.district_count)
  gallery.offer(walk.plan, election.amber_seats(walk.plan), number: 1)
  gallery
}

// Returns the starting map that's in use, which isn't the chosen one while Wards stands in.
pub fn Exhibit.start(self) -> read StartingMap { @starts.map_in_use() }

// Returns the examples of Amber's fewest seats and of its most, which may be the same one.
pub fn Exhibit.extremes(self) -> (Example, Example) {
  claim is_right_example(result.0, result.0.seats, @walk.visited, @election)
  claim is_right_example(result.1, result.1.seats, @walk.visited, @election)

  // No map of the sample is beyond them.
  claim every plan in @walk.visited {
    result.0.seats <= @election.amber_majorities(plan, plan.town.district_count) <= result.1.seats
  }

  prove every plan in @walk.visited {
    @gallery.by_seats.get(@election.amber_majorities(plan, plan.town.district_count))
      is some(some(_))
  }

  @gallery.extremes() else panic("the starting map's result has no example")
}

// A pause always shows a whole plan. So does racing, where the stages would only flicker.
pub fn Exhibit.visible_stage(self) -> Stage {
  if @is_paused or @pace is :racing { :settled } else { @walk.stage }
}
