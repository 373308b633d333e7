// The state of the exhibit, and what a visitor can do to it. It knows nothing about the screen.
part exhibit_example_proofs, exhibit_run_proofs

import ./election { Election }
import ./gallery { Example, Gallery, gives_way }
import ./plan { Plan, StartingMap }
import ./requirements { Neighborhood, Requirements, keeps_whole }
import ./shelf { Shelf }
import ./starts { Starts }
import ./tally { Tally }
import ./walk { Stage, Walk }

pub table Pace | beat: Duration | stages_per_beat: Size {
  slow         | 900ms          | 1
  steady       | 350ms          | 1
  brisk        | 120ms          | 1
  racing       | 150ms          | 60
}

// The walk goes on whichever page is shown. An example's page is named by its result.
pub type Page = live_map | starting_map | example(Size) | extremes | samples

// Whether the page has a single map, and so has the chart or the figures beside it.
pub fn Page.has_one_map(self) -> Bool { self is :live_map | :starting_map | :example(_) }

// Whether the visitor may start from the page's map. The votes pick an example, and decide how long
// the live map stands in for one, so to start from either would let them sway the lines.
fn Page.offers_its_map(self) -> Bool { self is :live_map | :starting_map }

// A beat is the passing of time, and an exhibit is left alone when no key has come for a while. A
// visitor does the rest.
pub type Event =
  | beat
  | left_alone
  | toggle_pause
  | faster
  | slower
  | next_start
  | take_map
  | toggle_compact
  | next_neighborhood
  | toggle_page(Page)
  | toggle_figures

fn Event.chooses_start(self, page: Page) -> Bool {
  self is :next_start or (self is :take_map and page.offers_its_map())
}

fn Event.begins_again(self, page: Page) -> Bool {
  self is :toggle_compact | :next_neighborhood or @chooses_start(page)
}

// Why the last key didn't give the visitor the starting map that they might have expected.
pub type Notice = example_not_taken | yours_splits(Neighborhood)

fn why_yours_is_barred(requirements: Requirements) -> Notice {
  :yours_splits(requirements.kept_whole else panic("only a neighborhood can bar Yours"))
}

pub type Exhibit {
  starts: Starts,
  neighborhoods: List<Neighborhood>,
  pub readonly election: Election,
  pub readonly walk: Walk,
  pub readonly tally: Tally,
  pub readonly gallery: Gallery,
  pub readonly shelf: Shelf = Shelf.new(),
  pub readonly page: Page = :live_map,
  // Whether a map has its districts' figures beside it, in place of the chart.
  pub readonly shows_figures: Bool = false,
  pub readonly pace: Pace = :steady,
  pub readonly is_paused: Bool = false,
  pub readonly notice: Notice? = none,
}
  // The chart counts each map of this walk once, under its true result, and counts nothing else.
  claim every seats, count in @tally.counts {
    count == @walk.visited.count(
      plan => @election.amber_majorities(plan, plan.town.district_count) == seats
    )
  }

  claim @tally.counts.sum() == @walk.visited.size

  // The marked result is that of the starting map that's in use, which is where this walk began.
  claim @walk.visited.size > 0 and identical(@walk.visited[0], @starts.map_in_use().plan)
  claim @tally.start_seats
    == @election.amber_majorities(@walk.visited[0], @walk.visited[0].town.district_count)

  // Yours is barred just while it splits the neighborhood that this walk keeps whole.
  claim @starts.is_in_step_with(@walk.requirements)

  // The chart names the requirements that its maps were drawn under.
  claim @tally.requirements == @walk.requirements

  // Each result that has come up in this walk has an example, and it's the right one.
  claim @gallery.by_seats.size == @walk.plan.town.district_count + 1
  claim every seats, kept in @gallery.by_seats {
    is_right_example(kept, seats, @walk.visited, @election)
  }

pub fn Exhibit.new(
  take starts: List<StartingMap>,
  take neighborhoods: List<Neighborhood>,
  take election: Election,
  seed: Int,
) -> Exhibit {
  require not starts.is_empty()

  claim identical(result.election, election)
  claim identical(result.starts.from_town, starts) and result.starts.yours is none

  walk = Walk.new(starts[0].plan, Requirements {}, seed)
  tally = first_tally(walk, election)
  gallery = first_gallery(walk, election)
  Exhibit { starts: Starts(starts), neighborhoods, election, walk, tally, gallery }
}

fn first_tally(walk: Walk, election: Election) -> Tally {
  Tally.new(walk.requirements, walk.plan.town.district_count, election.amber_seats(walk.plan))
}

fn first_gallery(walk: Walk, election: Election) -> Gallery {
  var gallery = Gallery.new(walk.plan.town.district_count)
  gallery.offer(walk.plan, election.amber_seats(walk.plan), number: 1)
  gallery
}

// Returns the starting map that's in use, which isn't the chosen one while Wards stands in.
pub fn Exhibit.start(self) -> read StartingMap { @starts.map_in_use() }

// Returns the examples of Amber's fewest seats and of its most, which may be the same one.
pub fn Exhibit.extremes(self) -> (Example, Example) {
  claim is_right_example(result.0, result.0.seats, @walk.visited, @election)
  claim is_right_example(result.1, result.1.seats, @walk.visited, @election)

  // No map of the sample is beyond them.
  claim every plan in @walk.visited {
    result.0.seats <= @election.amber_majorities(plan, plan.town.district_count) <= result.1.seats
  }

  prove every plan in @walk.visited {
    @gallery.by_seats.get(@election.amber_majorities(plan, plan.town.district_count))
      is some(some(_))
  }

  @gallery.extremes() else panic("the starting map's result has no example")
}

// A pause always shows a whole plan. So does racing, where the stages would only flicker.
pub fn Exhibit.visible_stage(self) -> Stage {
  if @is_paused or @pace is :racing { :settled } else { @walk.stage }
}

pub fn Exhibit.apply(edit self, event: Event) {
  // No voter moves or changes sides.
  claim identical(@election, old @election)

  // The town's starting maps never change.
  claim identical(@starts.from_town, old @starts.from_town)

  // Yours is the very map that was taken, and the walk begins there. It stays until another is.
  claim match (event, old @page) {
    (:take_map, :live_map) => @begins_at_yours(old @walk.plan)
    (:take_map, :starting_map) => @begins_at_yours(old @walk.visited[0])
    else => identical(@starts.yours, old @starts.yours)
  }

  // Maps that were drawn under other requirements are never carried over.
  claim if @walk.requirements != old @walk.requirements {
    identical(@walk.visited, [@start().plan])
  }

  // A requirement stands until the visitor changes that very one.
  claim event is :next_neighborhood
    or @walk.requirements.kept_whole == old @walk.requirements.kept_whole
  claim (event is :toggle_compact)
    == (@walk.requirements.favors_compact != old @walk.requirements.favors_compact)

  // Only a choice of requirement or starting map ends a sample, and only time adds to one.
  claim if event.begins_again(old @page) {
    identical(@walk.visited, [@start().plan])
  } else if event is :beat and not old @is_paused {
    identical(@walk, (old @walk).after(@pace.stages_per_beat))
  } else {
    identical(@walk, old @walk) and @tally == old @tally
  }

  // A sample is put away just as it was last charted, and gives way only to one that's as large.
  claim event.begins_again(old @page) or @shelf.tallies == old @shelf.tallies
  claim every kept in @shelf.tallies { kept == old @tally or (old @shelf.tallies).has(kept) }
  claim every earlier in old @shelf.tallies { @shelf.has_as_large_as(earlier) }
  claim if event.begins_again(old @page) and old @walk.visited.size > 1 {
    @shelf.has_as_large_as(old @tally)
  }

  // Turning to a page, or to the figures, changes nothing but what's shown.
  claim if event is :toggle_page(_) | :toggle_figures {
    identical(self, Exhibit {
      ..old self,
      page: @page,
      shows_figures: @shows_figures,
      notice: none,
    })
  }

  // The rest of what leads to later maps follows from the event, and never from the votes. With
  // these, the proofs that compare two exhibits needn't look at the code below.
  claim @neighborhoods == old @neighborhoods
  claim identical(@starts, match event {
    :next_start => (old @starts).with_next_chosen()
    :next_neighborhood => (old @starts).with_requirements(@walk.requirements)
    :take_map if old @page.offers_its_map() =>
      (old @starts).with_yours_chosen((old self).offered_map())
    else => old @starts
  })

  claim @page == match event {
    :toggle_page(page) if page != old @page => page
    :toggle_page(_) | :left_alone => Page.live_map
    :toggle_figures if not (old @page).has_one_map() => Page.live_map
    else => old @page
  }

  claim event is :toggle_figures | :left_alone or @shows_figures == old @shows_figures
  claim @pace == match event {
    :faster => Pace.all.get(Int(old @pace) + 1) else old @pace
    :slower => Pace.all.get(Int(old @pace) - 1) else old @pace
    :left_alone => Pace.steady
    else => old @pace
  }

  claim @is_paused == (event is not :left_alone and (event is :toggle_pause) != old @is_paused)
  claim if event is :next_neighborhood {
    @walk.requirements.kept_whole == (old self).next_neighborhood()
  }

  claim if event.begins_again(old @page) {
    identical(@walk, restarted(old @walk, @starts, @walk.requirements))
  } else {
    @walk.seed == old @walk.seed
  }

  // An exhibit that's left alone goes back to drawing maps, in view, and nothing else changes.
  claim if event is :left_alone {
    identical(self, Exhibit {
      ..old self,
      page: :live_map,
      shows_figures: false,
      pace: :steady,
      is_paused: false,
      notice: none,
    })
  }

  if event is not :beat { @notice = none }
  match event {
    :beat => if not @is_paused { @advance(@pace.stages_per_beat) }
    :left_alone => (@page, @shows_figures, @pace, @is_paused) = (:live_map, false, :steady, false)
    :toggle_pause => @is_paused = not @is_paused
    :toggle_page(page) => @page = if @page == page { :live_map } else { page }
    :toggle_figures if @page.has_one_map() => @shows_figures = not @shows_figures
    :toggle_figures => (@page, @shows_figures) = (:live_map, true)
    :faster => @pace = Pace.all.get(Int(@pace) + 1) else @pace
    :slower => @pace = Pace.all.get(Int(@pace) - 1) else @pace
    :next_start => {
      if @starts.next_skips_yours() { @notice = why_yours_is_barred(@walk.requirements) }
      @begin_again(@starts.with_next_chosen(), @walk.requirements)
    }
    :take_map if @page.offers_its_map() => @start_from(@offered_map())
    :take_map => if @page is :example(_) { @notice = :example_not_taken }
    :next_neighborhood => {
      @begin_again(@starts, Requirements { ..@walk.requirements, kept_whole: @next_neighborhood() })
      if @starts.is_stand_in_used() { @notice = why_yours_is_barred(@walk.requirements) }
    }
    :toggle_compact => @begin_again(@starts, Requirements {
      ..@walk.requirements,
      favors_compact: not @walk.requirements.favors_compact,
    })
  }
}

spec fn Exhibit.begins_at_yours(self, taken: Plan) -> Bool {
  @starts.slot_in_use() is :yours
    and @starts.yours is some(yours)
    and identical(yours.plan, taken)
    and identical(@walk.visited, [taken])
}

// While two districts are merged, the walk's plan is the one from before.
fn Exhibit.offered_map(self) -> read Plan {
  if @page is :starting_map { @start().plan } else { @walk.plan }
}

fn Exhibit.start_from(edit self, take plan: Plan) {
  @begin_again(@starts.with_yours_chosen(plan), @walk.requirements)
}

// Goes through the neighborhoods in order, and then to none.
fn Exhibit.next_neighborhood(self) -> Neighborhood? {
  current = @walk.requirements.kept_whole else return @neighborhoods.first()
  position = @neighborhoods.find(current) else panic("the required neighborhood isn't listed")
  @neighborhoods.get(position + 1)
}

fn Exhibit.advance(edit self, stages: Size) {
  claim identical(@walk, (old @walk).after(stages))
  claim @walk.seed == old @walk.seed and @walk.requirements == old @walk.requirements

  for done in 0..stages {
    invariant identical(@walk, (old @walk).after(done))

    spec earlier = @walk.visited
    spec before = @gallery.by_seats
    if not @walk.advance() { continue }
    seats = @election.amber_seats(@walk.plan)
    @tally.add(seats)
    @gallery.offer(@walk.plan, seats, number: @tally.map_count())
    prove every at, kept in @gallery.by_seats {
      is_right_example(kept, at, @walk.visited, @election)
    } by {
      stays_right(before[at], kept, at, earlier, @walk.plan, @election)
    }
  }
}

fn Exhibit.begin_again(edit self, starts: Starts, requirements: Requirements) {
  claim @walk.requirements == requirements
  claim identical(@walk, restarted(old @walk, @starts, @walk.requirements))
  claim every earlier in old @shelf.tallies { @shelf.has_as_large_as(earlier) }

  @shelf.keep(@tally)
  @starts = starts.with_requirements(requirements)
  @walk.restart(@starts.map_in_use().plan, requirements, @starts.pair_order())
  @tally = first_tally(@walk, @election)
  @gallery = first_gallery(@walk, @election)
}

fn restarted(take walk: Walk, starts: Starts, requirements: Requirements) -> Walk {
  walk.restart(starts.map_in_use().plan, requirements, starts.pair_order())
  walk
}
