// What each event does to the exhibit.
part of exhibit

// A beat is the passing of time, and an exhibit is left alone when no key has come for a while. A
// visitor does the rest.
pub type Event =
  | beat
  | left_alone
  | toggle_pause
  | faster
  | slower
  | next_start
  | take_map
  | toggle_compact
  | next_neighborhood
  | toggle_page(Page)
  | toggle_figures

fn Event.chooses_start(self, page: Page) -> Bool {
  self is :next_start or (self is :take_map and page.offers_its_map())
}

fn Event.begins_again(self, page: Page) -> Bool {
  self is :toggle_compact | :next_neighborhood or @chooses_start(page)
}

// Whether the visitor may start from the page's map. The votes pick an example, and decide how long
// the live map shows on its page, so to start from either would let them sway the lines.
fn Page.offers_its_map(self) -> Bool { self is :live_map | :starting_map }

// The claims go from what never changes, through the requirements, the starting maps and the
// samples, to what's shown. All that leads to later maps follows from the event, and never from the
// votes, so the proofs about whole runs needn't look at the code.
pub fn Exhibit.apply(edit self, event: Event) {
  // No voter moves or changes sides, and the town's starting maps and neighborhoods never change.
  claim identical(@election, old @election)
  claim identical(@starts.from_town, old @starts.from_town)
  claim @neighborhoods == old @neighborhoods

  // A requirement stands until the visitor changes that very one.
  claim (event is :toggle_compact)
    == (@walk.requirements.favors_compact != old @walk.requirements.favors_compact)
  claim if event is :next_neighborhood {
    @walk.requirements.kept_whole == (old self).next_neighborhood()
  } else {
    @walk.requirements.kept_whole == old @walk.requirements.kept_whole
  }

  // Only the visitor chooses a starting map, and only a neighborhood bars Yours or lets it back.
  claim identical(@starts, match event {
    :next_start => (old @starts).with_next_chosen()
    :next_neighborhood => (old @starts).with_requirements(@walk.requirements)
    :take_map if old @page.offers_its_map() =>
      (old @starts).with_yours_chosen((old self).offered_map())
    else => old @starts
  })

  // Yours is the very map that was taken, and the walk begins there. It stays until another is.
  claim match (event, old @page) {
    (:take_map, :live_map) => @begins_at_yours(old @walk.plan)
    (:take_map, :starting_map) => @begins_at_yours(old @walk.visited[0])
    else => identical(@starts.yours, old @starts.yours)
  }

  // A choice of requirement or starting map begins a sample. That has just its starting map, so no
  // map is carried over. The last sample is put away, unless it never left its own starting map.
  spec begins_sample = event.begins_again(old @page)
  claim if begins_sample { identical(@walk.visited, [@start().plan]) }
  claim if begins_sample {
    identical(@walk, restarted(old @walk, @starts, @walk.requirements))
  }

  claim if begins_sample and old @walk.visited.size > 1 { @shelf.has_as_large_as(old @tally) }

  // Nothing else ends a sample, and only time adds to one.
  claim begins_sample or (@walk.seed == old @walk.seed and @shelf.tallies == old @shelf.tallies)
  claim begins_sample
    or if event is :beat and not old @is_paused {
      identical(@walk, (old @walk).after(@pace.stages_per_beat))
    } else {
      identical(@walk, old @walk) and @tally == old @tally
    }

  // An earlier sample is just as it was last charted, and gives way only to one that's as large.
  claim every kept in @shelf.tallies { kept == old @tally or (old @shelf.tallies).has(kept) }
  claim every earlier in old @shelf.tallies { @shelf.has_as_large_as(earlier) }

  // What's shown, and how fast. Being left alone brings back the live map and the chart, unpaused,
  // at the steady pace.
  claim @page == match event {
    :toggle_page(page) if page != old @page => page
    :toggle_page(_) | :left_alone => Page.live_map
    :toggle_figures if not (old @page).has_one_map() => Page.live_map
    else => old @page
  }

  claim event is :toggle_figures
    or @shows_figures == (event is not :left_alone and old @shows_figures)
  claim @is_paused == (event is not :left_alone and (event is :toggle_pause) != old @is_paused)
  claim @pace == match event {
    :faster => Pace.all.get(Int(old @pace) + 1) else old @pace
    :slower => Pace.all.get(Int(old @pace) - 1) else old @pace
    :left_alone => Pace.steady
    else => old @pace
  }

  // Turning to a page or to the figures, or being left alone, changes nothing else, except that it
  // clears the notice.
  claim if event is :toggle_page(_) | :toggle_figures | :left_alone {
    identical(self, Exhibit {
      ..old self,
      page: @page,
      shows_figures: @shows_figures,
      is_paused: @is_paused,
      pace: @pace,
      notice: none,
    })
  }

  if event is not :beat { @notice = none }
  match event {
    :beat => if not @is_paused { @advance(@pace.stages_per_beat) }
    :left_alone => (@page, @shows_figures, @pace, @is_paused) = (:live_map, false, :steady, false)
    :toggle_pause => @is_paused = not @is_paused
    :toggle_page(page) => @page = if @page == page { :live_map } else { page }
    :toggle_figures if @page.has_one_map() => @shows_figures = not @shows_figures
    :toggle_figures => (@page, @shows_figures) = (:live_map, true)
    :faster => @pace = Pace.all.get(Int(@pace) + 1) else @pace
    :slower => @pace = Pace.all.get(Int(@pace) - 1) else @pace
    :next_start => {
      if @starts.next_skips_yours() { @notice = why_yours_is_barred(@walk.requirements) }
      @begin_again(@starts.with_next_chosen(), @walk.requirements)
    }
    :take_map if @page.offers_its_map() => @start_from(@offered_map())
    :take_map => if @page is :example(_) { @notice = :example_not_taken }
    :next_neighborhood => {
      @begin_again(@starts, Requirements { ..@walk.requirements, kept_whole: @next_neighborhood() })
      if @starts.is_stand_in_used() { @notice = why_yours_is_barred(@walk.requirements) }
    }
    :toggle_compact => @begin_again(@starts, Requirements {
      ..@walk.requirements,
      favors_compact: not @walk.requirements.favors_compact,
    })
  }
}

spec fn Exhibit.begins_at_yours(self, taken: Plan) -> Bool {
  @starts.slot_in_use() is :yours
    and @starts.yours is some(yours)
    and identical(yours.plan, taken)
    and identical(@walk.visited, [taken])
}

// While two districts are merged, the walk's plan is the one from before.
fn Exhibit.offered_map(self) -> read Plan {
  if @page is :starting_map { @start().plan } else { @walk.plan }
}

fn Exhibit.start_from(edit self, take plan: Plan) {
  @begin_again(@starts.with_yours_chosen(plan), @walk.requirements)
}

fn why_yours_is_barred(requirements: Requirements) -> Notice {
  :yours_splits(requirements.kept_whole else panic("only a neighborhood can bar Yours"))
}

// Goes through the neighborhoods in order, and then to none.
fn Exhibit.next_neighborhood(self) -> Neighborhood? {
  current = @walk.requirements.kept_whole else return @neighborhoods.first()
  position = @neighborhoods.find(current) else panic("the required neighborhood isn't listed")
  @neighborhoods.get(position + 1)
}

fn Exhibit.advance(edit self, stages: Size) {
  claim identical(@walk, (old @walk).after(stages))
  claim @walk.seed == old @walk.seed and @walk.requirements == old @walk.requirements

  for done in 0..stages {
    invariant identical(@walk, (old @walk).after(done))

    spec earlier = @walk.visited
    spec before = @gallery.by_seats
    if not @walk.advance() { continue }
    seats = @election.amber_seats(@walk.plan)
    @tally.add(seats)
    @gallery.offer(@walk.plan, seats, number: @tally.map_count())
    prove every at, kept in @gallery.by_seats {
      is_right_example(kept, at, @walk.visited, @election)
    } by {
      stays_right(before[at], kept, at, earlier, @walk.plan, @election)
    }
  }
}

fn Exhibit.begin_again(edit self, starts: Starts, requirements: Requirements) {
  claim @walk.requirements == requirements
  claim identical(@walk, restarted(old @walk, @starts, @walk.requirements))
  claim every earlier in old @shelf.tallies { @shelf.has_as_large_as(earlier) }

  @shelf.keep(@tally)
  @starts = starts.with_requirements(requirements)
  @walk.restart(@starts.map_in_use().plan, requirements, @starts.pair_order())
  @tally = first_tally(@walk, @election)
  @gallery = first_gallery(@walk, @election)
}

// Only claims call this, since a claim can't call a method that edits the walk.
fn restarted(take walk: Walk, starts: Starts, requirements: Requirements) -> Walk {
  walk.restart(starts.map_in_use().plan, requirements, starts.pair_order())
  walk
}
