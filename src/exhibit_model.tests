// A plain account of what the exhibit should be showing, written from README.md and NOTES.md. It
// takes its lines from a Walk of its own, and is never given any votes.
import ./larkhaven
import ./plan { District, Plan }
import ./requirements { Requirements }
import ./screen_reader { Districts }
import ./town { BlockId }
import ./walk { Walk }

// `maps` has each map visited, beginning with the starting map.
pub data Sample { title: Text, maps: List<Districts> }

pub type Showing = live | start | example(Size) | extremes | samples

// The paces are numbered from the slowest.
const pace_names = ["slow", "steady", "brisk", "racing"]
const steady = 1
const racing = 3

// The starting maps are numbered in the order that s goes through them.
const start_names = ["Wards", "Strips", "Bands", "Yours"]
const wards = 0
const yours = 3

pub type Model {
  pub readonly sample: Sample,
  // Every sample that has ended, oldest first.
  finished: List<Sample> = [],
  pub readonly showing: Showing = :live,
  pub readonly has_figures: Bool = false,
  walk: Walk,
  pace: Int = steady,
  is_paused: Bool = false,
  is_unattended: Bool,
  since_last_key: Duration = 0s,
  // Every c and n that has been pressed.
  choices: Text = "",
  // The starting map that the visitor chose, and the one that the sample began from.
  chosen: Size = wards,
  start: Size = wards,
  yours: Plan? = none,
  // What the screen has to explain, on any page.
  pub readonly notice: Text? = none,
}

pub fn Model.new(seed: Int, is_unattended: Bool = false) -> Model {
  start = larkhaven.starting_maps()[0].plan
  Model {
    sample: first_sample(start, Requirements {}),
    walk: Walk(start, Requirements {}, seed),
    is_unattended,
  }
}

fn first_sample(start: Plan, requirements: Requirements) -> Sample {
  var title: Text = if requirements.favors_compact { "Compact" } else { "Any shape" }
  if requirements.kept_whole is some(kept) { title += ", {kept.name} whole" }
  Sample { title, maps: [grouped(start.districts)] }
}

fn grouped(owners: [District]) -> Districts {
  var blocks = Map<District, List<BlockId>>()
  for id, owner in owners { blocks.get_or_insert(owner, []).push(id) }
  blocks.values()
}

pub fn Model.press(edit self, key: Char) {
  @since_last_key = 0s
  if key is not 'x' | '8' | '9' { @notice = none }
  match key {
    'x' | '8' | '9' => {}
    ' ' => @is_paused = not @is_paused
    '+' => @pace = min(@pace + 1, racing)
    '-' => @pace = max(@pace - 1, 0)
    'v' => @toggle(:start)
    't' => @toggle(:samples)
    'e' => @toggle(:extremes)
    '0'..='7' => @toggle(:example(Int(key) - Int('0')))
    'd' if @showing is :extremes | :samples => (@showing, @has_figures) = (:live, true)
    'd' => @has_figures = not @has_figures
    'c' | 'n' => {
      @choices.push_char(key)
      @begin_from(@chosen)
      if key == 'c' { @notice = none }
    }
    's' => {
      @begin_from((@start + 1) % if @yours is none { 3 } else { 4 })
      @chosen = @start
    }
    'm' => match @showing {
      :live => @take_map(@walk.plan)
      :start => @take_map(@plan_of(@start))
      :example(_) => @notice = "Votes pick the examples, and lines must ignore votes."
      :extremes | :samples => {}
    }
    else => panic("the model has no key {key}")
  }
}

fn Model.toggle(edit self, page: Showing) {
  @showing = if @showing == page { :live } else { page }
}

fn Model.plan_of(self, start: Size) -> Plan {
  if start == yours {
    @yours else panic("no map was taken")
  } else {
    larkhaven.starting_maps()[start].plan
  }
}

fn Model.take_map(edit self, plan: Plan) {
  (@yours, @chosen) = (plan, yours)
  @begin_from(yours)
}

fn Model.begin_from(edit self, wanted: Size) {
  requirements = Requirements {
    favors_compact: @choices.count("c") % 2 == 1,
    kept_whole: larkhaven.neighborhoods().get(@choices.count("n") % 5 - 1),
  }

  @start = wanted
  if requirements.kept_whole is some(kept)
      and not grouped(@plan_of(wanted).districts).any(ids => kept.blocks.all(id => ids.has(id))) {
    @start = wards
    @notice = "Yours splits {kept.name}, which has to stay whole, so the start is Wards."
  }

  start = @plan_of(@start)
  @walk.restart(start, requirements, if @start == yours { :by_place } else { :by_number })
  @finished.push(replace(edit @sample, first_sample(start, requirements)))
}

pub fn Model.beat(edit self) {
  if @is_paused { return }
  stages = if @pace == racing { 60 } else { 1 }
  for _ in 0..stages {
    // As for someone who's watching, there's a new map when the lines have changed.
    _ = @walk.advance()
    districts = grouped(@walk.plan.districts)
    if districts != @sample.maps.last() { @sample.maps.push(districts) }
  }
}

pub fn Model.pass_time(edit self, time: Duration) {
  @since_last_key += time
  if @is_unattended and @since_last_key >= 120s {
    (@showing, @has_figures, @pace, @is_paused) = (:live, false, steady, false)
    @notice = none
  }
}

// The largest finished sample under each set of requirements. Of two as large, it's the later.
pub fn Model.earlier_samples(self) -> List<Sample> {
  by_title = @finished.filter(sample => sample.maps.size > 1).group_by(sample => sample.title)
  by_title.values().filter_map(samples => copy samples.sorted_by(sample => sample.maps.size).last())
}

fn Model.start_name(self) -> Str { start_names[@start] }

// The words by which the screen says what the visitor has chosen.
pub fn Model.captions(self) -> List<Text> {
  var captions: List<Text> = [
    "c compact: {if @walk.requirements.favors_compact { "on" } else { "off" }} ",
    "n whole: {@walk.requirements.kept_whole?.name else "none"} ",
    "start: {@start_name()} ",
    "m start here ",
    "space {if @is_paused { "resume" } else { "pause" }} ",
    "+- {pace_names[@pace]}\n",
  ]

  if @showing is :start { captions.push("This is the starting map, {@start_name()}.") }
  if @showing is :live and @is_paused { captions.push("Paused.") }
  if @notice is some(notice) {
    captions.push(notice)
  } else if @showing is not :extremes {
    captions.push("within 5% of equal population")
  }

  captions
}

// While two districts are merged, this is the map from before. The model can't tell which map is
// an example, so there this and `shown_merge` give the live map that shows until there is one.
pub fn Model.shown_map(self) -> Districts {
  if @showing is :start { @sample.maps[0] } else { grouped(@walk.plan.districts) }
}

// Returns what's drawn while two districts are shown merged, and none at any other time.
pub fn Model.shown_merge(self) -> Districts? {
  if @showing is not :live | :example(_) or @is_paused or @pace == racing { return none }
  :merged(found) = @walk.stage else return none
  grouped(@walk.plan.districts.map(own => if own == found.pair.first {
    found.pair.second
  } else {
    own
  }))
}
