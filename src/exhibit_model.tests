// A plain account of what the exhibit should be showing, written from README.md and NOTES.md. It
// takes its lines from a Walk of its own, and is never given any votes.
import ./larkhaven
import ./plan { District, Plan }
import ./requirements { Requirements }
import ./screen_reader { Districts }
import ./town { BlockId }
import ./walk { Walk }

// `maps` has each map visited, beginning with the starting map.
pub data Sample { title: Text, maps: List<Districts> }

pub type Showing = live | start | example(Size) | extremes | samples

// The paces are numbered from the slowest.
const pace_names = ["slow", "steady", "brisk", "racing"]
const steady = 1
const racing = 3

pub type Model {
  pub readonly sample: Sample,
  // Every sample that has ended, oldest first.
  finished: List<Sample> = [],
  pub readonly showing: Showing = :live,
  pub readonly has_figures: Bool = false,
  walk: Walk,
  pace: Int = steady,
  is_paused: Bool = false,
  is_unattended: Bool,
  since_last_key: Duration = 0s,
  // Every c, n and s that has been pressed.
  choices: Text = "",
}

pub fn Model.new(seed: Int, is_unattended: Bool = false) -> Model {
  start = larkhaven.starting_maps()[0].plan
  Model {
    sample: first_sample(start, Requirements {}),
    walk: Walk(start, Requirements {}, seed),
    is_unattended,
  }
}

fn first_sample(start: Plan, requirements: Requirements) -> Sample {
  var title: Text = if requirements.favors_compact { "Compact" } else { "Any shape" }
  if requirements.kept_whole is some(kept) { title += ", {kept.name} whole" }
  Sample { title, maps: [grouped(start.districts)] }
}

fn grouped(owners: [District]) -> Districts {
  var blocks = Map<District, List<BlockId>>()
  for id, owner in owners { blocks.get_or_insert(owner, []).push(id) }
  blocks.values()
}

pub fn Model.press(edit self, key: Char) {
  @since_last_key = 0s
  match key {
    'x' | '8' | '9' => {}
    ' ' => @is_paused = not @is_paused
    '+' => @pace = min(@pace + 1, racing)
    '-' => @pace = max(@pace - 1, 0)
    'v' => @toggle(:start)
    't' => @toggle(:samples)
    'e' => @toggle(:extremes)
    '0'..='7' => @toggle(:example(Int(key) - Int('0')))
    'd' if @showing is :extremes | :samples => (@showing, @has_figures) = (:live, true)
    'd' => @has_figures = not @has_figures
    'c' | 'n' | 's' => @choose(key)
    else => panic("the model has no key {key}")
  }
}

fn Model.toggle(edit self, page: Showing) {
  @showing = if @showing == page { :live } else { page }
}

fn Model.choose(edit self, key: Char) {
  @choices.push_char(key)
  start = larkhaven.starting_maps()[@choices.count("s") % 3].plan
  requirements = Requirements {
    favors_compact: @choices.count("c") % 2 == 1,
    kept_whole: larkhaven.neighborhoods().get(@choices.count("n") % 5 - 1),
  }

  @walk.restart(start, requirements)
  @finished.push(replace(edit @sample, first_sample(start, requirements)))
}

pub fn Model.beat(edit self) {
  if @is_paused { return }
  stages = if @pace == racing { 60 } else { 1 }
  for _ in 0..stages {
    // As for someone who's watching, there's a new map when the lines have changed.
    _ = @walk.advance()
    districts = grouped(@walk.plan.districts)
    if districts != @sample.maps.last() { @sample.maps.push(districts) }
  }
}

pub fn Model.pass_time(edit self, time: Duration) {
  @since_last_key += time
  if @is_unattended and @since_last_key >= 120s {
    (@showing, @has_figures, @pace, @is_paused) = (:live, false, steady, false)
  }
}

// The largest finished sample under each set of requirements. Of two as large, it's the later.
pub fn Model.earlier_samples(self) -> List<Sample> {
  by_title = @finished.filter(sample => sample.maps.size > 1).group_by(sample => sample.title)
  by_title.values().filter_map(samples => copy samples.sorted_by(sample => sample.maps.size).last())
}

fn Model.start_name(self) -> Str { ["Wards", "Strips", "Bands"][@choices.count("s") % 3] }

// The words by which the screen says what the visitor has chosen.
pub fn Model.captions(self) -> List<Text> {
  var captions: List<Text> = [
    "c compact: {if @walk.requirements.favors_compact { "on" } else { "off" }} ",
    "n whole: {@walk.requirements.kept_whole?.name else "none"} ",
    "start: {@start_name()} ",
    "space {if @is_paused { "resume" } else { "pause" }} ",
    "+- {pace_names[@pace]}\n",
  ]

  if @showing is :start { captions.push("This is the starting map, {@start_name()}.") }
  if @showing is :live and @is_paused { captions.push("Paused.") }
  captions
}

// While two districts are merged, this is the map from before. The model can't tell which map is
// an example, so there this and `shown_merge` give the live map that shows until there is one.
pub fn Model.shown_map(self) -> Districts {
  if @showing is :start { @sample.maps[0] } else { grouped(@walk.plan.districts) }
}

// Returns what's drawn while two districts are shown merged, and none at any other time.
pub fn Model.shown_merge(self) -> Districts? {
  if @showing is not :live | :example(_) or @is_paused or @pace == racing { return none }
  :merged(found) = @walk.stage else return none
  grouped(@walk.plan.districts.map(own => if own == found.pair.first {
    found.pair.second
  } else {
    own
  }))
}
