// The state of the exhibit, and what a visitor can do to it. It knows nothing about the screen.
import ./plan { StartingMap }

pub type Exhibit { starts: List<StartingMap>, chosen: Size = 0 } where chosen < starts.size

pub fn Exhibit.new(take starts: List<StartingMap>) -> Exhibit {
  require not starts.is_empty()

  Exhibit { starts }
}

pub fn Exhibit.start(self) -> read StartingMap { @starts[@chosen] }

pub fn Exhibit.choose_next_start(edit self) { @chosen = (@chosen + 1) % @starts.size }
