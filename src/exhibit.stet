// The state of the exhibit, and what a visitor can do to it. It knows nothing about the screen.
import ./town { Town }

pub type Exhibit { pub readonly town: Town }

pub fn Exhibit.new(take town: Town) -> Exhibit { Exhibit { town } }
