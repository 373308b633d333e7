// What a visitor asks of the maps, beyond the rules that every Plan keeps.

pub data Requirements { favors_compact: Bool = false }

pub fn Requirements.title(self) -> Text {
  if @favors_compact { "Compact" } else { "Any shape" }
}
