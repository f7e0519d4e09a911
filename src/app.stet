// What the user is looking at, and what they can do to it. This module draws nothing.
import ./holes { Hole }

// The state is copied at every key, so whatever grows with the data is frozen.
pub type App { holes: Frozen<List<Hole>>, hole_index: Size = 0 }

pub fn App.new(take holes: List<Hole>) -> App {
  require holes.size > 0

  App { holes: Frozen.of(holes) }
}

pub fn App.hole(self) -> read Hole { @holes.value[@hole_index] }
