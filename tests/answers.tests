// Reads the parts of an answer that the other tests look at.

import sightlines { Frame, Location, Used, Vector }

pub fn position_of(found: Location) -> Vector {
  :position(point) = found.estimate else panic("there's no position")
  point
}

pub fn used_of(found: Location) -> List<Int> { found.used.map(entry => entry.sighting) }

// Returns the sightings that each marker uses.
pub fn sets(frame: Frame) -> List<List<Int>> {
  frame.markers.map(marker => marker.used.map(entry => entry.sighting))
}

pub fn squared_error_of(used: [Used]) -> F64 {
  var total = 0.0
  for entry in used { total += entry.error.powi(2) }
  total
}
