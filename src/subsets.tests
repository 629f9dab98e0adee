// A slow model for the two searches, which fits every subset of the views. It takes the package's
// fit on trust, unlike slow_search.tests, and shares nothing else with them.

import ./fit { Fit, fit_afresh }
import ./spot { View }

// Returns every subset that agrees and has two or more cameras, none of them twice.
pub fn every_agreeing_set(views: [View]) -> List<Fit> {
  var found = List<Fit>()
  for mask in 0..(2).pow(views.size) {
    subset = views.filter(view => ((mask >> view.index) & 1) == 1)
    cameras = Set.of(subset.map(view => view.sighting.camera))
    if subset.size < 2 or cameras.size < subset.size { continue }
    if fit_afresh(subset, 2.0) is some(agreed) { found.push(agreed) }
  }

  found
}
