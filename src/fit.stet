// Finds where some views have the least error in their pictures, without passing the limit in any,
// or coming too near to a camera.

import ./descent { settle }
import ./guess { first_guess }
import ./least_distance { keep_away }
import ./spot { Spot, View, squared_error }

// Some views, a spot that they all agree on, and the sum of their squared errors.
pub data Fit { views: List<View>, spot: Spot, squared_error: F64 }

// The better of two fits has the lower rank: more views, or as many with less error.
pub fn Fit.rank(self) -> (Int, F64) { (-@views.size, @squared_error) }

// Returns the indexes of a fit's sightings.
pub fn members(found: Fit) -> Set<Int> { Set.of(found.views.map(view => view.index)) }

// Searches from `start` for the spot with the least squared error, among those that are within
// `limit` pixels in every view, and far enough from each camera. Returns none if it finds none,
// which means that the views disagree.
pub fn fit(take views: List<View>, start: Spot, limit: F64) -> Fit? {
  // Most fits end far enough away by themselves, and steps are faster if they needn't see to that.
  at_any_distance = try settle(views, start, limit, keeps_away: false)
  spot = try keep_away(views, at_any_distance, limit)
  Fit { squared_error: squared_error(views, spot), views, spot }
}

// Like `fit`, but from a first guess. There has to be a view.
pub fn fit_afresh(take views: List<View>, limit: F64) -> Fit? {
  start = first_guess(views)
  fit(views, start, limit)
}
