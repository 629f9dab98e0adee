// Makes a first guess at where some views meet, for a fit to start from.

import ./camera { baseline }
import ./spot { Spot, View, is_seen, nearest }

// Returns a rough place for the views to meet, on one of their rays. There has to be a view.
pub fn first_guess(views: [View]) -> Spot {
  // The closer a camera is to the marker, the less its ray can miss by.
  first = views.first() else panic("there's a view")
  guess = guess_along(nearest(views, crossing(first, views)), views)
  if is_seen(views, guess) { return guess }

  // The crossing may also have been too rough to tell which camera is the closest.
  other = guess_along(nearest(views, guess), views)
  better_of(best_depth(guess, views), best_depth(other, views), views)
}

fn guess_along(along: View, views: [View]) -> Spot {
  // Rays that are almost parallel can cross anywhere, even behind their cameras.
  better_of(ahead_of_all(along, views), crossing(along, views), views)
}

// A tie goes to `a`.
fn better_of(a: Spot, b: Spot, views: [View]) -> Spot {
  if squared_miss(views, b) < squared_miss(views, a) { b } else { a }
}

// Tries other depths on a spot's ray, from the distance of the farthest camera to 1/65,536 of that.
// If one camera is far closer to the marker than another, the far one's noise can put the crossing
// anywhere on the ray, even where the far camera can't see it.
fn best_depth(guess: Spot, views: [View]) -> Spot {
  var span = 0.0
  for view in views {
    span = max(span, baseline(guess.anchor, view.camera.position).length())
  }

  var best = guess, least = squared_miss(views, guess)
  for i in 0..=8 {
    spot = Spot { ..guess, nearness: (4.0).powi(i) / span }
    miss = squared_miss(views, spot)
    if miss < least {
      best = spot
      least = miss
    }
  }

  best
}

fn squared_miss(views: [View], spot: Spot) -> F64 {
  var total = 0.0
  for view in views {
    miss = view.miss(spot) else return F64.infinity()
    total += miss.error.powi(2) + miss.overshoot.powi(2)
  }

  total
}

// Returns the spot on the ray of `along` that's most nearly on all of the others.
fn crossing(along: View, views: [View]) -> Spot {
  var pull = 0.0, weight = 0.0
  for view in views {
    across = view.direction.cross(baseline(along.camera.position, view.camera.position))
    pull += across.dot(view.direction.cross(along.direction))
    weight += across.length_squared()
  }

  nearness = if pull > 0.0 and weight > 0.0 { pull / weight } else { 0.0 }
  Spot { anchor: along.camera.position, direction: along.direction, nearness }
}

// Returns the middle of the part of the ray of `along` that's ahead of every camera. That's
// infinitely far away, unless a camera looks back toward this one.
fn ahead_of_all(along: View, views: [View]) -> Spot {
  var near = 0.0, far = F64.infinity()
  for view in views {
    alignment = view.direction.dot(along.direction)
    level = view.direction.dot(baseline(along.camera.position, view.camera.position)) / alignment
    if alignment > 0.0 { near = max(near, level) }
    if alignment < 0.0 { far = min(far, level) }
  }

  nearness = if near < far { 2.0 / (near + far) } else { 0.0 }
  Spot { anchor: along.camera.position, direction: along.direction, nearness }
}
