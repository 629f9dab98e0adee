// The views of a frame that a search may use. A frame has far too many to fit every pair, so this
// picks out the few that could share a set with a given view.

import ./cones { Cone, Stretch }
import ./spot { View }

// Each camera's views are next to each other, here and in every list that's returned.
pub type Pool { dots: List<Dot>, indexes: Set<Int>, pub readonly limit: F64 }

pub data Dot { view: View, cone: Cone }

pub fn Dot.may_agree_with(self, other: Dot) -> Bool {
  @view.sighting.camera != other.view.sighting.camera and @cone.crossed_by(other.cone) is not none
}

// A dot whose cone crosses a seed's, and the part of the seed's cone that it crosses.
data Crossing { dot: read Dot, stretch: Stretch }

pub fn Pool.of(views: [View], limit: F64) -> Pool {
  dots = views.map(view => Dot { view, cone: Cone.of(view, limit) })
  Pool { dots, indexes: Set.of(views.map(view => view.index)), limit }
}

pub fn Pool.has(self, view: View) -> Bool { @indexes.has(view.index) }

pub fn Pool.first(self) -> View? { @dots.first()?.view }

pub fn Pool.remove(edit self, views: [View]) {
  for view in views { _ = @indexes.swap_remove(view.index) }
  @dots.retain(dot => @indexes.has(dot.view.index))
}

// Returns every dot that's in an agreeing set with `seed`, of at least `size` views, and perhaps
// some that aren't. Sets that need one of the indexes in `barred` don't count.
pub fn Pool.companions(self, seed: View, size: Int, barred: Set<Int>) -> List<Dot> {
  cone = Cone.of(seed, @limit)
  var crossings = List<Crossing>()
  for dot in @dots {
    if dot.view.sighting.camera == seed.sighting.camera { continue }
    stretch = cone.crossed_by(dot.cone) else continue
    if not barred.has(dot.view.index) { crossings.push(Crossing { dot, stretch }) }
  }

  // The first test is far quicker, and leaves little for the second.
  at_one_depth = with_partners(crossings, size, (a, b) => a.stretch.overlaps(b.stretch))
  with_partners(at_one_depth, size, may_share_set).map(each => each.dot)
}

fn may_share_set(a: Crossing, b: Crossing) -> Bool {
  a.stretch.overlaps(b.stretch) and a.dot.may_agree_with(b.dot)
}

// Drops crossings until each that's left has partners in enough cameras for a set of `size`.
fn with_partners(
  take crossings: List<Crossing>,
  size: Int,
  are_partners: fn(Crossing, Crossing) -> Bool,
) -> List<Crossing> {
  loop {
    kept = crossings.filter(a => has_partners(a, crossings, size, b => are_partners(a, b)))
    if kept.size == crossings.size { return kept }
    crossings = kept
  }
}

fn has_partners(
  crossing: Crossing,
  others: [Crossing],
  size: Int,
  is_partner: fn(Crossing) -> Bool,
) -> Bool {
  own = crossing.dot.view.sighting.camera
  var cameras = 2, counted = own  // The set has the seed and this crossing already.
  for other in others {
    if cameras >= size { break }
    camera = other.dot.view.sighting.camera
    if is_partner(other) and camera != own and camera != counted {
      cameras += 1
      counted = camera
    }
  }

  cameras >= size
}
