// The views that a search may use. A frame or a long video has far too many to try every pair, so
// this picks out the few that could share a set with a given view.

import ./cones { Cone, Stretch }
import ./spot { View }

// Each camera's views are next to each other, here and in every list that's returned.
pub type Pool { dots: List<Dot>, indexes: Set<Int>, pub readonly limit: F64 }

pub data Dot { view: View, cone: Cone }

pub fn Dot.may_agree_with(self, other: Dot) -> Bool {
  @view.sighting.camera != other.view.sighting.camera and @cone.crossed_by(other.cone) is not none
}

// A dot whose cone crosses a seed's, and the part of the seed's cone that it crosses.
data Crossing { dot: read Dot, stretch: Stretch }

pub fn Pool.of(views: [View], limit: F64) -> Pool {
  dots = views.map(view => Dot { view, cone: Cone.of(view, limit) })
  Pool { dots, indexes: Set.of(views.map(view => view.index)), limit }
}

pub fn Pool.has(self, view: View) -> Bool { @indexes.has(view.index) }

pub fn Pool.first(self) -> View? { @dots.first()?.view }

pub fn Pool.remove(edit self, views: [View]) {
  for view in views { _ = @indexes.swap_remove(view.index) }
  @dots.retain(dot => @indexes.has(dot.view.index))
}

// Returns every dot that's in an agreeing set with `seed`, of at least `size` views, and perhaps
// some that aren't. Sets that need one of the indexes in `barred` don't count.
pub fn Pool.companions(self, seed: View, size: Int, barred: Set<Int>) -> List<Dot> {
  // The first test is far quicker, and leaves little for the second.
  with_partners(@crossings(seed, size, barred), size).map(each => each.dot)
}

// Like `companions`, but it passes more, since it doesn't compare the dots in pairs.
pub fn Pool.along_ray(self, seed: View, size: Int) -> List<View> {
  @crossings(seed, size, Set()).map(each => each.dot.view)
}

fn Pool.crossings(self, seed: View, size: Int, barred: Set<Int>) -> List<Crossing> {
  cone = Cone.of(seed, @limit)
  var crossings = List<Crossing>()
  for i, dot in @dots {
    if crossings.size + 1 + (@dots.size - i) < size { return [] }  // Too few dots are left.
    if dot.view.sighting.camera == seed.sighting.camera { continue }
    stretch = cone.crossed_by(dot.cone) else continue
    if not barred.has(dot.view.index) { crossings.push(Crossing { dot, stretch }) }
  }

  at_one_depth(crossings, size)
}

// Where a crossing starts or ends, along the seed's cone. `slot` stands for its camera.
data Edge { nearness: F64, slot: Int, is_start: Bool }

// Keeps the crossings that reach a depth which enough cameras cross for a set of `size`. It goes
// along the seed's cone once. A marker has a seed for each of its views, so comparing each seed's
// crossings in pairs would take the cube of the views.
fn at_one_depth(crossings: [Crossing], size: Int) -> List<Crossing> {
  by_camera = crossings.chunks_by(each => each.dot.view.sighting.camera)
  if by_camera.size + 1 < size { return [] }

  // The sort is stable, so stretches that only touch count as overlapping.
  var edges = List<Edge>()
  for is_start in [true, false] {
    for slot, own in by_camera {
      for each in own {
        nearness = if is_start { each.stretch.least } else { each.stretch.most }
        edges.push(Edge { nearness, slot, is_start })
      }
    }
  }

  edges.sort_by(edge => edge.nearness)
  var open = List.filled(by_camera.size, 0), cameras = 1, depths = List<F64>()
  for Edge { nearness, slot, is_start } in edges {
    edit stretches = open.get(slot) else panic("each camera has a slot")
    if stretches == 0 { cameras += 1 }
    stretches += if is_start { 1 } else { -1 }
    if stretches == 0 { cameras -= 1 }
    if is_start and cameras >= size { depths.push(nearness) }
  }

  crossings.filter(each => {
    next = depths.get(depths.partition_point(nearness => nearness < each.stretch.least))
    next is some(nearness) and nearness <= each.stretch.most
  })
}

fn may_share_set(a: Crossing, b: Crossing) -> Bool {
  a.stretch.overlaps(b.stretch) and a.dot.may_agree_with(b.dot)
}

// Drops crossings until each that's left has partners in enough cameras for a set of `size`.
fn with_partners(take crossings: List<Crossing>, size: Int) -> List<Crossing> {
  loop {
    kept = crossings.filter(each => has_partners(each, crossings, size))
    if kept.size == crossings.size { return kept }
    crossings = kept
  }
}

fn has_partners(crossing: Crossing, others: [Crossing], size: Int) -> Bool {
  own = crossing.dot.view.sighting.camera
  var cameras = 2, counted = own  // The set has the seed and this crossing already.
  for other in others {
    if cameras >= size { break }
    camera = other.dot.view.sighting.camera
    if camera != own and camera != counted and may_share_set(crossing, other) {
      cameras += 1
      counted = camera
    }
  }

  cameras >= size
}
