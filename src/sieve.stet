// Tells which pairs with one view, the seed, can't lead to a set that beats the best. Growing a
// pair goes through every view, so growing each pair that agrees would take the cube of the views.
// This may pass a pair that leads nowhere, but never rules out one that would beat the best.

import ./pool { Pool }
import ./spot { Spot, View }

// A seed gets a shortlist once this many of its pairs have been grown in vain, which takes about as
// long as making one. Most seeds never need it, and until then every pair passes.
const most_dead_ends = 16

pub type Sieve {
  views: [View],
  limit: F64,
  pool: Pool? = none,
  dead_ends: Size = 0,
  shortlist: Shortlist? = none,
}

// The views of other cameras that could be in a large enough set with the seed.
data Shortlist { by_camera: List<List<View>>, indexes: Set<Int> }

// Each camera's views have to be next to each other.
pub fn Sieve.new(views: [View], limit: F64) -> Sieve { Sieve { views, limit } }

// Call this before each seed's pairs.
pub fn Sieve.start_seed(edit self) {
  @dead_ends = 0
  @shortlist = none
}

// Notes that a pair didn't grow past `size_to_beat`, which may never fall.
pub fn Sieve.count_dead_end(edit self, seed: View, size_to_beat: Size) {
  if @dead_ends == most_dead_ends { return }
  @dead_ends += 1
  if @dead_ends < most_dead_ends { return }

  if @pool is none { @pool = Pool.of(@views, @limit) }
  near = (@pool else panic("it's just been made")).along_ray(seed, size_to_beat + 1)
  @shortlist = Shortlist {
    by_camera: near.chunks_by(view => view.sighting.camera).map(own => copy own),
    indexes: Set.of(near.map(view => view.index)),
  }
}

pub fn Sieve.rules_out(self, view: View) -> Bool {
  @shortlist is some(list) and not list.indexes.has(view.index)
}

// Whether more than `size_to_beat` cameras may support a spot that the seed does. The cameras that
// don't are moved to the front, since they'll most likely rule out the next spot too.
pub fn Sieve.may_beat(edit self, spot: Spot, size_to_beat: Int) -> Bool {
  edit list = @shortlist else return true
  var misses = 0
  for i in 0..list.by_camera.size {
    if list.by_camera[i].any(view => view.supports(spot, @limit)) { continue }
    list.by_camera.swap(misses, i)
    misses += 1
    if list.by_camera.size - misses < size_to_beat { return false }
  }

  true
}
