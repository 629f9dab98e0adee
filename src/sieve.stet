// Grows pairs of views into sets, and skips the pairs that can't beat the best set. Growing a pair
// goes through every view, so growing each pair that agrees would take the cube of the views.

import ./fit { Fit, fit_afresh }
import ./growth { grow }
import ./pool { Pool }
import ./spot { Spot, View }

// A seed gets a shortlist once this many of its pairs have been grown in vain, which takes about as
// long as making one. Most seeds never need it, and until then every pair passes.
const most_dead_ends = 16

pub type Sieve {
  views: [View],
  limit: F64,
  pool: Pool? = none,
  // The index of the last pair's first view, the seed. The rest of the fields are about that seed.
  seed: Int? = none,
  dead_ends: Size = 0,
  shortlist: Shortlist? = none,
}

// The views of other cameras that could be in a large enough set with the seed.
data Shortlist { by_camera: List<List<View>>, indexes: Set<Int> }

// Each camera's views have to be next to each other.
pub fn Sieve.new(views: [View], limit: F64) -> Sieve { Sieve { views, limit } }

// Returns the set that a pair grows into, if that has more than `size_to_beat` views. The size may
// never fall from one call to the next. It's fastest if each seed's pairs come together.
pub inline fn Sieve.grow_pair(edit self, seed: View, other: View, size_to_beat: Size) -> Fit? {
  if @seed != seed.index { @start_seed(seed) }
  if @rules_out(other) { return none }
  pair = try fit_afresh([seed, other], @limit)
  if not @may_beat(pair.spot, size_to_beat) { return none }
  grown = grow(@views, pair.spot, size_to_beat, @limit)
  if grown is none { @count_dead_end(seed, size_to_beat) }
  grown
}

fn Sieve.start_seed(edit self, seed: View) {
  @seed = seed.index
  @dead_ends = 0
  @shortlist = none
}

// Notes that a pair didn't grow past `size_to_beat`.
fn Sieve.count_dead_end(edit self, seed: View, size_to_beat: Size) {
  if @dead_ends == most_dead_ends { return }
  @dead_ends += 1
  if @dead_ends < most_dead_ends { return }

  if @pool is none { @pool = Pool.of(@views, @limit) }
  near = (@pool else panic("it's just been made")).along_ray(seed, size_to_beat + 1)
  @shortlist = Shortlist {
    by_camera: near.chunks_by(view => view.sighting.camera).map(own => copy own),
    indexes: Set.of(near.map(view => view.index)),
  }
}

fn Sieve.rules_out(self, view: View) -> Bool {
  @shortlist is some(list) and not list.indexes.has(view.index)
}

// Whether more than `size_to_beat` cameras may support a spot that the seed does. The cameras that
// don't are moved to the front, since they'll most likely rule out the next spot too.
fn Sieve.may_beat(edit self, spot: Spot, size_to_beat: Int) -> Bool {
  edit list = @shortlist else return true
  var misses = 0
  for i in 0..list.by_camera.size {
    if list.by_camera[i].any(view => view.supports(spot, @limit)) { continue }
    list.by_camera.swap(misses, i)
    misses += 1
    if list.by_camera.size - misses < size_to_beat { return false }
  }

  true
}
