import random
import vectors { vec3 }
import ./camera { Camera }
import ./scenes { any_ring, origin, sightings_of, views_of }

// Five cameras see a low marker, and three of them see a high one. The low one's views have the
// indexes 1, 3, 5, 6 and 7.
fn two_markers(cameras: [Camera]) -> List<View> {
  var rng = random.new(1)
  low = sightings_of(edit rng, cameras, origin, 0.2)
  high = sightings_of(edit rng, cameras[..3], vec3(0.0, 0.0, 0.9), 0.2)
  views_of(cameras, (high + low).sorted_by(sighting => sighting.camera))
}

// Takes each proposal as it comes, and returns their indexes.
fn take_all(edit proposals: Proposals, edit pool: Pool) -> List<List<Int>> {
  var sets = List<List<Int>>()
  while proposals.next(pool) is some(found) {
    pool.remove(found.views)
    sets.push(found.views.map(view => view.index).sorted())
  }

  sets
}

test "the largest set comes first, and none has too few views" {
  var rng = random.new(1)
  cameras = any_ring(edit rng, 5)
  (views, min_views) = (two_markers(cameras), each(2..=6))
  var pool = Pool.of(views, 2.0), proposals = Proposals.of(views, min_views)
  sets: List<List<Int>> = [[1, 3, 5, 6, 7], [0, 2, 4]]
  expect take_all(edit proposals, edit pool) == sets.filter(set => set.size >= min_views)
}

test "what's left of a proposal that lost some views is proposed again" {
  var rng = random.new(1)
  cameras = any_ring(edit rng, 5)
  views = two_markers(cameras)
  var pool = Pool.of(views, 2.0), proposals = Proposals.of(views, 2)
  expect proposals.next(pool)?.views.size == 5

  // The caller takes another set in its place, with views of both markers.
  pool.remove(views[..2])
  expect take_all(edit proposals, edit pool) == [[3, 5, 6, 7], [2, 4]]
}
