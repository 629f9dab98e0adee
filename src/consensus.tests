import random
import vectors { vec2, vec3 }
import ./guess { first_guess }
import ./scenes { aimed, any_offset, any_point, any_ring, origin, sightings_of, views_of }
import ./spot { Sighting }
import ./subsets { every_agreeing_set }

fn indexes(found: Fit?) -> List<Int> {
  (found else panic("some views agree")).views.map(view => view.index)
}

test "mismatches are left out, even if they're first and in the majority" (seed: u32) {
  var rng = random.new(seed)
  cameras = any_ring(edit rng, 12)
  var sightings = sightings_of(edit rng, cameras, any_point(edit rng, 1.0), 0.2)
  for i in 0..7 {
    sightings[i].pixel += any_offset(edit rng, 30.0 + rng.float() * 200.0)
  }

  expect indexes(from_pairs(views_of(cameras, sightings), 2.0)) == [7, 8, 9, 10, 11]
}

test "of two markers, the one with more views wins" (seed: u32) {
  var rng = random.new(seed)
  cameras = any_ring(edit rng, 7)
  low = sightings_of(edit rng, cameras, origin, 0.2)

  // No camera looks straight down, so none can take one marker for the other.
  high = sightings_of(edit rng, cameras, vec3(0.0, 0.0, 0.9), 0.2)
  (split, larger) = each((3, [3, 4, 5, 6]), (4, [0, 1, 2, 3]))
  mixed = List.filled_by(7, i => if i < split { low[i] } else { high[i] })
  expect indexes(from_pairs(views_of(cameras, mixed), 2.0)) == larger
}

test "a pair with a poor depth doesn't hide the view that would correct it" {
  places = [vec3(0.0, -5.0, 0.0), vec3(0.05, -5.0, 0.0), vec3(5.0, 0.0, 0.0)]
  cameras = places.map(place => aimed(place, origin))
  sightings = List.filled_by(3, camera => {
    Sighting { camera, pixel: vec2(if camera == 1 { 961.0 } else { 960.0 }, 540.0) }
  })

  expect indexes(from_pairs(views_of(cameras, sightings), 2.0)) == [0, 1, 2]
}

test "the pairs leave out no view that supports the spot that they end at" (seed: u32) {
  var rng = random.new(seed)
  cameras = any_ring(edit rng, 12)
  views = views_of(cameras, sightings_of(edit rng, cameras, origin, 2.5))
  found = from_pairs(views, 2.0) else panic("of so many pairs, one agrees")
  expect views.count(view => view.error(found.spot) <= 2.0) == found.views.size
}

test "a camera gives only its closest sighting" {
  var rng = random.new(1)
  cameras = any_ring(edit rng, 4)
  var sightings = sightings_of(edit rng, cameras, origin, 0.0)
  sightings.insert(3, Sighting { camera: 3, pixel: sightings[3].pixel + vec2(1.0, 0.0) })
  expect indexes(from_pairs(views_of(cameras, sightings), 2.0)) == [0, 1, 2, 4]
}

test "nothing agrees without two cameras whose rays meet" {
  var rng = random.new(1)
  cameras = any_ring(edit rng, 2)
  [a, b] = sightings_of(edit rng, cameras, origin, 0.0) else panic("there are two")
  astray = Sighting { ..b, pixel: b.pixel + vec2(0.0, 200.0) }
  sightings: List<Sighting> = each([], [a], [a, a], [a, astray])
  expect from_pairs(views_of(cameras, sightings), 2.0) is none
}

test "the search picks what trying every subset does" (seed: u32) {
  var rng = random.new(seed)
  (cameras, point) = (any_ring(edit rng, 5), any_point(edit rng, 1.0))

  // With this much noise, many sets only just agree or disagree. Two cameras have two sightings.
  noise = 2.0 + rng.float() * 8.0
  sightings = sightings_of(edit rng, cameras, point, noise)
    + sightings_of(edit rng, cameras[..2], point, noise)

  views = views_of(cameras, sightings.sorted_by(sighting => sighting.camera))
  sets = every_agreeing_set(views)
  first = from_pairs(views, 2.0) else panic("of so many pairs, one agrees")
  (best, choice) = largest(views, first, 2.0, 2, 1_000_000)
  winners = sets.filter(set => set.views.size >= best.views.size)
  expect winners.any(set => members(set) == members(best))
  expect winners.all(set => set.views.size == best.views.size)
  expect winners.all(set => set.squared_error >= best.squared_error - 1e-3)
  expect choice == if winners.size == 1 { :clear } else { :tied }
}

test "a tie isn't forgotten when the best set comes up again" {
  var rng = random.new(1)
  cameras = any_ring(edit rng, 3)
  views = views_of(cameras, sightings_of(edit rng, cameras, origin, 0.0))
  [best, other] = [0, 1].map(i => {
    Fit { views: views[i..i + 2], spot: first_guess(views), squared_error: F64(i) }
  }) else panic("there are two")

  var search = Search { best, limit: 2.0, min_views: 2, trials: Trials(0) }
  search.offer(other)
  search.offer(best)
  expect search.is_tied
  expect members(search.best) == members(best)
}
