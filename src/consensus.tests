import random
import vectors { vec2, vec3 }
import ./scenes { any_offset, any_point, any_ring, origin, sightings_of, views_of }
import ./spot { Sighting }

fn indexes(found: Fit?) -> List<Int> {
  (found else panic("some views agree")).views.map(view => view.index)
}

test "mismatches are left out, even if they're first and in the majority" (seed: u32) {
  var rng = random.new(seed)
  cameras = any_ring(edit rng, 12)
  var sightings = sightings_of(edit rng, cameras, any_point(edit rng, 1.0), 0.2)
  for i in 0..7 {
    sightings[i].pixel += any_offset(edit rng, 30.0 + rng.float() * 200.0)
  }

  expect indexes(from_pairs(views_of(cameras, sightings), 2.0)) == [7, 8, 9, 10, 11]
}

test "of two markers, the one with more views wins" (seed: u32) {
  var rng = random.new(seed)
  cameras = any_ring(edit rng, 7)
  low = sightings_of(edit rng, cameras, origin, 0.2)

  // No camera looks straight down, so none can take one marker for the other.
  high = sightings_of(edit rng, cameras, vec3(0.0, 0.0, 0.9), 0.2)
  mixed = List.filled_by(7, i => if i < 3 { low[i] } else { high[i] })
  expect indexes(from_pairs(views_of(cameras, mixed), 2.0)) == [3, 4, 5, 6]
}

test "a camera gives only its closest sighting" {
  var rng = random.new(1)
  cameras = any_ring(edit rng, 4)
  var sightings = sightings_of(edit rng, cameras, origin, 0.0)
  sightings.insert(3, Sighting { camera: 3, pixel: sightings[3].pixel + vec2(1.0, 0.0) })
  expect indexes(from_pairs(views_of(cameras, sightings), 2.0)) == [0, 1, 2, 4]
}

test "nothing agrees without two cameras whose rays meet" {
  var rng = random.new(1)
  cameras = any_ring(edit rng, 2)
  [a, b] = sightings_of(edit rng, cameras, origin, 0.0) else panic("there are two")
  astray = Sighting { ..b, pixel: b.pixel + vec2(0.0, 200.0) }
  sightings: List<Sighting> = each([], [a], [a, a], [a, astray])
  expect from_pairs(views_of(cameras, sightings), 2.0) is none
}
