import random
import vectors { vec2, vec3 }
import ./camera { Camera, Vector }
import ./scenes {
  aimed, any_offset, any_point, any_ring, origin, pixel_of, sightings_of, stereo, views_of,
}
import ./spot { Sighting }

type Count = Int where 2 <= it <= 8

fn fitted(views: [View], limit: F64 = 100.0) -> Spot {
  (fit(views, first_guess(views), limit) else panic("they agree")).spot
}

fn position_of(spot: Spot) -> Vector { spot.position() else panic("it has a depth") }

fn spot_at(point: Vector) -> Spot {
  Spot { anchor: point - vec3(1.0, 0.0, 0.0), direction: vec3(1.0, 0.0, 0.0), nearness: 1.0 }
}

test "exact sightings give the exact point" (seed: u32, count: Count) {
  var rng = random.new(seed)
  (cameras, point) = (any_ring(edit rng, count), any_point(edit rng, 1.0))
  views = views_of(cameras, sightings_of(edit rng, cameras, point, 0.0))
  expect (position_of(fitted(views)) - point).length() < 1e-9
}

test "neither the true point nor any nearby has less error" (seed: u32, count: Count) {
  var rng = random.new(seed)
  (cameras, point) = (any_ring(edit rng, count), any_point(edit rng, 1.0))
  views = views_of(cameras, sightings_of(edit rng, cameras, point, 2.0))
  found = fitted(views)
  least = squared_error(views, found)
  expect least <= squared_error(views, spot_at(point))
  for _ in 0..20 {
    expect least <= squared_error(views, spot_at(position_of(found) + any_point(edit rng, 1e-4)))
  }
}

test "rays that spread apart meet infinitely far away, and not behind the cameras" {
  cameras = stereo()
  views = views_of(cameras, [
    Sighting { camera: 0, pixel: vec2(959.0, 540.0) },
    Sighting { camera: 1, pixel: vec2(961.0, 540.0) },
  ])

  found = fitted(views)
  expect found.position() is none
  expect views.all(view => view.error(found).is_near(1.0, 1e-6))
}

test "cameras that face each other find a spot that both can see" (seed: u32) {
  var rng = random.new(seed)
  cameras = [-3.0, 5.0].map(x => aimed(vec3(x, 0.0, 0.0), origin))
  views = views_of(cameras, sightings_of(edit rng, cameras, origin, each(0.0, 1.0)))

  // The least error may be right at one camera's lens, but a finite error is in front of both.
  expect squared_error(views, fitted(views)) <= squared_error(views, spot_at(origin)) + 1e-18
}

test "cameras that are back to back have nowhere to meet" {
  cameras = [-1.0, 1.0].map(x => aimed(vec3(x, 0.0, 0.0), vec3(2.0 * x, 0.0, 0.0)))
  views = views_of(cameras, [0, 1].map(camera => Sighting { camera, pixel: vec2(960.0, 540.0) }))
  expect fit(views, first_guess(views), 100.0) is none
}

// Three cameras in a row. Only the last sees the marker lower, by `drop` pixels.
fn row_with_drop(drop: F64) -> (List<Camera>, List<Sighting>) {
  cameras = [-1.0, 1.0, 0.0].map(x => aimed(vec3(x, -5.0, 0.0), vec3(x, 0.0, 0.0)))
  pixels = [vec2(1160.0, 540.0), vec2(760.0, 540.0), vec2(960.0, 540.0 + drop)]
  (cameras, List.filled_by(3, i => Sighting { camera: i, pixel: pixels[i] }))
}

test "a compromise keeps a view that least squares would leave over the limit" {
  (cameras, sightings) = row_with_drop(3.6)
  views = views_of(cameras, sightings)
  expect views[2].error(fitted(views)).is_near(2.4, 1e-6)

  found = fitted(views, 2.0)
  expect 1.9999 < views[2].error(found) <= 2.0
  expect views[0].error(found).is_near(1.6, 1e-4)
}

test "a compromise is found under a tiny limit too" {
  (cameras, sightings) = row_with_drop(1.8e-6)
  views = views_of(cameras, sightings)
  expect fit(views, first_guess(views), 1e-6) is not none
}

test "views disagree just when no compromise is within the limit" {
  drop = each(3.999, 4.001, 50.0)
  (cameras, sightings) = row_with_drop(drop)
  views = views_of(cameras, sightings)
  expect (fit(views, first_guess(views), 2.0) is none) == (drop > 4.0)
}

fn expect_agreement_near_limit(seed: u32, count: Count) {
  var rng = random.new(seed)
  (cameras, point) = (any_ring(edit rng, count), any_point(edit rng, 1.0))
  sightings = List.filled_by(count, i => {
    Sighting { camera: i, pixel: pixel_of(cameras[i], point) + any_offset(edit rng, 1.9999) }
  })

  views = views_of(cameras, sightings)
  found = fitted(views, 2.0)
  expect views.all(view => view.error(found) <= 2.0)
  expect squared_error(views, found) <= squared_error(views, spot_at(point))
}

test "views agree even if each is almost at the limit" (seed: u32, count: Count) {
  expect_agreement_near_limit(seed, count)
}

test "two views that barely overlap agree" { expect_agreement_near_limit(1604153935, 4) }
