import random
import vectors { vec2 }
import ./scenes { aimed, any_point, any_ring, origin, sightings_of, views_of }
import ./spot { Sighting, first_guess }

type Count = Int where 2 <= it <= 8

fn fitted(views: [View]) -> Spot { refine(views, first_guess(views)) else panic("they meet") }

fn position_of(spot: Spot) -> Vector { spot.position() else panic("it has a depth") }

fn spot_at(point: Vector) -> Spot {
  Spot { anchor: point - vec3(1.0, 0.0, 0.0), direction: vec3(1.0, 0.0, 0.0), nearness: 1.0 }
}

test "exact sightings give the exact point" (seed: u32, count: Count) {
  var rng = random.new(seed)
  (cameras, point) = (any_ring(edit rng, count), any_point(edit rng, 1.0))
  views = views_of(cameras, sightings_of(edit rng, cameras, point, 0.0))
  expect (position_of(fitted(views)) - point).length() < 1e-9
}

test "neither the true point nor any nearby has less error" (seed: u32, count: Count) {
  var rng = random.new(seed)
  (cameras, point) = (any_ring(edit rng, count), any_point(edit rng, 1.0))
  views = views_of(cameras, sightings_of(edit rng, cameras, point, 2.0))
  found = fitted(views)
  least = squared_error(views, found)
  expect least <= squared_error(views, spot_at(point))
  for _ in 0..20 {
    expect least <= squared_error(views, spot_at(position_of(found) + any_point(edit rng, 1e-4)))
  }
}

test "rays that spread apart meet infinitely far away, and not behind the cameras" {
  cameras = [0.0, 1.0].map(x => aimed(vec3(x, 0.0, 0.0), vec3(x, 1.0, 0.0)))
  views = views_of(cameras, [
    Sighting { camera: 0, pixel: vec2(959.0, 540.0) },
    Sighting { camera: 1, pixel: vec2(961.0, 540.0) },
  ])

  found = fitted(views)
  expect found.position() is none
  expect views.all(view => view.error(found).is_near(1.0, 1e-6))
}

test "cameras that face each other find a spot that both can see" (seed: u32) {
  var rng = random.new(seed)
  cameras = [-3.0, 5.0].map(x => aimed(vec3(x, 0.0, 0.0), origin))
  views = views_of(cameras, sightings_of(edit rng, cameras, origin, each(0.0, 1.0)))

  // The least error may be right at one camera's lens, but a finite error is in front of both.
  expect squared_error(views, fitted(views)) <= squared_error(views, spot_at(origin)) + 1e-18
}

test "cameras that are back to back have nowhere to meet" {
  cameras = [-1.0, 1.0].map(x => aimed(vec3(x, 0.0, 0.0), vec3(2.0 * x, 0.0, 0.0)))
  views = views_of(cameras, [0, 1].map(camera => Sighting { camera, pixel: vec2(960.0, 540.0) }))
  expect refine(views, first_guess(views)) is none
}
