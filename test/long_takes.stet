// The time for a long video grows no faster than the square of its sightings. That takes the built
// program to show, since a test's clock is simulated.

import math { tau }
import sightlines { Camera, Frame, Lens, Sighting, Vector, locate_frame }
import vectors { vec3 }

// Four times the pictures take 16 times as long by the square, and 64 by the cube.
const most_growth = 30.0

const marker: Vector = vec3(0.0, 0.0, 1.2)

data Take { cameras: List<Camera>, sightings: List<Sighting> }

fn main() {
  expect_square("a frame of one marker", 500, one_marker, shot => {
    frame = frame_of(shot)
    frame.markers is [only]
      and only.estimate is :position(point)
      and is_near(point, marker)
      and only.used.size == shot.cameras.size
      and only.choice == :clear
      and not frame.is_unfinished
  })
}

fn one_marker(count: Size) -> Take { circling(count, _ => [marker]) }

// The camera goes once around. `points_in` gives the markers that are seen in each picture.
fn circling(count: Size, points_in: fn(Int) -> List<Vector>) -> Take {
  var shot = Take { cameras: [], sightings: [] }
  for i in 0..count {
    angle = tau * F64(i) / F64(count)
    camera = aimed_from(vec3(5.0 * angle.cos(), 5.0 * angle.sin(), 2.8))
    for point in points_in(i) {
      pixel = camera.project(point) else panic("every camera faces the markers")
      shot.sightings.push(Sighting { camera: i, pixel })
    }

    shot.cameras.push(camera)
  }

  shot
}

fn aimed_from(position: Vector) -> Camera {
  (middle, up) = (vec3(0.0, 0.0, 1.0), vec3(0.0, 0.0, 1.0))
  Camera.looking_at(position, middle, up, Lens.pinhole(1920, 1080, 1000.0)) catch e { panic("{e}") }
}

fn frame_of(shot: Take) -> Frame {
  locate_frame(shot.cameras, shot.sightings) catch e { panic("{e}") }
}

fn is_near(a: Vector, b: Vector) -> Bool { (a - b).length() < 0.001 }

// `is_right` makes the call that's timed, and checks its answer.
fn expect_square(name: Str, count: Size, film: fn(Size) -> Take, is_right: fn(Take) -> Bool) {
  expect_ratio(name, film(count * 4), film(count), most_growth, is_right)
}

// A busy machine only ever adds time, so this goes by the best of up to three runs of each.
fn expect_ratio(name: Str, shot: Take, base: Take, most: F64, is_right: fn(Take) -> Bool) {
  Console.print(name)
  var seconds = F64.infinity(), base_seconds = F64.infinity()
  for _ in 0..3 {
    base_seconds = min(base_seconds, seconds_for(base, is_right))
    seconds = min(seconds, seconds_for(shot, is_right))
    Console.print("  {seconds.to_fixed(3)} s, against {base_seconds.to_fixed(3)} s")
    if seconds <= base_seconds * most { return }
  }

  panic("that took too long")
}

fn seconds_for(shot: Take, is_right: fn(Take) -> Bool) -> F64 {
  start = Clock.monotonic()
  if not is_right(shot) { panic("the answer is wrong") }
  (Clock.monotonic() - start).float_seconds()
}
