// The time for a long video grows no faster than the square of its sightings. That takes the built
// program to show, since a test's clock is simulated.

import math { tau }
import random
import sightlines { Camera, Frame, Lens, Location, Sighting, Vector, locate, locate_frame }
import vectors { vec2, vec3 }

// Four times the pictures take 16 times as long by the square, and 64 by the cube.
const most_growth = 30.0

const marker: Vector = vec3(0.0, 0.0, 1.2)

data Take { cameras: List<Camera>, sightings: List<Sighting> }

fn main() {
  time_frames()
  time_markers()
}

fn time_frames() {
  expect_square("a frame of one marker", 1_250, one_marker, shot => {
    frame = frame_of(shot)
    frame.markers is [only]
      and only.estimate is :position(point)
      and is_near(point, marker)
      and only.used.size == shot.cameras.size
      and only.choice == :clear
      and not frame.is_unfinished
  })

  expect_square("a frame of two markers in turn", 500, slipping, shot => finds(shot, 2))
  expect_square("a frame of four markers", 250, stacked, shot => finds(shot, 4))
  expect_square("a frame of markers that are often hidden", 250, flickering, shot => finds(shot, 4))
  expect_square("a frame with strays", 500, straying, shot => finds(shot, 1))
}

fn time_markers() {
  expect_square("a tracker that slips", 625, slipping, keeps_the_first)
  expect_ratio("that against strays", slipping(1_250), straying(1_250), 1.2, keeps_the_first)
  expect_square("four candidates", 150, stacked, shot => {
    found = location_of(shot)
    is_in_stack(found)
      and found.used.size == shot.cameras.size
      and found.rejected.all(entry => entry.reason is :too_far(_))
      and found.choice != :clear
  })

  expect_square("candidates that are often hidden", 200, flickering, shot => {
    is_in_stack(location_of(shot))
  })

  expect_square("candidates that each just miss a view", 150, with_near_misses, shot => {
    location_of(shot).used.size >= shot.cameras.size - 1
  })
}

// Whether the answer is the marker, from the first three fifths of the pictures.
fn keeps_the_first(shot: Take) -> Bool {
  found = location_of(shot)
  found.estimate is :position(point)
    and is_near(point, marker)
    and found.used.map(entry => entry.sighting) == List.filled_by(shot.cameras.size * 3 / 5, i => i)
    and found.rejected.all(entry => entry.reason is :too_far(_))
    and found.choice != :tied
}

fn is_in_stack(found: Location) -> Bool {
  found.estimate is :position(point) and stack().any(each => is_near(point, each))
}

// Whether a frame is finished, and has this many markers that at least a third of the pictures see.
fn finds(shot: Take, count: Int) -> Bool {
  frame = frame_of(shot)
  not frame.is_unfinished
    and frame.markers.count(each => each.used.size * 3 >= shot.cameras.size) == count
}

fn one_marker(count: Size) -> Take { circling(count, _ => [marker]) }

// The tracker slips to a neighbor for the last two fifths of the take.
fn slipping(count: Size) -> Take {
  circling(count, i => [if i * 5 < count * 3 { marker } else { vec3(0.3, 0.2, 0.8) }])
}

// For those two fifths it's at random pixels instead.
fn straying(count: Size) -> Take {
  var shot = one_marker(count), rng = random.new(1)
  for edit sighting in shot.sightings[count * 3 / 5..] {
    sighting.pixel = vec2(rng.float() * 1920.0, rng.float() * 1080.0)
  }

  shot
}

fn stack() -> List<Vector> { [0.6, 0.9, 1.2, 1.5].map(z => vec3(0.0, 0.0, z)) }

fn stacked(count: Size) -> Take { circling(count, _ => stack()) }

// One picture's dots are just over the limit, so every marker looks as if it could beat the others.
fn with_near_misses(count: Size) -> Take {
  var shot = stacked(count)
  for edit sighting in shot.sightings {
    if sighting.camera == count / 3 { sighting.pixel.y += 3.0 }
  }

  shot
}

// Three in ten of the stack's dots are hidden, and the rest are noisy.
fn flickering(count: Size) -> Take {
  var shot = stacked(count), rng = random.new(1)
  shot.sightings.retain(_ => rng.chance(0.7))
  for edit sighting in shot.sightings { sighting.pixel += vec2(rng.normal(), rng.normal()) * 0.3 }
  shot
}

// The camera goes once around. `points_in` gives the markers that are seen in each picture.
fn circling(count: Size, points_in: fn(Int) -> List<Vector>) -> Take {
  var shot = Take { cameras: [], sightings: [] }
  for i in 0..count {
    angle = tau * F64(i) / F64(count)
    camera = aimed_from(vec3(5.0 * angle.cos(), 5.0 * angle.sin(), 2.8))
    for point in points_in(i) {
      pixel = camera.project(point) else panic("every camera faces the markers")
      shot.sightings.push(Sighting { camera: i, pixel })
    }

    shot.cameras.push(camera)
  }

  shot
}

fn aimed_from(position: Vector) -> Camera {
  (middle, up) = (vec3(0.0, 0.0, 1.0), vec3(0.0, 0.0, 1.0))
  Camera.looking_at(position, middle, up, Lens.pinhole(1920, 1080, 1000.0)) catch e { panic("{e}") }
}

fn location_of(shot: Take) -> Location {
  locate(shot.cameras, shot.sightings) catch e { panic("{e}") }
}

fn frame_of(shot: Take) -> Frame {
  locate_frame(shot.cameras, shot.sightings) catch e { panic("{e}") }
}

fn is_near(a: Vector, b: Vector) -> Bool { (a - b).length() < 0.001 }

// `is_right` makes the call that's timed, and checks its answer.
fn expect_square(name: Str, count: Size, film: fn(Size) -> Take, is_right: fn(Take) -> Bool) {
  expect_ratio(name, film(count * 4), film(count), most_growth, is_right)
}

// A busy machine only ever adds time, so this goes by the best of up to three runs of each.
fn expect_ratio(name: Str, shot: Take, base: Take, most: F64, is_right: fn(Take) -> Bool) {
  Console.print(name)
  var seconds = F64.infinity(), base_seconds = F64.infinity()
  for _ in 0..3 {
    base_seconds = min(base_seconds, seconds_for(base, is_right))
    seconds = min(seconds, seconds_for(shot, is_right))
    Console.print("  {seconds.to_fixed(3)} s, against {base_seconds.to_fixed(3)} s")
    if seconds <= base_seconds * most { return }
  }

  panic("that took too long")
}

fn seconds_for(shot: Take, is_right: fn(Take) -> Bool) -> F64 {
  start = Clock.monotonic()
  if not is_right(shot) { panic("the answer is wrong") }
  (Clock.monotonic() - start).float_seconds()
}
