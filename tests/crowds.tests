// Frames from a motion capture stage, where the markers' dots crowd together.

import math { tau }
import random { Rng }
import sightlines { Camera, Frame, Lens, Marker, Options, Sighting, Vector, locate, locate_frame }
import vectors { vec2, vec3 }
import /src/scenes { aimed, pixel_of }
import ./answers { used_of }

const capture = Options { min_views: 3, min_distance: 0.5 }

fn stage(count: Size) -> List<Camera> {
  List.filled_by(count, i => {
    angle = tau * F64(i) / F64(count)
    position = vec3(5.0 * angle.cos(), 5.0 * angle.sin(), 2.8)
    aimed(position, vec3(0.0, 0.0, 1.0), Lens.pinhole(1920, 1080, 1100.0))
  })
}

// `findable` are the points that at least three cameras see.
data Scene { points: List<Vector>, findable: List<Vector>, sightings: List<Sighting> }

// The markers are in a box about the size of a person. `hidden` is each view's chance of that.
fn any_scene(edit rng: Rng, cameras: [Camera], markers: Size, hidden: F64, noise: F64) -> Scene {
  var scene = Scene { points: [], findable: [], sightings: [] }
  while scene.points.size < markers {
    point = vec3(rng.float() * 0.8 - 0.4, rng.float() * 0.5 - 0.25, rng.float() * 1.8)
    if scene.points.any(other => (other - point).length() < 0.05) { continue }
    var views = 0
    for i, camera in cameras {
      if rng.chance(hidden) { continue }
      pixel = pixel_of(camera, point) + vec2(rng.normal(), rng.normal()) * noise
      scene.sightings.push(Sighting { camera: i, pixel })
      views += 1
    }

    scene.points.push(point)
    if views >= 3 { scene.findable.push(point) }
  }

  rng.shuffle(edit scene.sightings)
  scene
}

fn is_near(marker: Marker, point: Vector) -> Bool {
  marker.estimate is :position(found) and (found - point).length() <= 0.02
}

fn expect_markers_found(camera_count: Size, markers: Size, hidden: F64, frames: Size) {
  var rng = random.new(1), findable = 0, found = 0, answers = 0, false_answers = 0
  cameras = stage(camera_count)
  for _ in 0..frames {
    scene = any_scene(edit rng, cameras, markers, hidden, 0.3)
    frame = locate_frame(cameras, scene.sightings, capture)
    expect not frame.is_unfinished
    findable += scene.findable.size
    found += scene.findable.count(point => frame.markers.any(marker => is_near(marker, point)))
    answers += frame.markers.size
    false_answers += frame.markers.count(marker => not scene.points.any(p => is_near(marker, p)))
  }

  expect found * 100 >= findable * 99
  expect false_answers * 200 < answers
}

test "8 cameras find 99% of 40 markers, and under 0.5% of the answers are false" {
  set_time_limit(120s)
  expect_markers_found(8, 40, 0.3, frames: 100)
}

test "so do 16 cameras with 200 markers, within the default trials" {
  set_time_limit(120s)
  expect_markers_found(16, 200, hidden: each(0.3, 0.0), frames: 1)
}

test "a twin that many cameras see doesn't use up the trials" {
  (cameras, point) = (stage(each(16, 32)), vec3(0.1, 0.2, 1.0))
  sightings = [point, point + vec3(0.0, 0.0, 0.005)].flat_map(place => {
    List.filled_by(cameras.size, i => Sighting { camera: i, pixel: pixel_of(cameras[i], place) })
  })

  frame = locate_frame(cameras, sightings, Options { ..capture, min_spacing: each(0.01, 1.0) })
  expect frame.markers.map(marker => marker.used.size) == [cameras.size]
  expect not frame.is_unfinished
}

// The noise often passes the limit, and some dots are doubled, or are on the cameras' lights.
fn any_messy_sightings(edit rng: Rng, cameras: [Camera]) -> List<Sighting> {
  var sightings = any_scene(edit rng, cameras, 10, 0.3, 1.5).sightings
  for _ in 0..3 {
    sightings.push(sightings[rng.below(sightings.size)])
    (camera, light) = (rng.below(cameras.size), cameras[rng.below(cameras.size)].position)
    sightings.push(Sighting {
      camera,
      pixel: cameras[camera].project(light) else vec2(F64.nan(), 0.0),
    })
  }

  sightings
}

fn any_options(edit rng: Rng) -> Options {
  Options {
    min_views: rng.between(2, 4),
    max_trials: rng.choice([0, 3, 20_000]) else panic("there are three"),
    min_distance: if rng.chance(0.5) { 0.5 } else { 0.0 },
  }
}

test "no marker is left among the leftovers, unless the frame says it's unfinished" (seed: u32) {
  var rng = random.new(seed)
  (cameras, options) = (stage(6), any_options(edit rng))
  sightings = any_messy_sightings(edit rng, cameras)
  frame = locate_frame(cameras, sightings, options)
  if frame.is_unfinished {
    expect options.max_trials < 20_000
    return
  }

  rest = frame.leftovers.map(entry => sightings[entry.sighting])
  again = locate(cameras, rest, Options { ..options, max_trials: 1_000_000 })
  expect again.estimate is :unknown and again.choice == :clear
}

test "the order of the sightings changes neither the estimates nor their order" (seed: u32) {
  var rng = random.new(seed)
  (cameras, options) = (stage(6), any_options(edit rng))
  var sightings = any_messy_sightings(edit rng, cameras)
  before = locate_frame(cameras, sightings, options)
  rng.shuffle(edit sightings)
  after = locate_frame(cameras, sightings, options)
  expect after.markers.map(each => (each.estimate, each.choice))
    == before.markers.map(each => (each.estimate, each.choice))
}

test "a marker is where its own sightings would put it alone" (seed: u32) {
  var rng = random.new(seed)
  (cameras, options) = (stage(6), any_options(edit rng))
  sightings = any_scene(edit rng, cameras, 10, 0.3, 1.5).sightings
  for marker in locate_frame(cameras, sightings, options).markers {
    own = marker.used.map(entry => sightings[entry.sighting])
    alone = locate(cameras, own, Options { ..options, max_trials: 20_000 })
    expect alone.used.size == own.size
    expect (marker.estimate is :position(_)) == (alone.estimate is :position(_))
    if marker.estimate is :position(point) and alone.estimate is :position(other) {
      expect (other - point).length() < 1e-4
    }
  }
}

test "a frame has the markers that locating one at a time gives" (seed: u32) {
  var rng = random.new(seed)

  // Two cameras are in one place, and the world's unit is anything from tiny to huge.
  places = stage(5).map(camera => camera.position)
  plain = (places + [places[0]]).map(place => aimed(place, vec3(0.0, 0.0, 1.0)))
  var sightings = any_scene(edit rng, plain, 5, 0.3, 1.0).sightings
  unit = (10.0).pow(rng.float() * 200.0 - 100.0)
  cameras = plain.map(camera => aimed(camera.position * unit, vec3(0.0, 0.0, unit)))
  options = Options { min_views: rng.between(2, 4), min_distance: 0.5 * unit }

  frame = locate_frame(cameras, sightings, options)
  for marker in frame.markers {
    used = marker.used.map(entry => entry.sighting)
    expect used_of(locate(cameras, sightings, options)) == used
    for i in used { sightings[i].pixel.x = F64.nan() }
  }

  expect locate(cameras, sightings, options).estimate is :unknown
}

// Gives each dot this chance of a spare, about a pixel away.
fn with_spares(edit rng: Rng, sightings: [Sighting], chance: F64) -> List<Sighting> {
  sightings + sightings.filter(_ => rng.chance(chance)).map(dot => {
    Sighting { ..dot, pixel: dot.pixel + vec2(rng.normal(), rng.normal()) }
  })
}

fn positions_of(frame: Frame) -> List<Vector> {
  frame.markers.filter_map(marker => if marker.estimate is :position(at) { at } else { none })
}

// Returns the distance between the two nearest positions.
fn least_gap(frame: Frame) -> F64 {
  var points = positions_of(frame), least = F64.infinity()
  while points.pop() is some(point) {
    for other in points { least = min(least, (other - point).length()) }
  }

  least
}

test "with a tenth of the dots doubled, a spacing clears the twins and loses no marker" {
  set_time_limit(120s)
  var rng = random.new(1), with_twins = 0, answers = 0, false_answers = 0
  cameras = stage(8)
  for _ in 0..100 {
    scene = any_scene(edit rng, cameras, 40, 0.3, 0.3)
    sightings = with_spares(edit rng, scene.sightings, 0.1)
    lax = locate_frame(cameras, sightings, capture)
    if least_gap(lax) < 0.02 { with_twins += 1 }

    frame = locate_frame(cameras, sightings, Options { ..capture, min_spacing: 0.02 })
    expect least_gap(frame) >= 0.02 and not frame.is_unfinished
    for point in scene.points {
      was_found = lax.markers.any(marker => is_near(marker, point))
      expect frame.markers.any(marker => is_near(marker, point)) == was_found
    }

    // Spares can also agree on a place that's just beyond the spacing, which counts as false here.
    answers += frame.markers.size
    real = scene.points.count(point => frame.markers.any(marker => is_near(marker, point)))
    false_answers += frame.markers.size - real
  }

  expect with_twins >= 30
  expect false_answers * 200 < answers
}

test "a frame that has no twins gets the same answer as with no spacing" (seed: u32) {
  var rng = random.new(seed)
  (cameras, options) = (stage(6), any_options(edit rng))
  sightings = any_messy_sightings(edit rng, cameras)
  lax = locate_frame(cameras, sightings, options)
  min_spacing = min(least_gap(lax), 100.0) * each(1.0, 0.5)
  expect locate_frame(cameras, sightings, Options { ..options, min_spacing }) == lax
}

// The spacing is from 3 mm to 3 m.
fn any_spaced_options(edit rng: Rng) -> Options {
  Options { ..any_options(edit rng), min_spacing: 0.003 * (1_000.0).pow(rng.float()) }
}

test "positions keep the spacing, whatever the order of the sightings" (seed: u32) {
  var rng = random.new(seed)
  (cameras, options) = (stage(6), any_spaced_options(edit rng))
  var sightings = with_spares(edit rng, any_messy_sightings(edit rng, cameras), 0.4)
  before = locate_frame(cameras, sightings, options)
  expect least_gap(before) >= options.min_spacing
  expect before.markers.map(marker => -marker.used.size).is_sorted()

  rng.shuffle(edit sightings)
  after = locate_frame(cameras, sightings, options)
  expect after.markers.map(each => (each.estimate, each.choice))
    == before.markers.map(each => (each.estimate, each.choice))
}

// Whatever `chosen` agrees on, with any of the sightings in `rest`, is nearer than the spacing to
// one of the positions.
fn expect_only_twins(
  cameras: [Camera],
  chosen: [Sighting],
  rest: [Sighting],
  positions: [Vector],
  options: Options,
) {
  for i, next in rest {
    views = chosen + [next]
    if views.size >= 2 {
      found = locate(cameras, views, Options { ..options, min_views: 2, max_trials: 20_000 })
      if found.used.size < views.size { continue }
      if views.size >= options.min_views {
        expect found.estimate is :position(point)
          and positions.any(kept => (point - kept).length() < options.min_spacing + 1e-4)
      }
    }

    expect_only_twins(cameras, views, rest[..i], positions, options)
  }
}

test "with a spacing, the leftovers of a finished frame agree on nothing but twins" (seed: u32) {
  var rng = random.new(seed)
  (cameras, options) = (stage(6), any_spaced_options(edit rng))
  sightings = with_spares(edit rng, any_messy_sightings(edit rng, cameras), 0.4)
  frame = locate_frame(cameras, sightings, options)
  if frame.is_unfinished {
    expect options.max_trials < 20_000
    return
  }

  rest = frame.leftovers.map(entry => sightings[entry.sighting])
  expect_only_twins(cameras, [], rest, positions_of(frame), options)
}
