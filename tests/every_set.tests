// Compares `locate` and `locate_frame` with the slow model that tries every set of sightings.

import random { Rng }
import sightlines { Frame, Location, Options, Sighting, Vector, locate, locate_frame }
import vectors { vec3 }
import /src/reference { Calibration, any_mild_lens, picture_of, rotate }
import /src/scenes { any_offset, any_point }
import /src/slow_search { AgreeingSet, ModelMarker, agreeing_sets, largest_sets, markers_among }
import ./answers { squared_error_of, used_of }

// Returns five cameras that are about `gap` radians apart on an arc, and see the origin.
fn any_arc(edit rng: Rng, gap: F64) -> List<Calibration> {
  List.filled_by(5, i => {
    angle = gap * (F64(i) - 2.0 + rng.float() / 2.0)
    position = vec3(angle.sin(), 0.0, -angle.cos()) * 6.0 + any_point(edit rng, 2.0 * gap)
    rotation = vec3(0.0, angle, 0.0) + any_point(edit rng, 0.15)
    Calibration {
      rotation,
      translation: -rotate(position, rotation),
      lens: any_mild_lens(edit rng),
    }
  })
}

// The noise is up to six times the limit, so many sets only just agree or disagree. Two cameras
// have two candidates, and the order is random.
fn any_sightings(edit rng: Rng, rig: [Calibration], limit: F64) -> List<Sighting> {
  any_sightings_of(edit rng, rig, any_point(edit rng, 0.5), limit)
}

fn any_sightings_of(
  edit rng: Rng,
  rig: [Calibration],
  point: Vector,
  limit: F64,
) -> List<Sighting> {
  noise = limit * (0.5 + rng.float() * 5.5)
  var sightings = [0, 1, 2, 3, 4, rng.below(5), rng.below(5)].map(camera => {
    exact = picture_of(rig[camera].to_local(point), rig[camera].lens)
    Sighting { camera, pixel: exact + any_offset(edit rng, noise * rng.float().sqrt()) }
  })

  rng.shuffle(edit sightings)
  sightings
}

fn expect_best_set(found: Location, rig: [Calibration], sightings: [Sighting], options: Options) {
  Options { max_error, min_distance, min_views, .. } = options
  possible = largest_sets(rig, sightings, max_error, min_distance, min_views)
  if possible.is_empty() {
    expect found.estimate is :unknown and found.choice == :clear
    return
  }

  // Sets that only agree within 0.002% of the limit may go either way, as README.md says.
  sure = largest_sets(rig, sightings, max_error * (1.0 - 2e-5), min_distance, min_views)
  if sure.map(set => set.members) != possible.map(set => set.members) { return }

  used = used_of(found)
  kept = possible.first_where(set => set.members == used) else panic("{used} isn't in {possible}")
  expect found.choice == if possible.size == 1 { :clear } else { :tied }

  total = squared_error_of(found.used)
  slack = 1e-4 * max_error.powi(2)
  expect total >= kept.squared_error - slack
  expect sure.all(set => total <= set.squared_error + slack)
}

// The limit is from 0.02 to 10 pixels.
fn any_options(edit rng: Rng) -> Options {
  Options { max_error: 0.02 * (500.0).pow(rng.float()), min_views: rng.between(2, 4) }
}

test "a position is the best fit of the largest set that agrees" (seed: u32) {
  var rng = random.new(seed)
  (rig, options) = (any_arc(edit rng, 0.5), any_options(edit rng))
  sightings = any_sightings(edit rng, rig, options.max_error)
  found = locate(rig.map(each => each.camera()), sightings, options)
  expect found.estimate is not :direction(_)
  expect_best_set(found, rig, sightings, options)
  if found.estimate is :position(point) {
    for entry in found.used {
      Sighting { camera, pixel } = sightings[entry.sighting]
      local = rig[camera].to_local(point)
      expect local.z > 0.0
      expect (picture_of(local, rig[camera].lens) - pixel).length().is_near(entry.error, 1e-9)
    }
  }
}

test "a direction is the best fit of the largest set that agrees" (seed: u32) {
  var rng = random.new(seed)
  rig = any_arc(edit rng, 0.002)
  options = Options { ..any_options(edit rng), min_angle_degrees: 15.0 }
  sightings = any_sightings(edit rng, rig, options.max_error)
  found = locate(rig.map(each => each.camera()), sightings, options)
  expect found.estimate is not :position(_)
  expect_best_set(found, rig, sightings, options)
}

test "an answer is the best fit of the largest set that agrees far enough away" (seed: u32) {
  var rng = random.new(seed)

  // The first arc gives positions, and the second directions.
  (gap, min_angle_degrees) = each((0.5, 1.0), (0.002, 15.0))
  (rig, point, plain) = (any_arc(edit rng, gap), any_point(edit rng, 0.5), any_options(edit rng))
  sightings = any_sightings_of(edit rng, rig, point, plain.max_error)

  // The least distance is about that of one camera, as nearly as the limit can tell.
  doubt = plain.max_error / 1000.0 / gap
  distance = (rig[rng.below(5)].position() - point).length()
  min_distance = distance * (1.0 + doubt * (rng.float() * 1.5 - 0.1))
  options = Options { ..plain, min_angle_degrees, min_distance }
  found = locate(rig.map(each => each.camera()), sightings, options)
  expect_best_set(found, rig, sightings, options)
}

// Three markers that are so close together that their dots mix, with a third of the views hidden.
fn any_frame(edit rng: Rng, rig: [Calibration], center: Vector, limit: F64) -> List<Sighting> {
  (spread, noise) = (limit * 0.006 * (1.0 + rng.float() * 9.0), limit * (0.3 + rng.float() * 2.0))
  var sightings = List<Sighting>()
  for _ in 0..3 {
    point = center + any_point(edit rng, spread)
    for camera, each in rig {
      if rng.chance(0.33) { continue }
      offset = any_offset(edit rng, noise * rng.float().sqrt())
      pixel = picture_of(each.to_local(point), each.lens) + offset
      sightings.push(Sighting { camera, pixel })
    }
  }

  rng.shuffle(edit sightings)
  sightings
}

// Whether a set gives a position goes by `locate`, on that set's sightings alone.
fn model_markers(
  sets: [AgreeingSet],
  rig: [Calibration],
  sightings: [Sighting],
  options: Options,
) -> List<ModelMarker> {
  cameras = rig.map(each => each.camera())
  markers_among(sets, options.min_spacing, set => {
    alone = locate(cameras, set.members.map(i => sightings[i]), options) catch e { panic("{e}") }
    alone.estimate is :position(_)
  })
}

fn outline_of(markers: [ModelMarker]) -> List<(List<Int>, Bool)> {
  markers.map(marker => (marker.set.members, marker.is_tied))
}

fn expect_best_markers(frame: Frame, rig: [Calibration], sightings: [Sighting], options: Options) {
  Options { max_error, min_distance, min_views, min_spacing, .. } = options
  sets = agreeing_sets(rig, sightings, max_error, min_distance, min_views)
  possible = model_markers(sets, rig, sightings, options)

  // As above, sets that only just agree may go either way.
  tighter = max_error * (1.0 - 2e-5)
  sure_sets = agreeing_sets(rig, sightings, tighter, min_distance, min_views)
  sure = model_markers(sure_sets, rig, sightings, options)
  outline = outline_of(possible)
  if outline_of(sure) != outline { return }

  // So may sets that are only just twins, since the two solvers' positions differ a little.
  for share in [0.999, 1.001] {
    nudged = Options { ..options, min_spacing: min_spacing * share }
    if outline_of(model_markers(sets, rig, sightings, nudged)) != outline { return }
  }

  expect not frame.is_unfinished
  expect outline
    == frame.markers.map(each => (each.used.map(entry => entry.sighting), each.choice == :tied))

  slack = 1e-4 * max_error.powi(2)
  for i, marker in frame.markers {
    total = squared_error_of(marker.used)
    expect possible[i].set.squared_error - slack <= total <= sure[i].set.squared_error + slack
  }
}

test "a frame has the markers, the order and the ties that the rules give" (seed: u32) {
  set_time_limit(120s)
  var rng = random.new(seed)

  // The first arc gives positions, and the second directions.
  (gap, min_angle_degrees) = each((0.5, 1.0), (0.002, 15.0))
  (rig, center, plain) = (any_arc(edit rng, gap), any_point(edit rng, 0.5), any_options(edit rng))
  sightings = any_frame(edit rng, rig, center, plain.max_error)
  min_distance = if each(false, true) {
    (rig[rng.below(5)].position() - center).length()
  } else {
    0.0
  }

  options = Options { ..plain, min_angle_degrees, min_distance }
  frame = locate_frame(rig.map(each => each.camera()), sightings, options)
  expect_best_markers(frame, rig, sightings, options)
}

test "so does a frame with a least spacing" (seed: u32) {
  set_time_limit(120s)
  var rng = random.new(seed)
  (rig, center, plain) = (any_arc(edit rng, 0.5), any_point(edit rng, 0.5), any_options(edit rng))
  sightings = any_frame(edit rng, rig, center, plain.max_error)
  min_distance = if each(false, true) {
    (rig[rng.below(5)].position() - center).length()
  } else {
    0.0
  }

  // This is from half of what the limit covers at the markers, to more than their spread.
  min_spacing = plain.max_error * 0.003 * (50.0).pow(rng.float())

  // At the wider angle, cameras that are next to each other give only a direction.
  options = Options { ..plain, min_angle_degrees: each(1.0, 45.0), min_distance, min_spacing }
  frame = locate_frame(rig.map(each => each.camera()), sightings, options)
  expect_best_markers(frame, rig, sightings, options)
}
