// No sighting of a real marker is lost, and a position fits at least as well as the marker does.

import random
import sightlines { Options, locate, locate_frame }
import vectors { vec3 }
import /src/rigs { Style, any_rig }
import ./answers { squared_error_of }

// The least distance is `share` of the marker's distance from its nearest camera.
fn expect_every_view(seed: u32, style: Style, share: F64 = 0.0) {
  var rng = random.new(seed)
  for _ in 0..10 {
    rig = any_rig(edit rng, style)
    min_distance = share * rig.nearest_distance(style.marker)
    found = locate(rig.cameras, rig.sightings, Options { max_error: style.limit, min_distance })
    expect found.used.size == rig.cameras.size
    if found.estimate is :position(point) {
      expect rig.nearest_distance(point) >= min_distance
      expect squared_error_of(found.used) <= rig.true_error
    }
  }
}

test "every view is kept, wherever the marker is in each lens's reach" (seed: u32) {
  (limit, off_axis) = (each(0.1, 2.0, 20.0), each(0.0, 0.98))
  expect_every_view(seed, Style { limit, off_axis, farthest: 30.0 })
}

test "a rig that once stalled the fit at a lens's rim" {
  expect_every_view(2486889390, Style { limit: 20.0, off_axis: 0.98, farthest: 30.0 })
}

test "every view is kept, though some cameras are far nearer than others" (seed: u32) {
  (limit, farthest) = each((2.0, 30_000.0), (20.0, 3_000.0))
  expect_every_view(seed, Style { limit, farthest })
}

test "views that only just agree are kept, whether or not the cameras are in line" (seed: u32) {
  (limit, is_in_line) = (each(2.0, 1e-3), each(true, false))
  expect_every_view(seed, Style { limit, is_in_line, is_at_limit: true, farthest: 1_000.0 })
}

test "every view is kept under a limit of a millionth of a pixel" (seed: u32) {
  expect_every_view(seed, Style { limit: 1e-6, is_in_line: each(true, false), farthest: 1_000.0 })
}

test "rigs in line whose fit once started on a far camera's ray, or crept along a wall" {
  var rng = random.new(each(4215, 1218, 10778))
  rig = any_rig(edit rng, Style { is_in_line: true, is_at_limit: true, farthest: 1_000.0 })
  expect locate(rig.cameras, rig.sightings).used.size == rig.cameras.size
}

test "every view is kept, however far the marker is from the world's origin" (seed: u32) {
  (distance, limit) = each((6e6, 0.02), (1e9, 2.0), (1e10, 2.0))
  expect_every_view(seed, Style { marker: vec3(0.6, 0.64, 0.48) * distance, limit })
}

test "every view is kept, though the marker is right at the least distance" (seed: u32) {
  style = each(
    Style {},
    Style { farthest: 30_000.0 },
    Style { farthest: 30.0, off_axis: 0.98 },
    Style { farthest: 1_000.0, limit: 1e-6 },
    Style { farthest: 1_000.0, is_in_line: true },
    Style { farthest: 1.01, is_at_limit: true },
  )

  expect_every_view(seed, style, share: 1.0)
}

test "rigs in line whose fit once backed away past a far camera" {
  var rng = random.new(each(2296, 3337, 5982, 14984))
  rig = any_rig(edit rng, Style { is_in_line: true, is_at_limit: true, farthest: 1_000.0 })
  options = Options { min_distance: 0.999 * rig.nearest_distance(vec3(0.0, 0.0, 0.0)) }
  expect locate(rig.cameras, rig.sightings, options).used.size == rig.cameras.size
}

test "rounding to the world's coordinates doesn't cost a view at the least distance" (seed: u32) {
  (distance, limit) = each((1e3, 2.0), (6e6, 0.02), (1e9, 2.0))
  marker = vec3(0.6, 0.64, 0.48) * distance

  // The share leaves room for the marker to be a rounding farther away.
  expect_every_view(seed, Style { marker, limit }, share: 1.0 - distance * 1e-15)
}

test "every view is kept, though cameras all around leave only a pocket" (seed: u32) {
  style = Style { farthest: 1.0, is_in_line: each(true, false), is_at_limit: each(true, false) }
  expect_every_view(seed, style, share: 0.99999)
}

test "a pocket that a single step away once missed" {
  var rng = random.new(each(10, 34))
  rig = any_rig(edit rng, Style { farthest: 1.0, limit: 20.0 })
  options = Options { max_error: 20.0, min_distance: 0.99999 }
  expect locate(rig.cameras, rig.sightings, options).used.size == rig.cameras.size
}

test "a frame keeps every view of a marker in an awkward rig too" (seed: u32) {
  style = each(
    Style { limit: 20.0, off_axis: 0.98, farthest: 30.0 },
    Style { farthest: 30_000.0 },
    Style { is_in_line: true, is_at_limit: true, farthest: 1_000.0 },
    Style { limit: 1e-6, farthest: 1_000.0 },
    Style { marker: vec3(0.6, 0.64, 0.48) * 1e10 },
  )

  var rng = random.new(seed)
  rig = any_rig(edit rng, style)
  min_distance = each(0.0, 0.999) * rig.nearest_distance(style.marker)
  frame = locate_frame(rig.cameras, rig.sightings, Options { max_error: style.limit, min_distance })
  expect frame.markers.map(marker => marker.used.size) == [rig.cameras.size]
}
