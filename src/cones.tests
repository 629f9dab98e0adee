import random
import vectors { vec2, vec3 }
import ./fit { fit_afresh }
import ./rigs { Style, any_rig }
import ./scenes { aimed, any_offset, any_point, origin, pixel_of, stereo, views_of }
import ./spot { Sighting }

// Pixels are counted from the middle of the picture.
fn stereo_crossing(left: (F64, F64), right: (F64, F64)) -> Stretch? {
  cameras = stereo()
  sightings = [
    Sighting { camera: 0, pixel: vec2(960.0 + left.0, 540.0 + left.1) },
    Sighting { camera: 1, pixel: vec2(960.0 + right.0, 540.0 + right.1) },
  ]

  cones = views_of(cameras, sightings).map(view => Cone.of(view, 2.0))
  cones[0].crossed_by(cones[1])
}

test "a stretch is hardly longer than the limit allows" {
  // Each 2 pixels change the nearness by 0.002.
  stretch = stereo_crossing((0.0, 0.0), (-100.0, 0.0)) else panic("they cross")
  expect 0.0958 < stretch.least < 0.096
  expect 0.104 < stretch.most < 0.1042
}

test "cones that pass each other or spread apart don't meet" {
  expect stereo_crossing((0.0, 0.0), (-100.0, 3.99)) is not none
  expect stereo_crossing((0.0, 0.0), (-100.0, 4.1)) is none
  expect stereo_crossing((0.0, 0.0), (3.99, 0.0))?.least == 0.0
  expect stereo_crossing((0.0, 0.0), (4.1, 0.0)) is none
}

test "cameras in one place may meet at any depth" {
  cameras = List.filled(2, aimed(origin, vec3(0.0, 1.0, 0.0)))
  sightings = List.filled_by(2, camera => Sighting { camera, pixel: vec2(9.0, 9.0) })
  cones = views_of(cameras, sightings).map(view => Cone.of(view, 2.0))
  expect cones[0].crossed_by(cones[1]) == whole
}

test "cones only meet if their views almost agree, however near their cameras are" (seed: u32) {
  var rng = random.new(seed)
  (marker, place) = (any_point(edit rng, 1.0), vec3(0.0, -5.0, 0.0))
  cameras = [0.0, each(0.0, 1e-15, 1e-3, 1.0)].map(x => {
    aimed(place + vec3(x, 0.0, 0.0), any_point(edit rng, 1.0))
  })

  sightings = List.filled_by(2, camera => {
    miss = any_offset(edit rng, (100.0).pow(rng.float()))
    Sighting { camera, pixel: pixel_of(cameras[camera], marker) + miss }
  })

  views = views_of(cameras, sightings)
  if Cone.of(views[0], 2.0).crossed_by(Cone.of(views[1], 2.0)) is not none {
    expect fit_afresh(views, 4.0) is not none
  }
}

test "a marker is in the stretch where any two of its views cross" (seed: u32) {
  var rng = random.new(seed)
  style = Style {
    limit: each(1e-6, 2.0, 20.0, 200.0, 2_000.0),
    farthest: each(3.0, 30_000.0),
    off_axis: each(0.0, 0.98),
    is_in_line: each(true, false),
    is_at_limit: true,
  }

  rig = any_rig(edit rng, style)
  cones = views_of(rig.cameras, rig.sightings).map(view => Cone.of(view, style.limit))
  for a in cones {
    for b in cones {
      stretch = a.crossed_by(b) else panic("they meet at the marker")
      expect stretch.least <= 1.0 / (style.marker - a.origin).length() <= stretch.most
    }
  }
}
