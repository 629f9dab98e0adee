import random
import ./reference { Calibration, any_mild_lens, picture_of }
import ./scenes { aimed, any_point, any_ring, origin, pinhole, pixel_of }

const up: Vector = vec3(0.0, 0.0, 1.0)

test "what's to the right and above is to the right and above in the picture" {
  camera = aimed(vec3(0.0, -10.0, 0.0), origin)
  expect (pixel_of(camera, vec3(1.0, 0.0, 2.0)) - vec2(1060.0, 340.0)).length() < 1e-9
}

test "a point that's behind the camera or level with it has no pixel" {
  camera = Camera.new(origin, Quat.identity(), pinhole)
  expect camera.project(vec3(0.0, 0.0, 1.0)) == vec2(960.0, 540.0)
  expect camera.project(each(vec3(0.0, 0.0, -1.0), vec3(1.0, 0.0, 0.0), origin)) is none
}

test "a point far to the side isn't folded back into the picture" {
  // The polynomial alone would put this point in the very middle.
  camera = Camera.new(origin, Quat.identity(), Lens { ..pinhole, k1: -0.25 })
  expect camera.project(vec3(2.0, 0.0, 1.0)) is none
}

test "a lens with no distortion sees almost to a right angle" {
  camera = Camera.new(origin, Quat.identity(), pinhole)
  expect camera.project(vec3(1e5, 0.0, 1.0)) == vec2(1e8 + 960.0, 540.0)
}

test "a camera may look almost straight down" {
  camera = Camera.looking_at(vec3(0.0, -1e-6, 10.0), origin, up, pinhole)
  expect (pixel_of(camera, vec3(1.0, 2.0, 0.0)) - vec2(1060.0, 340.0)).length() < 1e-3
}

test "extrinsics map the world into the camera's axes" {
  // A quarter turn about z takes (1, 0, 0) to (0, 1, 0), so the point ends up at (1, 3, 10).
  rotation = Quat.from_rotation_vector(up * (90.0).to_radians())
  camera = Camera.from_extrinsics(rotation, vec3(1.0, 2.0, 10.0), pinhole)
  expect (pixel_of(camera, vec3(1.0, 0.0, 0.0)) - vec2(1060.0, 840.0)).length() < 1e-9
}

test "a camera gives OpenCV's pixels and rays, however it was made" (seed: u32) {
  var rng = random.new(seed)
  lens = any_mild_lens(edit rng)
  known = Calibration {
    rotation: any_point(edit rng, 3.0),
    translation: any_point(edit rng, 5.0),
    lens,
  }

  position = known.position()
  (ahead, above) = (known.to_world(vec3(0.0, 0.0, 2.0)), known.to_world(vec3(0.0, -3.0, 1.0)))
  camera = each(
    known.camera(),
    Camera.new(position, Quat.from_rotation_vector(-known.rotation), lens),
    Camera.looking_at(position, ahead, above - position, lens),
  )

  for _ in 0..10 {
    local = vec3(0.0, 0.0, 4.0) + any_point(edit rng, 1.5)
    (point, pixel) = (known.to_world(local), picture_of(local, lens))
    expect (pixel_of(camera, point) - pixel).length() < 1e-9
    expect camera.project_direction(point - position) is some(seen)
      and (seen - pixel).length() < 1e-9
    expect camera.ray(pixel) is some(ray) and (ray.at(local.length()) - point).length() < 1e-9
    expect camera.project(known.to_world(-local)) is none
  }
}

test "a pose and a lens give the pixel that was worked out by hand" {
  // The quarter turn and the translation take the point to (2, -1, 4). The rest of the sum is in
  // lens.tests.
  plain = Lens { width: 1920, height: 1080, fx: 1000.0, fy: 900.0, cx: 950.0, cy: 530.0 }
  lens = Lens { ..plain, k1: -0.2, k2: 0.05, k3: 0.01, p1: 0.001, p2: -0.002 }
  known = Calibration {
    rotation: up * (90.0).to_radians(),
    translation: vec3(5.0, -2.0, 1.0),
    lens,
  }

  (point, expected) = (vec3(1.0, 3.0, 3.0), vec2(1419.468994140625, 318.738952636719))
  expect (pixel_of(known.camera(), point) - expected).length() < 1e-9
  expect (picture_of(known.to_local(point), lens) - expected).length() < 1e-9
}

test "an orientation that isn't of unit length doesn't scale the picture" {
  camera = Camera.new(origin, Quat { parts: [0.0, 0.0, 3.0, 0.0] }, pinhole)
  expect (pixel_of(camera, vec3(1.0, 0.0, 10.0)) - vec2(860.0, 540.0)).length() < 1e-9
}

test "an impossible camera is refused" {
  (nowhere, no_turn) = (vec3(F64.nan(), 0.0, 0.0), Quat { parts: [0.0; 4] })
  expect Camera.new(nowhere, Quat.identity(), pinhole) fails :bad_position
  expect Camera.new(origin, no_turn, pinhole) fails :bad_orientation
  expect Camera.new(origin, Quat.identity(), Lens { ..pinhole, fx: 0.0 }) fails :bad_lens
  expect Camera.from_extrinsics(no_turn, origin, pinhole) fails :bad_orientation
  expect Camera.from_extrinsics(Quat.identity(), nowhere, pinhole) fails :bad_position
  expect Camera.looking_at(nowhere, origin, up, pinhole) fails :bad_position
  expect Camera.looking_at(origin, each(origin, up), up, pinhole) fails :bad_orientation
}

test "the ray through a point's pixel goes through the point" (seed: u32) {
  var rng = random.new(seed)
  point = any_point(edit rng, 1.0)
  for camera in any_ring(edit rng, 4) {
    ray = camera.ray(pixel_of(camera, point)) else panic("the pixel is in view")
    expect (ray.at((point - camera.position).length()) - point).length() < 1e-9
  }
}

test "a projection's gradients match small differences" (seed: u32) {
  var rng = random.new(seed)
  (point, way) = (any_point(edit rng, 1.0), any_point(edit rng, 1.0))
  for camera in any_ring(edit rng, 4) {
    seen = camera.project_with_gradients(point - camera.position) else panic("it's in view")
    rate = (pixel_of(camera, point + way * 1e-6) - pixel_of(camera, point - way * 1e-6)) / 2e-6
    expect seen.pixel == pixel_of(camera, point)
    expect (rate - vec2(seen.of_x.dot(way), seen.of_y.dot(way))).length() < 1e-4
  }
}
