import vectors { vec2, vec3 }
import ./lens { Lens }
import ./scenes { aimed, origin, pinhole }

// Returns a beam in the floor's plane, that many degrees from the y axis toward x.
fn beam(x: F64, y: F64, degrees: F64, blur_degrees: F64 = 0.1) -> Beam {
  direction = vec3(degrees.to_radians().sin(), degrees.to_radians().cos(), 0.0)
  Beam { origin: vec3(x, y, 0.0), direction, blur: blur_degrees.to_radians() }
}

fn is_fixed(a: Beam, b: Beam) -> Bool {
  one_degree = (1.0).to_radians().sin()
  expect fix_depth(a, b, one_degree) == fix_depth(b, a, one_degree)
  fix_depth(a, b, one_degree)
}

test "rays have to cross at the least angle" {
  expect is_fixed(beam(0.0, 0.0, 0.0), beam(1.0, 0.0, -1.01))
  expect not is_fixed(beam(0.0, 0.0, 0.0), beam(1.0, 0.0, -0.99))
}

test "rays that face each other along a line are parallel too" {
  expect is_fixed(beam(0.0, 0.0, 0.51), beam(0.0, 9.0, 179.49))
  expect not is_fixed(beam(0.0, 0.0, 0.49), beam(0.0, 9.0, 179.51))
}

test "an angle that the error limit could explain doesn't count" {
  expect is_fixed(beam(0.0, 0.0, 0.0, 1.0), beam(1.0, 0.0, -3.01, 2.0))
  expect not is_fixed(beam(0.0, 0.0, 0.0, 1.0), beam(1.0, 0.0, -2.99, 2.0))
}

test "a ray through the other camera gives no depth" {
  expect is_fixed(beam(0.0, 0.0, 0.11), beam(0.0, 1.0, 30.0))
  expect not is_fixed(beam(0.0, 0.0, 0.09), beam(0.0, 1.0, 30.0))
  expect not is_fixed(beam(0.0, 0.0, 0.0), beam(0.0, 0.0, 30.0))
}

test "the blur is the limit over the shorter focal length, on the axis" {
  camera = aimed(vec3(0.0, -1.0, 0.0), origin, Lens { ..pinhole, fy: 500.0 })
  expect Beam.of(camera, vec2(960.0, 540.0), 2.0) is some(found)
    and found.blur.is_near(0.004, 1e-12)
}
