// OpenCV's camera model, written out from its documentation. It calls nothing in the package, and
// has to stay that way, since it says what the package's pixels should be.

import random { Rng }
import vectors { vec2, vec3 }
import extra/space { Quat }
import ./camera { Camera, Vector }
import ./lens { Lens, Pixel }

// A camera as a calibration describes it: OpenCV's `rvec` and `tvec`, and the lens.
pub data Calibration { rotation: Vector, translation: Vector, lens: Lens }

// Returns a point in the camera's own axes.
pub fn Calibration.to_local(self, point: Vector) -> Vector {
  rotate(point, @rotation) + @translation
}

pub fn Calibration.to_world(self, local: Vector) -> Vector {
  rotate(local - @translation, -@rotation)
}

pub fn Calibration.position(self) -> Vector { @to_world(vec3(0.0, 0.0, 0.0)) }

// Returns the package's camera for the same values.
pub fn Calibration.camera(self) -> Camera {
  Camera.from_extrinsics(Quat.from_rotation_vector(@rotation), @translation, @lens) catch e {
    panic("{e}")
  }
}

// Rodrigues' formula. `rotation` is along the axis, and its length is the angle.
pub fn rotate(v: Vector, rotation: Vector) -> Vector {
  angle = rotation.length()
  axis = rotation.normalize() else return v
  v * angle.cos() + axis.cross(v) * angle.sin() + axis * (axis.dot(v) * (1.0 - angle.cos()))
}

// Returns the pixel of a point that's given in the camera's own axes.
pub fn picture_of(local: Vector, lens: Lens) -> Pixel {
  (x, y) = (local.x / local.z, local.y / local.z)
  r2 = x * x + y * y
  radial = 1.0 + lens.k1 * r2 + lens.k2 * r2 * r2 + lens.k3 * r2 * r2 * r2
  vec2(
    lens.fx * (x * radial + 2.0 * lens.p1 * x * y + lens.p2 * (r2 + 2.0 * x * x)) + lens.cx,
    lens.fy * (y * radial + lens.p1 * (r2 + 2.0 * y * y) + 2.0 * lens.p2 * x * y) + lens.cy,
  )
}

// Returns a lens with every value in use, and too little distortion to fold within 50 degrees.
pub fn any_mild_lens(edit rng: Rng) -> Lens {
  Lens {
    width: 1920,
    height: 1080,
    fx: 900.0 + rng.float() * 200.0,
    fy: 900.0 + rng.float() * 200.0,
    cx: 900.0 + rng.float() * 120.0,
    cy: 500.0 + rng.float() * 80.0,
    k1: (rng.float() - 0.5) * 0.2,
    k2: (rng.float() - 0.5) * 0.04,
    k3: (rng.float() - 0.5) * 0.01,
    p1: (rng.float() - 0.5) * 0.006,
    p2: (rng.float() - 0.5) * 0.006,
  }
}
