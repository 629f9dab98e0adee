import random

const plain = Lens { width: 1920, height: 1080, fx: 1000.0, fy: 900.0, cx: 950.0, cy: 530.0 }

fn checked(lens: Lens) -> Optics { Optics.of(lens) else panic("the lens is valid") }

fn any_optics(edit rng: random.Rng) -> Optics {
  (k1, k2, k3) = (rng.normal() * 0.3, rng.normal() * 0.1, rng.normal() * 0.03)
  checked(Lens { ..plain, k1, k2, k3, p1: rng.normal() * 0.003, p2: rng.normal() * 0.003 })
}

// Returns a slope up to 63 degrees off the axis, and clear of the very edge of the lens's reach.
fn any_slope(edit rng: random.Rng, optics: Optics) -> Slope {
  angle = rng.float() * 6.3
  vec2(angle.cos(), angle.sin()) * (rng.float() * min(optics.reach * 0.999, 2.0))
}

test "a pinhole's axis is in the middle of the picture" {
  optics = checked(Lens.pinhole(640, 480, 500.0))
  expect optics.pixel(vec2(0.0, 0.0)) == vec2(319.5, 239.5)
  expect optics.pixel(vec2(0.5, -0.25)) == vec2(569.5, 114.5)
}

test "distortion follows OpenCV's formula" {
  // By hand: r² = 0.3125, and the radial factor is 0.94268798828125.
  optics = checked(Lens { ..plain, k1: -0.2, k2: 0.05, k3: 0.01, p1: 0.001, p2: -0.002 })
  expected = vec2(1419.468994140625, 318.738952636719)
  expect (optics.pixel(vec2(0.5, -0.25)) - expected).length() < 1e-9
}

test "a lens with an impossible value is refused" {
  lens = each(
    Lens { ..plain, width: 0 },
    Lens { ..plain, height: -1 },
    Lens { ..plain, fx: 0.0 },
    Lens { ..plain, fy: -900.0 },
    Lens { ..plain, cx: F64.nan() },
    Lens { ..plain, k3: F64.infinity() },
    Lens { ..plain, k1: -1e300 },
  )

  expect Optics.of(lens) is none
}

test "a barrel lens stops where it would fold back" {
  // r - r³ / 3 peaks at r = 1, where it's 2 / 3.
  optics = checked(Lens { ..plain, k1: -1.0 / 3.0 })
  expect 0.99 <= optics.reach <= 1.0
  expect optics.slope(vec2(950.0 + 660.0, 530.0)) is not none
  expect optics.slope(vec2(950.0 + 670.0, 530.0)) is none
}

test "a pixel that isn't finite has no slope" {
  expect checked(plain).slope(vec2(each(F64.nan(), F64.infinity()), 0.0)) is none
}

test "a slope is recovered from its pixel" (seed: u32) {
  var rng = random.new(seed)
  optics = any_optics(edit rng)
  for _ in 0..50 {
    slope = any_slope(edit rng, optics)
    expect optics.slope(optics.pixel(slope)) is some(found) and (found - slope).length() < 1e-9
  }
}

test "the gradients match small differences" (seed: u32) {
  var rng = random.new(seed)
  optics = any_optics(edit rng)
  slope = any_slope(edit rng, optics)
  (of_x, of_y) = optics.gradients(slope)
  for axis in [vec2(1.0, 0.0), vec2(0.0, 1.0)] {
    rate = (optics.pixel(slope + axis * 1e-6) - optics.pixel(slope - axis * 1e-6)) / 2e-6
    expect (rate - vec2(of_x.dot(axis), of_y.dot(axis))).length() < 1e-4
  }
}
