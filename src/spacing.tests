import random
import vectors { vec3 }
import ./camera { Camera }
import ./consensus { fit_afresh }
import ./scenes { aimed, origin, sightings_of, views_of }

// From the origin, the first two are 1 degree apart, and the third is at a right angle to them.
fn rig() -> List<Camera> {
  [vec3(5.0, 0.0, 0.0), vec3(5.0, 0.09, 0.0), vec3(0.0, 5.0, 0.0)].map(at => aimed(at, origin))
}

fn fit_at(cameras: [Camera], height: F64) -> Fit {
  var rng = random.new(1)
  views = views_of(cameras, sightings_of(edit rng, cameras, vec3(0.0, 0.0, height), 0.0))
  fit_afresh(views, 2.0) else panic("they agree")
}

fn spacing_from(least: F64, kept: Fit) -> Spacing {
  var spacing = Spacing(least, 2.0, (5.0).to_radians().sin())
  spacing.keep(kept)
  spacing
}

test "a twin is nearer than the spacing to any position that's been kept" {
  cameras = rig()
  var spacing = spacing_from(0.1, fit_at(cameras, 0.0))
  spacing.keep(fit_at(cameras, 0.5))
  expect spacing.is_twin(fit_at(cameras, each(0.0, 0.0999, -0.0999, 0.45)))
  expect not spacing.is_twin(fit_at(cameras, each(0.1001, -0.1001, 0.25)))
}

test "exactly that far apart is far enough" {
  cameras = rig()
  (low, high) = (fit_at(cameras, 0.0), fit_at(cameras, 0.25))
  gap = ((try high.position(2.0, 0.0)) - (try low.position(2.0, 0.0))).length()
  expect not spacing_from(gap, low).is_twin(high)
  expect spacing_from(gap * (1.0 + 1e-15), low).is_twin(high)
  expect not spacing_from(0.0, low).is_twin(low)
}

test "a direction is never a twin, and makes none, even if its rays meet nearby" {
  cameras = rig()
  (position, direction) = (fit_at(cameras, 0.0), fit_at(cameras[..2], 0.0))
  expect (try direction.spot.position()).length() < 1e-6
  expect not spacing_from(100.0, position).is_twin(direction)
  expect not spacing_from(100.0, direction).is_twin(position)
}
