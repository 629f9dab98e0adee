import random
import vectors { vec3 }
import ./camera { Camera }
import ./fit { fit_afresh }
import ./rigs { Style, any_rig }
import ./scenes { aimed, any_point, any_ring, origin, sightings_of, views_of }

// From the origin, the first two are 1 degree apart, and the third is at a right angle to them.
fn rig() -> List<Camera> {
  [vec3(5.0, 0.0, 0.0), vec3(5.0, 0.09, 0.0), vec3(0.0, 5.0, 0.0)].map(at => aimed(at, origin))
}

fn fit_at(cameras: [Camera], height: F64) -> Fit {
  var rng = random.new(1)
  views = views_of(cameras, sightings_of(edit rng, cameras, vec3(0.0, 0.0, height), 0.0))
  fit_afresh(views, 2.0) else panic("they agree")
}

fn spacing_from(least: F64, kept: Fit) -> Spacing {
  var spacing = Spacing(least, 2.0, (5.0).to_radians().sin())
  spacing.keep(kept)
  spacing
}

test "a twin is nearer than the spacing to any position that's been kept" {
  cameras = rig()
  var spacing = spacing_from(0.1, fit_at(cameras, 0.0))
  spacing.keep(fit_at(cameras, 0.5))
  expect spacing.is_twin(fit_at(cameras, each(0.0, 0.0999, -0.0999, 0.45)))
  expect not spacing.is_twin(fit_at(cameras, each(0.1001, -0.1001, 0.25)))
}

test "exactly that far apart is far enough" {
  cameras = rig()
  (low, high) = (fit_at(cameras, 0.0), fit_at(cameras, 0.25))
  gap = (
    (try position_with_depth(high, 2.0, 0.0)) - (try position_with_depth(low, 2.0, 0.0))
  ).length()
  expect not spacing_from(gap, low).is_twin(high)
  expect spacing_from(gap * (1.0 + 1e-15), low).is_twin(high)
  expect not spacing_from(0.0, low).is_twin(low)
}

test "a direction is never a twin, and makes none, even if its rays meet nearby" {
  cameras = rig()
  (position, direction) = (fit_at(cameras, 0.0), fit_at(cameras[..2], 0.0))
  expect (try direction.spot.position()).length() < 1e-6
  expect not spacing_from(100.0, position).is_twin(direction)
  expect not spacing_from(100.0, direction).is_twin(position)
}

test "a place on a sphere never has less error than the least that's given for it" (seed: u32) {
  var rng = random.new(seed)
  style = Style {
    limit: 0.02 * (10_000.0).pow(rng.float()),
    farthest: each(3.0, 1_000.0),
    off_axis: each(0.0, 0.95),
    is_in_line: rng.chance(0.3),
    is_at_limit: rng.chance(0.3),
  }

  rig = any_rig(edit rng, style)
  views = views_of(rig.cameras, rig.sightings)
  fitted = fit_afresh(views, style.limit)?.spot.position() else origin
  for center in [fitted, any_point(edit rng, (10.0).pow(1.0 - 6.0 * rng.float()))] {
    radius = (style.marker - center).length()
    expect not least_error_on_sphere(views, center, radius, style.limit) > rig.true_error
  }
}

test "views that are confined make only twins, whichever others join them" (seed: u32) {
  var rng = random.new(seed)
  (cameras, noise) = (any_ring(edit rng, 6), 2.0 * rng.float().powi(2))
  views = views_of(cameras, sightings_of(edit rng, cameras, origin, noise))
  all = fit_afresh(views, 2.0) else return
  count = rng.between(2, 5)
  base = fit_afresh(views[..count], 2.0) else return

  // This is the narrowest spacing that confines them, to within 5%.
  kept = fit_at(rig(), 0.02 * rng.float())
  least = List
      .filled_by(300, i => 0.001 * (1.05).powi(i))
      .first_where(least => spacing_from(least, kept).confines(base, all.squared_error))
    else return

  for mask in 0..64 {
    joined = views.filter(view => view.index < count or ((mask >> view.index) & 1) == 1)
    expect spacing_from(least, kept).is_twin(try fit_afresh(joined, 2.0))
  }
}

test "views are confined only if there's room around them for their error" {
  cameras = rig()
  (kept, twin) = (fit_at(cameras, 0.0), fit_at(cameras, 0.005))
  expect spacing_from(0.03, kept).confines(twin, F64.infinity())
  expect not spacing_from(0.01, kept).confines(twin, F64.infinity())
  expect spacing_from(0.01, kept).confines(twin, 0.1)
  expect not spacing_from(0.004, kept).confines(twin, 0.0)
  expect not spacing_from(100.0, kept).confines(fit_at(cameras[..2], 0.0), 0.0)
}
