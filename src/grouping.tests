import random { Rng }
import vectors { vec2, vec3 }
import ./camera { Camera }
import ./scenes { any_offset, any_point, any_ring, origin, sightings_of, views_of }
import ./spot { Sighting }

fn grouped(cameras: [Camera], sightings: [Sighting], min_views: Int, max_trials: Int) -> Grouping {
  views = views_of(cameras, sightings.sorted_by(sighting => sighting.camera))
  group(views, 2.0, min_views, max_trials, Spacing(0.0, 2.0, 0.0))
}

fn sizes(found: Grouping) -> List<Int> { found.groups.map(each => each.fit.views.size) }

test "groups are listed by their views, and then by their error" {
  var rng = random.new(1)
  cameras = any_ring(edit rng, 5)
  sightings = sightings_of(edit rng, cameras[..3], vec3(0.0, 0.0, -0.9), 0.0)
    + sightings_of(edit rng, cameras, origin, 0.5)
    + sightings_of(edit rng, cameras, vec3(0.0, 0.0, 0.9), 0.0)

  found = grouped(cameras, sightings, 2, 100)
  expect sizes(found) == [5, 5, 3]
  expect found.groups.map(each => each.fit.squared_error < 1e-9) == [true, false, true]
  expect found.groups.all(each => each.choice == :clear)
  expect not found.ran_out
}

test "a marker that uses up its trials leaves the others theirs" {
  var rng = random.new(1)
  cameras = any_ring(edit rng, 8)

  // The middle marker has three dots in each camera, and so thousands of sets.
  sightings = [-0.9, 0.0, 0.0, 0.0, 0.9].flat_map(z => {
    sightings_of(edit rng, cameras, vec3(0.0, 0.0, z), 0.5)
  })

  found = grouped(cameras, sightings, 2, 5)
  expect sizes(found) == [8, 8, 8, 8, 8]
  expect found.ran_out
  for each in found.groups {
    point = each.fit.spot.position() else panic("it's near")
    expect (each.choice == :clear) == (point.z.abs() > 0.5)
  }

  expect not grouped(cameras, sightings, 2, 20_000).ran_out
}

// Three views that all agree at the origin, but only just.
fn at_limit(edit rng: Rng, cameras: [Camera]) -> List<Sighting> {
  sightings_of(edit rng, cameras, origin, 0.0).map(exact => {
    Sighting { ..exact, pixel: exact.pixel + any_offset(edit rng, 1.99) }
  })
}

test "a marker that no pair leads to is found, or else the frame is unfinished" {
  var rng = random.new(1), missed = 0
  for _ in 0..100 {
    cameras = any_ring(edit rng, 3)
    sightings = at_limit(edit rng, cameras)
    expect sizes(grouped(cameras, sightings, 3, 1)) == [3]

    hasty = grouped(cameras, sightings, 3, 0)
    expect hasty.ran_out == hasty.groups.is_empty()
    if hasty.ran_out { missed += 1 }
  }

  expect missed > 0
}
