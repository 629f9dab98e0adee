import random { Rng }
import ./camera { Camera }
import ./fit { fit_afresh }
import ./scenes { any_point, any_ring, origin, sightings_of, views_of }
import ./subsets { every_agreeing_set }

// With this much noise, many sets only just agree or disagree. Three cameras have two sightings.
fn any_views(edit rng: Rng, cameras: [Camera]) -> List<View> {
  (point, noise) = (any_point(edit rng, 1.0), 2.0 + rng.float() * 8.0)
  sightings = sightings_of(edit rng, cameras, point, noise)
    + sightings_of(edit rng, cameras[..3], point, noise)

  views_of(cameras, sightings.sorted_by(sighting => sighting.camera))
}

fn sharing_with(own: Fit, sets: [Fit]) -> List<Fit> {
  sets.filter(set => members(set).has_any(members(own)) and members(set) != members(own))
}

test "from any set, the search ends at one that no set it shares a view with beats" (seed: u32) {
  var rng = random.new(seed), trials = Trials(1_000)
  cameras = any_ring(edit rng, 5)
  views = any_views(edit rng, cameras)
  (sets, pool) = (every_agreeing_set(views), Pool.of(views, 2.0))
  var best = rng.choice(sets) else return
  improve(edit best, pool, edit trials)

  others = sharing_with(best, sets)
  expect others.all(set => set.views.size <= best.views.size)
  rivals = others.filter(set => set.views.size == best.views.size)
  expect rivals.all(set => set.squared_error >= best.squared_error - 1e-3)
  expect has_rival(best, pool, edit trials) == not rivals.is_empty()
}

test "a set of a size is found if there is one" (seed: u32) {
  var rng = random.new(seed), trials = Trials(1_000)
  (cameras, size) = (any_ring(edit rng, 5), rng.between(2, 5))
  views = any_views(edit rng, cameras)
  var pool = Pool.of(views, 2.0)
  sets = every_agreeing_set(views).filter(set => set.views.size >= size)
  if any_set(edit pool, size, edit trials) is some(found) {
    expect sets.any(set => members(set) == members(found))
  } else {
    expect sets.is_empty()
  }
}

test "the best set that has a seed and isn't a twin is found" (seed: u32) {
  var rng = random.new(seed), trials = Trials(10_000)
  (cameras, size) = (any_ring(edit rng, 5), rng.between(2, 3))
  views = any_views(edit rng, cameras)
  sets = every_agreeing_set(views)

  // The sets are spread over a few centimeters, so this makes twins of some, or of all.
  var spacing = Spacing(0.005 * (30.0).pow(rng.float()), 2.0, 0.02)
  spacing.keep(rng.choice(sets) else return)
  seeds = (rng.choice(sets) else return).views
  proper = sets.filter(set => {
    set.views.size >= size
      and seeds.any(view => members(set).has(view.index))
      and not spacing.is_twin(set)
  })

  var best: Fit? = none
  find_apart(edit best, seeds, size, spacing, Pool.of(views, 2.0), edit trials)
  expect best.map(members) == proper.min_by(set => set.rank()).map(members)
}

test "a search that needs a fit fails without a trial, and keeps its best" {
  var rng = random.new(1), trials = Trials(0)
  cameras = any_ring(edit rng, 3)
  views = views_of(cameras, sightings_of(edit rng, cameras, origin, 0.0))
  var pool = Pool.of(views, 2.0), best = fit_afresh(views[..2], 2.0) else panic("they agree")
  expect improve(edit best, pool, edit trials) fails OutOfTrials {}
  expect has_rival(best, pool, edit trials) fails OutOfTrials {}
  expect any_set(edit pool, 3, edit trials) fails OutOfTrials {}
  expect best.views.size == 2

  trials = Trials(1)
  improve(edit best, pool, edit trials)
  expect best.views.size == 3
  expect not has_rival(best, pool, edit trials)
}
