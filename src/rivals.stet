// Makes sure of one marker in a frame, by branch and bound. Unlike the search for a single marker,
// it only tries the sets that share a view with its own, and stops at the first that will do. A
// crowded frame has thousands of sets that are as large, so it also leaves a branch for its error.

import ./fit { Fit, members }
import ./guess { first_guess }
import ./pool { Dot, Pool }
import ./spacing { Spacing }
import ./spot { Spot, View, count_cameras }
import ./trials { OutOfTrials, Trials }

// Replaces `best` until no set that shares a view with it has more views, or as many and less
// error.
pub fn improve(edit best: Fit, pool: Pool, edit trials: Trials) fails OutOfTrials {
  // No set with one of these views is better than the best, and that stays so as the best improves.
  var done = Set<Int>()
  while best.views.first_where(view => not done.has(view.index)) is some(seed) {
    goal = Goal.to_beat(best)
    if goal.find_with(seed, best.spot, pool, done, edit trials) is some(better) {
      best = better
    } else {
      done.add(seed.index)
    }
  }
}

// Whether a different set of as many views agrees, and shares a view with this one.
pub fn has_rival(own: Fit, pool: Pool, edit trials: Trials) -> Bool fails OutOfTrials {
  goal = Goal { size: own.views.size, except: members(own) }
  var done = Set<Int>()
  for seed in own.views {
    if goal.find_with(seed, own.spot, pool, done, edit trials) is not none { return true }
    done.add(seed.index)
  }

  false
}

// Returns any set of at least `size` views that agrees. Views that turn out to be in none are
// removed from the pool, so that no later search spends trials on them.
pub fn any_set(edit pool: Pool, size: Int, edit trials: Trials) -> Fit? fails OutOfTrials {
  goal = Goal { size }
  while pool.first() is some(seed) {
    found = goal.find_with(seed, first_guess([seed]), pool, Set(), edit trials)
    if found is not none { return found }
    pool.remove([seed])
  }

  none
}

// Makes `best` the best set of at least `size` views that has one of `seeds` and isn't a twin, if
// there is one. It has to start as none, and holds the best so far if the trials run out.
pub fn find_apart(
  edit best: Fit?,
  seeds: [View],
  size: Int,
  spacing: Spacing,
  pool: Pool,
  edit trials: Trials,
) fails OutOfTrials {
  var goal = Goal { size, spacing }, done = Set<Int>()
  for seed in seeds {
    while goal.find_with(seed, first_guess(seeds), pool, done, edit trials) is some(better) {
      goal = Goal { ..Goal.to_beat(better), spacing }
      best = better
    }

    done.add(seed.index)
  }
}

// A set meets a goal if it has more than `size` views, or as many and less squared error, unless
// its indexes are `except`, or it's a twin by `spacing`.
data Goal {
  size: Int,
  error: F64 = F64.infinity(),
  except: Set<Int> = Set(),
  spacing: Spacing? = none,
}

fn Goal.to_beat(best: Fit) -> Goal {
  Goal { size: best.views.size, error: best.squared_error, except: members(best) }
}

// Another view never lowers a set's error. So if this is false for the most views that a branch
// could have, and the error that it has so far, none of its sets meets the goal.
fn Goal.allows(self, size: Int, error: F64) -> Bool {
  size > @size or (size == @size and error < @error)
}

fn Goal.excepts(self, views: [View]) -> Bool {
  views.size == @except.size and views.all(view => @except.has(view.index))
}

fn Goal.is_met_by(self, found: Fit) -> Bool {
  @allows(found.views.size, found.squared_error)
    and not @excepts(found.views)
    and not (@spacing is some(spacing) and spacing.is_twin(found))
}

// Returns a set that meets the goal, and has `seed` but none of the indexes in `barred`. The views
// that are closest to `likely` are tried first.
fn Goal.find_with(
  self,
  seed: View,
  likely: Spot,
  pool: Pool,
  barred: Set<Int>,
  edit trials: Trials,
) -> Fit? {
  open = pool.companions(seed, @size, barred).sorted_by(dot => dot.view.error(likely))
  @explore([seed], 0.0, open, pool.limit, edit trials)
}

// Tries the sets that have all of `kept`, whose squared error is `error`, and some of `open`. No
// dot in `open` is from a camera that `kept` has.
fn Goal.explore(
  self,
  kept: [View],
  error: F64,
  open: [Dot],
  limit: F64,
  edit trials: Trials,
) -> Fit? {
  decreases open.size

  cameras = count_cameras(views_in(open))
  if not @allows(kept.size + cameras, error) { return none }
  var most_error = F64.infinity()  // No set here has more than this.
  if cameras == open.size {
    // If these all agree and won't do, nor will fewer of them, unless all that's wrong is that
    // they're a twin. Fewer of them may fit best somewhere else.
    everything = kept + views_in(open)
    if @excepts(everything) { return none }
    if trials.fit(everything, limit) is some(found) {
      if not @allows(found.views.size, found.squared_error) { return none }
      if @is_met_by(found) { return found }
      most_error = found.squared_error
    }
  }

  // Each pass covers the sets whose last dot from `open` is this one.
  for i, dot in open {
    if not @allows(kept.size + 1 + i, error) { continue }
    others = open[..i].filter(other => other.may_agree_with(dot))
    most = kept.size + 1 + count_cameras(views_in(others))
    if not @allows(most, error) { continue }
    base = trials.fit(kept + [dot.view], limit) else continue
    if @is_met_by(base) { return base }
    if @spacing is some(spacing) and spacing.confines(base, most_error) { continue }
    companions = @screen(base, others, most, limit, edit trials) else continue

    // allow(deep-input): each level takes a trial, and a view from another camera.
    found = @explore(base.views, base.squared_error, companions, limit, edit trials)
    if found is not none { return found }
  }

  none
}

// Returns those of `others` that could each join `base` in a set of up to `most` views that meets
// the goal, or none if too few could.
fn Goal.screen(
  self,
  base: Fit,
  others: [Dot],
  most: Int,
  limit: F64,
  edit trials: Trials,
) -> List<Dot>? {
  claim if succeeds and result is some(found) { found.size <= others.size }

  var companions = List<Dot>()
  for i, dot in reverse others {
    if not @allows(base.views.size + companions.size + i + 1, base.squared_error) { return none }

    // A view that suits the spot as it is needs no fit.
    error = dot.view.error(base.spot)
    could_join = (error <= limit and @allows(most, base.squared_error + error * error))
      or (trials.fit(base.views + [dot.view], limit) is some(joined)
        and @allows(most, joined.squared_error))

    if could_join { companions.push(dot) }
  }

  companions.reversed()
}

fn views_in(dots: [Dot]) -> List<View> { dots.map(dot => dot.view) }
