// Sorts a frame's views into groups, one for each marker.
//
// The rule is to take the best set that agrees, again and again. A set that's better than every set
// it shares a view with is taken sooner or later, whatever happens elsewhere. So this takes such
// sets as it finds them, and puts them in order afterward. That keeps each marker's trials from
// growing with the size of the frame.
//
// Which sets are twins does depend on that order, so they're dealt with last.

import ./fit { Fit }
import ./pool { Pool }
import ./proposals { Proposals, ViewCount }
import ./rivals { any_set, find_apart, has_rival, improve }
import ./spacing { Spacing }
import ./spot { View }
import ./trials { Choice, OutOfTrials, Trials }

pub data Group { fit: Fit, choice: Choice }

// The groups share no view, and the best comes first. `ran_out` says whether any search ran out of
// trials, even one that led to no group.
pub data Grouping { groups: List<Group>, ran_out: Bool }

// Each camera's views have to be next to each other. `max_trials` is for each group, for each
// search among a twin's views, and once more to make sure that none is left.
pub fn group(
  views: [View],
  limit: F64,
  min_views: ViewCount,
  max_trials: Int,
  spacing: Spacing,
) -> Grouping {
  pool = Pool.of(views, limit)
  var free = copy pool, proposals = Proposals.of(views, min_views)
  var picks = List<Pick>(), searches = Searches { max_trials }
  loop {
    pick = searches.run((edit best, edit trials) => {
      best = proposals.next(free) else any_set(edit free, min_views, edit trials)
      if edit best is some(found) { improve(edit found, free, edit trials) }
    }) else break

    free.remove(pick.fit.views)
    picks.push(pick)
  }

  picks.sort_by(pick => pick.fit.rank())
  if spacing.least > 0.0 {
    replace_twins(edit picks, pool, spacing, min_views, edit searches)
  }

  groups = with_choices(picks, pool)
  Grouping { ran_out: searches.ran_out or groups.any(each => each.choice is :unfinished), groups }
}

// A set that a search found, and the trials that it has left to look for a tie with.
data Pick { fit: Fit, trials: Trials }

// Runs a frame's searches, and remembers whether any of them ran out.
type Searches { max_trials: Int, ran_out: Bool = false }

// Gives a search trials of its own, and picks the best set that it has when it ends or runs out.
fn Searches.run(edit self, search: fn(edit Fit?, edit Trials) fails OutOfTrials) -> Pick? {
  var best: Fit? = none, trials = Trials(@max_trials)
  search(edit best, edit trials) catch _ { @ran_out = true }
  Pick { fit: try best, trials }
}

// A pick that's waiting to be kept or dropped. No free set that has one of the seeds is better than
// the pick, unless it's a twin.
data Contender { pick: Pick, seeds: List<View> }

// Goes down the picks, which have to be in order, and drops the twins. Any set that lost a view to
// a dropped pick gets another chance, and may then take views from a later pick, which is dropped
// in turn.
fn replace_twins(
  edit picks: List<Pick>,
  take free: Pool,
  take spacing: Spacing,
  min_views: Int,
  edit searches: Searches,
) {
  var best_last = picks.reversed().map(pick => Contender { pick, seeds: pick.fit.views })
  picks.clear()
  while best_last.pop() is some(Contender { pick, seeds }) {
    if pick.fit.views.all(view => free.has(view)) and not spacing.is_twin(pick.fit) {
      free.remove(pick.fit.views)
      spacing.keep(pick.fit)
      picks.push(pick)
    }

    rest = seeds.filter(view => free.has(view))
    next = searches.run((edit best, edit trials) => {
      find_apart(edit best, rest, min_views, spacing, free, edit trials)
    }) else continue

    at = best_last.partition_point(each => each.pick.fit.rank() > next.fit.rank())
    best_last.insert(at, Contender { pick: next, seeds: rest })
  }

  // A search that fell short may have missed a set that a later one found.
  picks.sort_by(pick => pick.fit.rank())
}

// A rival may use any view but those of larger groups. The picks have to be in order.
fn with_choices(picks: [Pick], take pool: Pool) -> List<Group> {
  var groups = List<Group>()
  for peers in picks.chunks_by(pick => pick.fit.views.size) {
    for pick in peers {
      groups.push(Group { fit: pick.fit, choice: pick.choice(pool) })
    }

    pool.remove(peers.flat_map(pick => pick.fit.views))
  }

  groups
}

fn Pick.choice(self, pool: Pool) -> Choice {
  var trials = @trials
  is_tied = not trials.ran_out and (has_rival(@fit, pool, edit trials) catch _ { false })
  trials.choice(is_tied)
}
