// Sorts a frame's views into groups, one for each marker.
//
// The rule is to take the best set that agrees, again and again. A set that's better than every set
// it shares a view with is taken sooner or later, whatever happens elsewhere. So this takes such
// sets as it finds them, and puts them in order afterward. That keeps each marker's trials from
// growing with the size of the frame.
//
// Which sets are twins does depend on that order, so they're dealt with last.

import ./fit { Fit }
import ./pool { Pool }
import ./proposals { Proposals, ViewCount }
import ./rivals { any_set, find_apart, has_rival, improve }
import ./spacing { Spacing }
import ./spot { View }
import ./trials { Choice, Trials }

pub data Group { fit: Fit, choice: Choice }

// The groups share no view, and the best comes first.
pub data Grouping { groups: List<Group>, is_unfinished: Bool }

// Each camera's views have to be next to each other. `max_trials` is for each group, for each
// search among a twin's views, and once more to make sure that none is left.
pub fn group(
  views: [View],
  limit: F64,
  min_views: ViewCount,
  max_trials: Int,
  spacing: Spacing,
) -> Grouping {
  pool = Pool.of(views, limit)
  var free = copy pool, proposals = Proposals.of(views, min_views)
  var picks = List<Pick>(), may_have_more = false
  loop {
    var trials = Trials(max_trials), is_unfinished = false
    first = next_start(edit proposals, edit free, min_views, edit trials) catch _ {
      may_have_more = true
      break
    }

    var best = first else break
    improve(edit best, free, edit trials) catch _ { is_unfinished = true }
    free.remove(best.views)
    picks.push(Pick { fit: best, trials, is_unfinished })
  }

  picks.sort_by(pick => pick.fit.rank())
  if spacing.least > 0.0 {
    ran_out = replace_twins(edit picks, pool, spacing, min_views, max_trials)
    may_have_more = may_have_more or ran_out
  }

  groups = with_choices(picks, pool)
  Grouping {
    is_unfinished: may_have_more or groups.any(each => each.choice is :unfinished),
    groups,
  }
}

fn next_start(
  edit proposals: Proposals,
  edit free: Pool,
  min_views: Int,
  edit trials: Trials,
) -> Fit? {
  proposals.next(free) else any_set(edit free, min_views, edit trials)
}

// A set that's been taken, and what its search has left to look for a tie with.
data Pick { fit: Fit, trials: Trials, is_unfinished: Bool }

// A pick that's waiting to be kept or dropped. No free set that has one of the seeds is better than
// the pick, unless it's a twin.
data Contender { pick: Pick, seeds: List<View> }

// Goes down the picks, which have to be in order, and drops the twins. Any set that lost a view to
// a dropped pick gets another chance, and may then take views from a later pick, which is dropped
// in turn. Returns whether any search ran out of trials.
fn replace_twins(
  edit picks: List<Pick>,
  take free: Pool,
  take spacing: Spacing,
  min_views: Int,
  max_trials: Int,
) -> Bool {
  var ran_out = picks.any(pick => pick.is_unfinished)
  var best_last = picks.reversed().map(pick => Contender { pick, seeds: pick.fit.views })
  picks.clear()
  while best_last.pop() is some(Contender { pick, seeds }) {
    if pick.fit.views.all(view => free.has(view)) and not spacing.is_twin(pick.fit) {
      free.remove(pick.fit.views)
      spacing.keep(pick.fit)
      picks.push(pick)
    }

    rest = seeds.filter(view => free.has(view))
    var best: Fit? = none, trials = Trials(max_trials), is_unfinished = false
    find_apart(edit best, rest, min_views, spacing, free, edit trials) catch _ {
      is_unfinished = true
      ran_out = true
    }

    next = Pick { fit: best else continue, trials, is_unfinished }
    at = best_last.partition_point(each => each.pick.fit.rank() > next.fit.rank())
    best_last.insert(at, Contender { pick: next, seeds: rest })
  }

  // A search that fell short may have missed a set that a later one found.
  picks.sort_by(pick => pick.fit.rank())
  ran_out
}

// A rival may use any view but those of larger groups. The picks have to be in order.
fn with_choices(picks: [Pick], take pool: Pool) -> List<Group> {
  var groups = List<Group>()
  for peers in picks.chunks_by(pick => pick.fit.views.size) {
    for pick in peers {
      groups.push(Group { fit: pick.fit, choice: pick.choice(pool) })
    }

    pool.remove(peers.flat_map(pick => pick.fit.views))
  }

  groups
}

fn Pick.choice(self, pool: Pool) -> Choice {
  if @is_unfinished { return :unfinished }
  var trials = @trials
  is_tied = has_rival(@fit, pool, edit trials) catch _ { return :unfinished }
  if is_tied { :tied } else { :clear }
}
