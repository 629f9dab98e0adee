// The limit on a search's work, and what a search can say of its answer once it has ended.

import ./fit { Fit, fit_afresh }
import ./spot { View }

// How the set of views that was kept compares with the other sets.
pub type Choice =
  // No other set of as many views agrees.
  | clear
  // Another set of as many views agrees too, and has at least as much error.
  | tied
  // The search used up its trials, so there may be a set that's as large or larger.
  | unfinished

// The trials that one search has left. It has run out once it has wanted a trial and had none.
pub type Trials { left: Int, pub readonly ran_out: Bool = false }

// This only ends the search. The trials remember that it happened.
pub type OutOfTrials {}

pub fn Trials.new(count: Int) -> Trials { Trials { left: count } }

// Fits a set, which takes a trial.
pub fn Trials.fit(edit self, take views: List<View>, limit: F64) -> Fit? fails OutOfTrials {
  if @left <= 0 {
    @ran_out = true
    fail OutOfTrials {}
  }

  @left -= 1
  fit_afresh(views, limit)
}

pub fn Trials.choice(self, is_tied: Bool) -> Choice {
  if @ran_out { :unfinished } else if is_tied { :tied } else { :clear }
}
