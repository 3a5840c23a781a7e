// Defines terms for the claims about one culprit, alone or with one missed need.

import ./trial_limits { most_cause_trials }
import ./trials { Trial }

// Whether just those subsets that have this position were reported to fail.
pub spec fn is_lone_culprit(history: [Trial], culprit: Size) -> Bool {
  every trial in history { (trial.verdict is :failed) == trial.subset.has(culprit) }
}

// The failure needs the culprit, and doesn't show in a subset that has `needer` without `needed`.
// Any of the three may be the same, so this covers a lone culprit too.
pub spec data Cause { culprit: Size, needer: Size, needed: Size }

pub spec fn Cause.is_below(self, size: Int) -> Bool {
  @culprit < size and @needer < size and @needed < size
}

pub spec fn Cause.shows_in(self, subset: [Size]) -> Bool {
  subset.has(@culprit) and if subset.has(@needer) { subset.has(@needed) }
}

// Just those subsets that it shows in were reported to fail.
pub spec fn Cause.explains(self, history: [Trial]) -> Bool {
  every trial in history { (trial.verdict is :failed) == @shows_in(trial.subset) }
}

// It fits all that a search of `start`, in a list of `total` changes, has been told.
pub spec fn Cause.is_possible(self, history: [Trial], start: [Size], total: Int) -> Bool {
  @is_below(total) and @shows_in(start) and @explains(history)
}

// If a cause explains these trials, they're within the limit for the set that they started from.
pub spec fn is_quick_for_any_cause(history: [Trial], start: [Size], total: Int) -> Bool {
  opaque

  every blamed: Cause {
    if blamed.is_possible(history, start, total) { history.size <= most_cause_trials(start.size) }
  }
}
