// Trials and their verdicts, which every kind of search shares.

pub type Verdict =
  // The subset shows the failure that's being narrowed down.
  | failed
  | passed
  // The subset can't be judged, as when it doesn't build or it breaks in some other way.
  | unresolved

// This is a function of its own so that `never panics` can leave out just this overflow.
pub fn one_more(count: Int) -> Int {
  count.checked_add(1) else panic("a search has fewer than 2^63 trials")
}

// The rest of this file defines terms for the claims.

// A proposal, and the verdict that was reported for it.
pub spec data Trial { subset: List<Size>, verdict: Verdict }

// Whether this subset was proposed, and was reported to pass or to be unresolved.
pub spec fn did_not_fail(history: [Trial], subset: [Size]) -> Bool {
  any trial in history { trial.subset == subset and trial.verdict is not :failed }
}
