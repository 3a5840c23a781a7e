// Tries the caller's hunch before a search. If that trial fails, the search starts inside the
// hunch's subset. Otherwise it runs as it would have, and knows nothing of the hunch.

import ./any_search { AnySearch }
import ./groups { NoSuchPosition }
import ./search { Trial, Verdict, one_more }

pub type HunchSearch {
  pub readonly search: AnySearch,
  // The first proposal. It's empty if there's no hunch, or if that comes to the whole list.
  pub readonly hunch: List<Size> = [],
  stage: Stage = :settled,
  // The trials as the caller saw them.
  pub readonly history: ProofOnly<List<Trial>> = proof_only([]),
}

type Stage =
  // The hunch is the proposal.
  | waiting
  // The hunch has had a trial that the search hasn't counted.
  | judged(Verdict)
  // There's no hunch, or the search has come to the same subset and been given its verdict.
  | settled

// Takes a search that has had no trials.
pub fn HunchSearch.new(take search: AnySearch, suspects: [Int]) -> HunchSearch
    fails NoSuchPosition {
  if suspects.is_empty() { return HunchSearch.without_hunch(search) }

  hunch = search.subset_for(suspects)
  if hunch.size == search.total() { return HunchSearch.without_hunch(search) }
  HunchSearch { search, hunch, stage: :waiting }
}

pub fn HunchSearch.without_hunch(take search: AnySearch) -> HunchSearch { HunchSearch { search } }

pub fn HunchSearch.is_finished(self) -> Bool { @stage is not :waiting and @search.is_finished() }

pub fn HunchSearch.proposal(self) -> List<Size>? {
  if @stage is :waiting { @hunch } else { @search.proposal() }
}

pub fn HunchSearch.report(edit self, verdict: Verdict) {
  require not @is_finished()

  spec subset = @proposal() else []
  @history = proof_only(@history + [Trial { subset, verdict }])
  if @stage is :waiting {
    @stage = :judged(verdict)
    if verdict is :failed { @search.start_inside(@hunch) }
  } else {
    @search.report(verdict)
  }

  // The search may come to a wrong hunch's subset by itself, and no subset is proposed twice.
  if @stage is :judged(known) and known is not :failed and @search.proposal() == some(@hunch) {
    @search.report(known)
    @stage = :settled
  }
}

pub fn HunchSearch.trials(self) -> Int {
  counted = @search.trials()
  if @stage is :judged(_) { one_more(counted) } else { counted }
}

pub fn HunchSearch.unresolved_trials(self) -> Int {
  counted = @search.unresolved_trials()
  if @stage is :judged(:unresolved) { one_more(counted) } else { counted }
}

// The rest of this file defines terms for the claims.

// What a hunch adds to each limit on trials.
pub spec fn extra_trials(hunch: [Int]) -> Int {
  if hunch.size == 0 { 0 } else { 1 }
}
