// Tries the caller's hunch before a search. If that trial fails, the search starts inside the
// hunch's subset. Otherwise it runs as it would have, and knows nothing of the hunch.

import ./any_search { AnySearch }
import ./cause { Cause, is_lone_culprit }
import ./given { NoSuchPosition, are_positions_inside, is_bad_position }
import ./positions { all_in_order_is_full, is_full_list, is_in_order, is_inside }
import ./ties { has_what_it_needs }
import ./trial_limits { ceil_log2, extra_trials, most_cause_trials }
import ./trials { Trial, Verdict, one_more }

pub type HunchSearch {
  pub readonly search: AnySearch,
  // This is none if there are no suspects, or if they come to the whole list.
  pub readonly first: HunchTrial? = none,
  // The trials as the caller saw them.
  pub readonly history: ProofOnly<List<Trial>> = proof_only([]),
}
  claim if @first is some(first) {
    @search.ties().allows(first.subset) and 0 < first.subset.size < @search.total()
  }
  // The hunch's subset is the first trial, and the search only starts inside it if that fails.
  claim if @first is some(first) {
    first.stage is :waiting or @history.size > 0 and @history[0].subset == first.subset
  }
  claim if @first is some(first) { @has_failed() == (first.stage is :judged(:failed)) }
  claim if @has_failed() and @first is some(first) {
    @search.start() == first.subset
  } else {
    is_full_list(@search.start(), @search.total())
  }
  claim agrees(@history, @search.history(), @first)
  // The search isn't waiting for a verdict that's known.
  claim if @first is some(first)
      and first.stage is :judged(_)
      and @search.proposal() is some(subset) {
        subset != first.subset
      }
  // The current set is inside every subset that has failed.
  claim every trial in @history {
    if trial.verdict is :failed { is_inside(@search.current(), trial.subset) }
  }

// The trial of the suspects, the kept changes and all that those need.
pub type HunchTrial { pub readonly subset: List<Size>, stage: Stage }

type Stage =
  // Its subset is the proposal.
  | waiting
  // It has had this verdict, which the search hasn't counted.
  | judged(Verdict)
  // The search has come to the same subset by itself, and has been given that verdict.
  | counted

// Takes a search that has had no trials.
pub fn HunchSearch.new(take search: AnySearch, suspects: [Int]) -> HunchSearch
    fails NoSuchPosition {
  spec size = (old search).total()

  proved require search.history().size == 0, is_full_list(search.start(), search.total())
  claim succeeds == are_positions_inside(suspects, size)
  claim if fails problem { is_bad_position(problem, suspects, size) }
  claim if succeeds {
    identical(result.search, old search) and result.history.size == 0
  }

  claim if succeeds {
    match result.subset() {
      some(subset) => result.search.ties().is_subset_for(suspects, subset)
      none => result.search.ties().is_no_hunch(suspects)
    }
  }

  if suspects.is_empty() { return HunchSearch.without_hunch(search) }

  subset = search.subset_for(suspects)
  if subset.size == search.total() {
    proof all_in_order_is_full(subset, size)
    return HunchSearch.without_hunch(search)
  }

  HunchSearch { search, first: HunchTrial { subset, stage: :waiting } }
}

pub fn HunchSearch.without_hunch(take search: AnySearch) -> HunchSearch {
  proved require search.history().size == 0, is_full_list(search.start(), search.total())

  HunchSearch { search }
}

pub fn HunchSearch.is_finished(self) -> Bool {
  spec ties = @search.ties()

  claim if result { ties.is_minimal(@search.current(), @history) }
  claim every culprit in 0..@search.total() {
    if result and is_lone_culprit(@history, culprit) {
      ties.is_just_for(culprit, @search.current())
    }
  }

  @first?.stage is not some(:waiting) and @search.is_finished()
}

pub fn HunchSearch.proposal(self) -> List<Size>? {
  claim (result is none) == @is_finished()
  claim if result is some(subset) {
    is_in_order(subset, @search.total())
      and has_what_it_needs(subset, @search.ties().needs, @search.ties().kept)
      and is_inside(subset, @search.current())
      and subset.size < @search.current().size
      and every trial in @history { trial.subset != subset }
  }

  claim if @subset() is some(suspected) and @history.size == 0 {
    result is some(subset) and subset == suspected
  }

  // While the hunch waits, the current set is the full list.
  prove if @first is some(first) and first.stage is :waiting {
    every position in first.subset { @search.current()[position] == position }
  }

  if @first is some(first) and first.stage is :waiting { first.subset } else { @search.proposal() }
}

pub fn HunchSearch.report(edit self, verdict: Verdict) {
  require not @is_finished()
  claim (old self).proposal() is some(subset)
    and @history == old @history + [Trial { subset, verdict }]
    and @search.current() == if verdict is :failed { subset } else { (old @search).current() }
  claim @subset() == (old self).subset() and @search.total() == (old @search).total()
  claim identical(@search.ties(), (old @search).ties())
  claim (@search is :plain(_)) == (old @search is :plain(_))
  claim terminates

  spec subset = @proposal() else []
  @history = proof_only(@history + [Trial { subset, verdict }])
  if edit @first is some(first) and first.stage is :waiting {
    first.stage = :judged(verdict)
    if verdict is :failed { @search.start_inside(first.subset) }
  } else {
    @search.report(verdict)
  }

  // The search may come to a wrong hunch's subset by itself, and no subset is proposed twice.
  if edit @first is some(first)
      and first.stage is :judged(known)
      and known is not :failed
      and @search.proposal() == some(first.subset) {
    @search.report(known)
    first.stage = :counted
  }
}

pub fn HunchSearch.trials(self) -> Int {
  claim result == @exact_trials()

  counted = @search.trials()
  if @first?.stage is some(:judged(_)) { one_more(counted) } else { counted }
}

pub fn HunchSearch.unresolved_trials(self) -> Int {
  claim result == @history.count(trial => trial.verdict is :unresolved)

  counted = @search.unresolved_trials()
  if @first?.stage is some(:judged(:unresolved)) { one_more(counted) } else { counted }
}

// The rest of this file defines terms for the claims.

// The number of trials, which can't overflow here, and its limits.
pub spec fn HunchSearch.exact_trials(self) -> Int {
  spec size = @searched_size()
  spec extra = extra_trials(has_hunch: @first is not none)

  claim result == @history.size and result <= size * size + extra
  claim if not @is_finished() { result < @search.total() * @search.total() + extra }
  claim every culprit in 0..@search.total() {
    if is_lone_culprit(@history, culprit) {
      result <= 2 * ceil_log2(size) + extra + if @search is :plain(_) { 1 } else { 3 }
    }
  }

  claim every blamed: Cause {
    if blamed.is_below(@search.total()) and blamed.explains(@history) {
      result <= most_cause_trials(size) + extra
    }
  } by {
    prove blamed.explains(@search.history())
    prove if not @has_failed() {
      every at in 0..@search.total() { @search.start()[at] == at and @search.start().has(at) }
    }

    prove blamed.is_possible(@search.history(), @search.start(), @search.total())
  }

  @search.trials() + if @first?.stage is some(:judged(_)) { 1 } else { 0 }
}

// The hunch's subset, or none if it's as if there were no hunch.
pub spec fn HunchSearch.subset(self) -> [Size]? { (try @first).subset }

pub spec fn HunchSearch.has_failed(self) -> Bool {
  @first is not none and @history.size > 0 and @history[0].verdict is :failed
}

// The size of the list whose limits on trials apply.
pub spec fn HunchSearch.searched_size(self) -> Int {
  if @has_failed() and @first is some(first) { first.subset.size } else { @search.total() }
}

// The caller has seen the search's trials, and the hunch's if the search hasn't counted it.
spec fn agrees(seen: [Trial], counted: [Trial], hunch_trial: HunchTrial?) -> Bool {
  first = hunch_trial else return seen == counted
  match first.stage {
    :waiting => seen.size == 0 and counted.size == 0
    :judged(verdict) => seen == [Trial { subset: first.subset, verdict }] + counted
    :counted => seen.size == counted.size
      and (every trial in seen { counted.has(trial) })
      and (every trial in counted { seen.has(trial) })
      and seen.count(trial => trial.verdict is :unresolved)
        == counted.count(trial => trial.verdict is :unresolved)
  }
}
