// The search for changes that have needs, or that are kept. It drops whole groups, and it knows the
// items only by their positions in the full list.

import ./group_sweep { GroupSweep }
import ./groups { Groups }
import ./search { Trial, Verdict, one_more }

pub type GroupSearch {
  groups: Groups,
  // The smallest subset that's known to fail, as positions and as groups.
  pub readonly current: List<Size>,
  left: List<Size>,
  // This is none once the search has finished.
  sweep: GroupSweep?,
  // Each earlier subset that's still inside the current set, as the groups that it lacks. The
  // current set only shrinks, so no other subset could come up again.
  needed: List<Set<Size>> = [],
  pub readonly trials: Int = 0,
  pub readonly unresolved_trials: Int = 0,
  pub readonly history: ProofOnly<List<Trial>> = proof_only([]),
}

pub fn GroupSearch.new(take groups: Groups) -> GroupSearch {
  left = List<Size>.filled_by(groups.count, group => group)
  current = groups.members(left)
  sweep = GroupSweep.first(groups, left)
  GroupSearch { groups, current, left, sweep }
}

pub fn GroupSearch.is_finished(self) -> Bool { @sweep is none }

// Returns the subset that's waiting for a verdict, or none if the search has finished.
pub fn GroupSearch.proposal(self) -> List<Size>? {
  chunk = Set.of((try @sweep).chunk())
  @groups.members(@left.filter(group => not chunk.has(group)))
}

// Takes the verdict on the proposal, and moves on to the next one.
pub fn GroupSearch.report(edit self, verdict: Verdict) {
  require not @is_finished()

  @history = proof_only(@history + [Trial { subset: @proposal() else [], verdict }])
  @trials = one_more(@trials)
  if verdict is :unresolved { @unresolved_trials = one_more(@unresolved_trials) }

  sweep = @sweep else never
  chunk = Set.of(sweep.chunk())
  if verdict is :failed {
    @left.retain(group => not chunk.has(group))
    @current = @groups.members(@left)
    @needed = after_drop(@needed, chunk)
  } else {
    @needed.push(chunk)
  }

  // Move on to the next chunk whose verdict isn't known yet.
  @sweep = sweep.next(@groups, @left, was_dropped: verdict is :failed)
  while @sweep is some(running) and @needed.has(Set.of(running.chunk())) {
    @sweep = running.next(@groups, @left, was_dropped: false)
  }
}

// Returns the positions of the changes in the current set's free groups.
pub fn GroupSearch.free(self) -> List<Size> { @groups.members(@groups.free(@left)) }

// A subset that has any of the dropped groups is forgotten, and the others now lack less.
fn after_drop(needed: [Set<Size>], dropped: Set<Size>) -> List<Set<Size>> {
  var kept = List<Set<Size>>()
  for chunk in needed {
    if chunk.has_all(dropped) { kept.push(chunk.difference(dropped)) }
  }

  kept
}

// The rest of this file defines terms for the claims.

pub spec fn GroupSearch.total(self) -> Int { @groups.group_of.size }
