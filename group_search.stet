// The search for changes that have needs, or that are kept. It drops whole groups, and it knows the
// items only by their positions in the full list.

part proofs/group_search

import ./group_sweep {
  GroupSweep, can_drop_from_back, has_cleared, most_group_trials, most_trials_grow,
}
import ./groups {
  Groups, are_below, flags, members_have_what_they_need, members_of_free_groups_are_free,
}
import ./search { Trial, Verdict, is_full_list, is_in_order, one_more }
import ./ties { has_what_it_needs }

pub type GroupSearch {
  pub readonly groups: Groups,
  // The smallest subset that's known to fail, as positions and as groups.
  pub readonly current: List<Size>,
  left: List<Size>,
  // This is none once the search has finished.
  sweep: GroupSweep?,
  // Each earlier subset that's still inside the current set, as the groups that it lacks. The
  // current set only shrinks, so no other subset could come up again.
  needed: List<Set<Size>> = [],
  pub readonly trials: Int = 0,
  pub readonly unresolved_trials: Int = 0,
  pub readonly history: ProofOnly<List<Trial>> = proof_only([]),
}
  claim is_in_order(@left, @groups.count) and @left.size <= @groups.count
  claim @groups.is_complete(@left)
  claim @groups.are_members(@current, @left) and @current.size <= @groups.group_of.size
  claim has_what_it_needs(@current, @groups.ties().needs, @groups.ties().kept)
  // The current set is the full list, or a subset that was reported to fail.
  claim is_full_list(@current, @groups.group_of.size)
    or any trial in @history { trial.subset == @current and trial.verdict is :failed }
  // Nothing smaller has been reported to fail.
  claim every trial in @history {
    if trial.verdict is :failed { @current.size <= trial.subset.size }
  }
  // Every earlier subset is ruled out, and the one that's waiting isn't.
  claim if @sweep is some(sweep) {
    can_drop_from_back(@groups, sweep.ahead, @left) and not remembers(@needed, sweep.chunk())
  }
  claim every trial in @history { is_ruled_out(trial.subset, @groups, @left, @needed) }
  // A chunk is only skipped on the strength of a real trial.
  claim every chunk in @needed { was_tried(chunk, @groups, @left, @history) }
  claim cleared_groups_are_needed(@groups, @left, @sweep, @needed)
  claim @trials == @history.size
  claim @unresolved_trials == @history.count(trial => trial.verdict is :unresolved)
  claim @trials + most_group_trials(@sweep, @left.size) <= @groups.count * @groups.count

pub fn GroupSearch.new(take groups: Groups) -> GroupSearch {
  claim identical(result.groups, old groups) and result.history.size == 0
  claim is_full_list(result.current, result.total())

  left = List<Size>.filled_by(groups.count, group => group)
  prove every group in 0..groups.count { left[group] == group and left.has(group) }
  current = groups.members(left)
  proof full_list_has_every_position(current, groups.group_of.size)
  proof members_have_what_they_need(groups, left, current)
  sweep = GroupSweep.first(groups, left)
  GroupSearch { groups, current, left, sweep }
}

pub fn GroupSearch.is_finished(self) -> Bool {
  claim if result { @groups.ties().is_minimal(@current, @history) } by {
    prove every change in @current {
      if @groups.ties().is_free(change, @current) {
        any trial in @history {
          @groups.ties().lacks_group(trial.subset, change, @current)
            and trial.verdict is not :failed
        }
      }
    } by {
      members_of_free_groups_are_free(@groups, @left, @current, change)
      needed_group_was_tried(@groups, @left, @current, @needed, @history, change)
    }
  }

  @sweep is none
}

// Returns the subset that's waiting for a verdict, or none if the search has finished.
pub fn GroupSearch.proposal(self) -> List<Size>? {
  claim (result is none) == @is_finished()
  claim if result is some(subset) {
    is_in_order(subset, @total())
      and subset.size < @current.size
      and every position in subset { @current.has(position) }
  }

  claim if result is some(subset) {
    has_what_it_needs(subset, @groups.ties().needs, @groups.ties().kept)
  }

  // No subset is proposed twice.
  claim if result is some(subset) {
    every trial in @history { trial.subset != subset }
  }

  claim never panics

  sweep = try @sweep
  rest = without(@left, sweep.chunk(), @groups.count)
  subset = @groups.members(rest)
  proof chunk_can_go(@groups, @left, sweep, rest)
  proof unknown_chunk_is_new(@groups, @left, @needed, sweep.chunk(), rest, @current, subset)
  proof members_have_what_they_need(@groups, rest, subset)
  subset
}

// Takes the verdict on the proposal, and moves on to the next one.
pub fn GroupSearch.report(edit self, verdict: Verdict) {
  require not @is_finished()
  claim (old self).proposal() is some(subset)
    and @history == old @history + [Trial { subset, verdict }]
    and @current == if verdict is :failed { subset } else { old @current }
  claim identical(@groups, old @groups)
  claim terminates

  subset = @proposal() else never
  @history = proof_only(@history + [Trial { subset, verdict }])
  @trials = one_more(@trials)
  if verdict is :unresolved { @unresolved_trials = one_more(@unresolved_trials) }

  sweep = @sweep else never
  chunk = Set.of(sweep.chunk())
  if verdict is :failed {
    @left = without(@left, sweep.chunk(), @groups.count)
    @current = subset
    @needed = after_drop(@needed, chunk)
    proof chunk_can_go(@groups, old @left, sweep, @left)
    proof is_shorter(@left, old @left, @groups.count, sweep.chunk()[0])
    prove is_without(@left, old @left, chunk.keys())
    prove every trial in old @history { is_ruled_out(trial.subset, @groups, @left, @needed) } by {
      stays_ruled_out(@groups, old @left, @left, chunk, old @needed, @needed, trial.subset)
    }

    prove every kept in @needed { was_tried(kept, @groups, @left, old @history) } by {
      prove every was in old @needed {
        if is_rest_of(kept, was, chunk) { was_tried(kept, @groups, @left, old @history) }
      } by {
        stays_tried(@groups, old @left, @left, chunk, was, kept, old @history)
      }
    }

    proof most_trials_grow(sweep, @left.size + 1, old @left.size)
  } else {
    prove lacks_just(subset, chunk, @groups, @left)
    @needed.push(chunk)
  }

  // Move on to the next chunk whose verdict isn't known yet.
  @sweep = sweep.next(@groups, @left, was_dropped: verdict is :failed)
  while @sweep is some(running) and @needed.has(Set.of(running.chunk())) {
    decreases most_group_trials(@sweep, @left.size)
    invariant if @sweep is some(next) { can_drop_from_back(@groups, next.ahead, @left) }
    invariant @trials + most_group_trials(@sweep, @left.size) <= @groups.count * @groups.count
    invariant cleared_groups_are_needed(@groups, @left, @sweep, @needed)

    @sweep = running.next(@groups, @left, was_dropped: false)
  }
}

// Returns the positions of the changes in the current set's free groups.
pub fn GroupSearch.free(self) -> List<Size> {
  claim is_in_order(result, @total())
  claim every at in 0..@total() {
    result.has(at) == (@current.has(at) and @groups.ties().is_free(at, @current))
  } by {
    members_of_free_groups_are_free(@groups, @left, @current, at)
  }

  @groups.members(@groups.free(@left))
}

fn without(left: [Size], chunk: [Size], count: Size) -> List<Size> {
  proved require is_in_order(left, count), are_below(chunk, count)
  claim is_without(result, left, chunk) and is_in_order(result, count) and result.size <= left.size

  is_dropped = flags(chunk, count)
  left.filter(group => not is_dropped[group])
}

// A subset that has any of the dropped groups is forgotten, and the others now lack less.
fn after_drop(needed: [Set<Size>], dropped: Set<Size>) -> List<Set<Size>> {
  claim follows(result, needed, dropped)

  var kept = List<Set<Size>>()
  for at, chunk in needed {
    invariant follows(kept, needed[..at], dropped)

    if chunk.has_all(dropped) { kept.push(chunk.difference(dropped)) }
  }

  kept
}

// The rest of this file defines terms for the claims.

pub spec fn GroupSearch.total(self) -> Int { @groups.group_of.size }
