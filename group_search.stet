// The search for changes that have needs, or that are kept. It drops whole groups, and it knows the
// items only by their positions in the full list.

part proofs/group_course, proofs/group_search

import ./cause { Cause, is_lone_culprit, is_quick_for_any_cause }
import ./group_sweep {
  GroupSweep, can_drop_from_back, closing_in_is_quick, has_cleared, is_closing_in, more_closes_in,
  most_group_trials, most_trials_grow, sweep_keeps_closing_in, sweep_starts_closing_in,
  trials_for_chunk, trials_to_close_in,
}
import ./groups {
  Groups, allowed_subset_is_complete, front_is_without_back, groups_are_no_more_than_members,
  is_without, members_have_what_they_need, members_of_free_groups_are_free,
}
import ./positions { all_below, is_full_list, is_in_order, is_shorter }
import ./ties { has_what_it_needs }
import ./trial_limits { ceil_log2, most_cause_trials }
import ./trials { Trial, Verdict, one_more }

pub type GroupSearch {
  pub readonly groups: Groups,
  // The set that the search started from, and takes on trust. It's usually the full list.
  pub readonly start: ProofOnly<List<Size>>,
  // The smallest subset that's known to fail, as positions and as groups.
  pub readonly current: List<Size>,
  left: List<Size>,
  // This is none once the search has finished.
  sweep: GroupSweep?,
  // Each earlier subset that's still inside the current set, as the groups that it lacks. The
  // current set only shrinks, so no other subset could come up again.
  tried: List<Set<Size>> = [],
  pub readonly trials: Int = 0,
  pub readonly unresolved_trials: Int = 0,
  pub readonly history: ProofOnly<List<Trial>> = proof_only([]),
}
  claim is_in_order(@left, @groups.count) and @left.size <= @groups.count
  claim @groups.is_complete(@left)
  claim @groups.are_members(@current, @left) and @current.size <= @groups.group_of.size
  claim is_in_order(@start, @groups.group_of.size)
  claim has_what_it_needs(@current, @groups.ties().needs, @groups.ties().kept)
  // The current set is the one that it started from, or a subset that was reported to fail.
  claim @current == @start
    or any trial in @history { trial.subset == @current and trial.verdict is :failed }
  // Nothing smaller has been reported to fail.
  claim every trial in @history {
    if trial.verdict is :failed { @current.size <= trial.subset.size }
  }
  // Every earlier subset is ruled out, and the one that's waiting isn't.
  claim matches_history(@tried, @groups, @left, @history)
  claim if @sweep is some(sweep) { not remembers(@tried, sweep.chunk()) }
  claim is_sound(@sweep, @groups, @left, @tried, @history, @start)
  claim @trials == @history.size
  claim @unresolved_trials == @history.count(trial => trial.verdict is :unresolved)
  claim @trials + most_group_trials(@sweep, @left.size) <= @start.size * @start.size
  // A lone culprit takes logarithmically many trials.
  claim every culprit in @start {
    if is_lone_culprit(@history, culprit) { @trials <= 2 * ceil_log2(@start.size) + 3 }
  }
  // So does one culprit with one missed need.
  claim is_quick_for_any_cause(@history, @start, @groups.group_of.size)

pub fn GroupSearch.new(take groups: Groups) -> GroupSearch {
  claim identical(result.groups, old groups) and result.history.size == 0
  claim is_full_list(result.current, result.total()) and result.start == result.current

  left = all_below(groups.count)
  current = all_below(groups.group_of.size)
  sweep = GroupSweep.first(groups, left)
  proof search_starts_on_course(groups, left, current)
  GroupSearch { groups, start: proof_only(current), current, left, sweep }
}

// Before any trial, moves the start to a subset that's known to fail. The groups stay as they are,
// since finding them again could panic.
pub fn GroupSearch.start_inside(edit self, subset: [Size]) {
  proved require @history.size == 0, @groups.ties().allows(subset), subset.size <= @total()
  claim identical(@groups, old @groups) and @history.size == 0
  claim @start == subset and @current == subset

  @start = proof_only(subset)
  @current = subset
  @left = @groups.holding(subset)
  @sweep = GroupSweep.first(@groups, @left)

  // The subset is made of whole groups, so the limits on groups are limits on its size too.
  proof allowed_subset_is_complete(@groups, subset, @left)
  proof groups_are_no_more_than_members(@groups, @left, subset)
  proof search_starts_on_course(@groups, @left, subset)
}

pub fn GroupSearch.is_finished(self) -> Bool {
  claim if result { @groups.ties().is_minimal(@current, @history) } by {
    free_groups_were_tried(self)
  }

  @sweep is none
}

// Returns the subset that's waiting for a verdict, or none if the search has finished.
pub fn GroupSearch.proposal(self) -> List<Size>? {
  claim (result is none) == @is_finished()
  claim if result is some(subset) {
    is_in_order(subset, @total())
      and subset.size < @current.size
      and every position in subset { @current.has(position) }
  }

  claim if result is some(subset) {
    has_what_it_needs(subset, @groups.ties().needs, @groups.ties().kept)
  }

  // No subset is proposed twice.
  claim if result is some(subset) {
    every trial in @history { trial.subset != subset }
  }

  claim never panics

  sweep = try @sweep
  subset = @groups.without_members(sweep.chunk(), @current)
  spec rest = @groups.without(sweep.chunk(), @left)
  proof chunk_can_go(@groups, @left, sweep, rest)
  proof unknown_chunk_is_new(@groups, @left, @tried, sweep.chunk(), rest, @current, subset)
  proof members_have_what_they_need(@groups, rest, subset)
  subset
}

// Takes the verdict on the proposal, and moves on to the next one.
pub fn GroupSearch.report(edit self, verdict: Verdict) {
  require not @is_finished()
  claim (old self).proposal() is some(subset)
    and @history == old @history + [Trial { subset, verdict }]
    and @current == if verdict is :failed { subset } else { old @current }
  claim identical(@groups, old @groups) and @start == old @start
  claim terminates

  sweep = @sweep else never
  subset = @proposal() else never
  @trials = one_more(@trials)
  if verdict is :unresolved { @unresolved_trials = one_more(@unresolved_trials) }

  rest = @groups.without(sweep.chunk(), @left)
  proof chunk_can_go(@groups, @left, sweep, rest)
  proof trial_stays_on_course(@history, @groups, @left, rest, sweep, subset, verdict, @start)
  @history = proof_only(@history + [Trial { subset, verdict }])

  chunk = Set.of(sweep.chunk())
  if verdict is :failed {
    @current = subset
    @left = rest
    @tried = after_drop(@tried, chunk)
    proof drop_keeps_memory(old self, sweep.chunk(), chunk, @left, @tried, @current)
    proof is_shorter(@left, old @left, @groups.count, sweep.chunk()[0])
    proof most_trials_grow(sweep, @left.size + 1, old @left.size)
  } else {
    proof pass_keeps_memory(old self, sweep.chunk(), chunk, rest, Trial { subset, verdict })
    @tried.push(chunk)
  }

  next = sweep.next(@groups, @left, was_dropped: verdict is :failed)
  prove if verdict is :failed { remembers_bisected(@tried, next) } by {
    drop_keeps_bisected(old @tried, @tried, Set.of(sweep.chunk()), sweep, next, @groups.count)
  }

  @sweep = skip_known_chunks(next, @groups, @left, @tried, @history, @start)
  proof course_limits_trials(@history, @groups, @left, @sweep, @start)
}

// Returns the positions of the changes in the current set's free groups.
pub fn GroupSearch.free(self) -> List<Size> {
  claim is_in_order(result, @total())
  claim every at in 0..@total() {
    result.has(at) == (@current.has(at) and @groups.ties().is_free(at, @current))
  } by {
    members_of_free_groups_are_free(@groups, @left, @current, at)
  }

  @groups.members(@groups.free(@left), among: @current)
}

// Moves on to the next chunk whose verdict isn't known yet.
fn skip_known_chunks(
  take first: GroupSweep?,
  groups: Groups,
  left: [Size],
  tried: [Set<Size>],
  history: ProofOnly<List<Trial>>,
  start: ProofOnly<List<Size>>,
) -> GroupSweep? {
  proved require is_in_order(left, groups.count), left.size <= groups.count
  proved require matches_history(tried, groups, left, history)
  proved require is_sound(first, groups, left, tried, history, start)
  claim is_sound(result, groups, left, tried, history, start)
  claim if result is some(sweep) { not remembers(tried, sweep.chunk()) }
  claim most_group_trials(result, left.size) <= most_group_trials(old first, left.size)
  claim terminates

  var next = first
  while next is some(sweep) and tried.has(Set.of(sweep.chunk())) {
    decreases most_group_trials(next, left.size)
    invariant is_sound(next, groups, left, tried, history, start)
    invariant most_group_trials(next, left.size) <= most_group_trials(old first, left.size)

    proof skip_stays_on_course(history, groups, left, sweep, tried, start)
    next = sweep.next(groups, left, was_dropped: false)
  }

  next
}

// A subset that has any of the dropped groups is forgotten, and the others now lack less.
fn after_drop(tried: [Set<Size>], dropped: Set<Size>) -> List<Set<Size>> {
  claim follows(result, tried, dropped)

  var remembered = List<Set<Size>>()
  for at, chunk in tried {
    invariant follows(remembered, tried[..at], dropped)

    if chunk.has_all(dropped) { remembered.push(chunk.difference(dropped)) }
  }

  remembered
}

// The rest of this file defines terms for the claims.

pub spec fn GroupSearch.total(self) -> Int { @groups.group_of.size }
