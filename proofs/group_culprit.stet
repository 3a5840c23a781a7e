// Why one culprit takes logarithmically many trials, whatever the needs, and even if one is missed.
// A Cause names groups here, and group_budget.stet counts each sweep's trials.
//
// Only two groups can ever have to stay: the culprit, and the one that the missed need is for. The
// first sweep leaves just those free. If the needer has gone by then, a second sweep leaves just
// the culprit. The last sweep tries each free group, and drops nothing.

part of group_sweep

// The sweep is in one of those stages, and the search ends within the budget.
pub spec fn is_closing_in(
  groups: Groups,
  left: [Size],
  next: GroupSweep?,
  blamed: Cause,
  count: Int,
  budget: Int,
) -> Bool {
  opaque

  claim if result { budget >= 0 }

  sweep = next else return budget >= 0
  (culprit, held) = (blamed.culprit, also_held(blamed, left))
  count >= 1
    and left.size + (if sweep.has_dropped { 1 } else { 0 }) <= count
    and (sweep.bisected_width == 0 or has_to_stay(sweep.bisected(), blamed, left))
    and (is_sweeping(
      groups,
      left,
      sweep,
      culprit,
      blamed.needed,
      count,
      budget - repeat_trials(count) - 1,
    )
      or held == culprit and is_sweeping(groups, left, sweep, culprit, culprit, count, budget - 1)
      or is_confirming(groups, left, sweep, culprit, held, budget))
}

// The budget for a whole search.
pub spec fn trials_to_close_in(blamed: Cause, count: Int) -> Int {
  opaque

  if blamed.needer == blamed.needed { return first_sweep_trials(1, count) + 1 }
  first_sweep_trials(2, count) + repeat_trials(count) + 1
}

// The failure doesn't show without this chunk.
spec fn has_to_stay(chunk: [Size], blamed: Cause, left: [Size]) -> Bool {
  chunk.has(blamed.culprit)
    or chunk.has(blamed.needed) and left.has(blamed.needer) and not chunk.has(blamed.needer)
}

// The group that the missed need holds in this set, or else the culprit again.
spec fn also_held(blamed: Cause, left: [Size]) -> Size {
  if blamed.needer != blamed.needed and left.has(blamed.needer) {
    blamed.needed
  } else {
    blamed.culprit
  }
}

// Only these two groups have stayed so far, and the sweep ends within the budget if no others do.
spec fn is_sweeping(
  groups: Groups,
  left: [Size],
  sweep: GroupSweep,
  one: Size,
  other: Size,
  count: Int,
  budget: Int,
) -> Bool {
  has_only_passed(groups, left, sweep.ahead, one, other)
    and ends_within(sweep, count_of(sweep.ahead, one, other), count, budget)
}

spec fn ends_within(sweep: GroupSweep, stays: Int, count: Int, budget: Int) -> Bool {
  opaque

  claim if result { budget >= 0 }

  if sweep.bisected_width == 0 {
    return can_finish(sweep.ahead.size, sweep.stride, stays, count, budget)
  }

  can_finish(
    sweep.ahead.size - 1,
    sweep.stride,
    stays - 1,
    count,
    budget - ceil_log2(sweep.bisected_width),
  )
}

// Only these two groups can be free, and the sweep is trying them one at a time.
spec fn is_confirming(
  groups: Groups,
  left: [Size],
  sweep: GroupSweep,
  one: Size,
  other: Size,
  budget: Int,
) -> Bool {
  not sweep.has_dropped
    and sweep.stride == 1
    and sweep.bisected_width == 0
    and has_only_passed(groups, left, [], one, other)
    and count_of(sweep.ahead, one, other) <= budget
}

// Each group that's been passed is one of these two, or is kept, or is needed by another that's
// passed.
spec fn has_only_passed(
  groups: Groups,
  left: [Size],
  ahead: [Size],
  one: Size,
  other: Size,
) -> Bool {
  opaque

  every group in left {
    ahead.has(group)
      or group == one
      or group == other
      or groups.kept.has(group)
      or groups.is_needed(group, left, ahead)
  }
}

spec fn count_of(set: [Size], one: Size, other: Size) -> Int {
  (if set.has(one) { 1 } else { 0 }) + if other != one and set.has(other) { 1 } else { 0 }
}

// A bisection's last group costs no trial, since its verdict is known.
pub spec fn trials_for_chunk(sweep: GroupSweep) -> Int {
  claim result == 1 or result == 0 and sweep.bisected() == sweep.chunk()

  if sweep.bisected_width == 1 { 0 } else { 1 }
}

// `later` is the set that's left after a verdict on the sweep's chunk.
pub spec fn is_step(
  groups: Groups,
  left: [Size],
  later: [Size],
  sweep: GroupSweep,
  was_dropped: Bool,
) -> Bool {
  is_in_order(left, groups.count)
    and is_in_order(later, groups.count)
    and later.size <= groups.count
    and can_drop_from_back(groups, sweep.ahead, left)
    and if was_dropped {
      is_without(later, left, sweep.chunk())
        and can_drop_from_back(groups, sweep.ahead[..sweep.ahead.size - sweep.chunk().size], later)
    } else {
      later == left
    }
}

pub proof fn closing_in_is_quick(blamed: Cause, count: Int) {
  require count >= 1
  claim if count >= 3 {
    trials_to_close_in(blamed, count) <= most_cause_trials(count)
  }

  claim if blamed.needer == blamed.needed {
    trials_to_close_in(blamed, count) <= 2 * ceil_log2(count) + 3
  }

  // With L = ceil_log2(count), a bisection takes L - 1 trials, so the budget is at most 4L + 6.
  prove if count >= 3 { ceil_log2(widest_chunk(count)) == ceil_log2(count) - 1 }
}

pub proof fn sweep_starts_closing_in(groups: Groups, left: [Size], blamed: Cause, count: Int) {
  require is_in_order(left, groups.count), left.size <= groups.count, 1 <= left.size <= count
  claim is_closing_in(
    groups,
    left,
    GroupSweep.first(groups, left),
    blamed,
    count,
    trials_to_close_in(blamed, count),
  )

  sweep = GroupSweep.first(groups, left) else return
  (other, most) = if blamed.needer == blamed.needed {
    (blamed.culprit, 1)
  } else {
    (blamed.needed, 2)
  }

  (size, budget) = (sweep.ahead.size, first_sweep_trials(most, count))
  less_can_finish(
    size,
    sweep.stride,
    most,
    count,
    budget,
    size,
    count_of(sweep.ahead, blamed.culprit, other),
    budget,
  )
}

pub proof fn more_closes_in(
  groups: Groups,
  left: [Size],
  sweep: GroupSweep,
  blamed: Cause,
  count: Int,
  budget: Int,
  extra: Int,
) {
  require is_closing_in(groups, left, some(sweep), blamed, count, budget), extra >= 0
  claim is_closing_in(groups, left, some(sweep), blamed, count, budget + extra)
}

// A chunk is dropped unless it has to stay. Either way, the end gets closer.
pub proof fn sweep_keeps_closing_in(
  groups: Groups,
  left: [Size],
  later: [Size],
  sweep: GroupSweep,
  was_dropped: Bool,
  blamed: Cause,
  count: Int,
  budget: Int,
) {
  require is_step(groups, left, later, sweep, was_dropped)
  require was_dropped == not has_to_stay(sweep.chunk(), blamed, left)
  require is_closing_in(groups, left, some(sweep), blamed, count, budget)
  claim is_closing_in(
    groups,
    later,
    sweep.next(groups, later, was_dropped),
    blamed,
    count,
    budget - trials_for_chunk(sweep),
  )

  (culprit, held) = (blamed.culprit, also_held(blamed, left))
  if is_confirming(groups, left, sweep, culprit, held, budget) {
    last_is_free(groups, left, sweep.ahead, culprit, held)
    return
  }

  is_last =
    held == culprit and is_sweeping(groups, left, sweep, culprit, culprit, count, budget - 1)
  (other, afterwards) = if is_last {
    (culprit, 1)
  } else {
    (blamed.needed, repeat_trials(count) + 1)
  }

  rest = sweep.next_ahead(groups, was_dropped)
  step_passes_no_others(groups, left, later, sweep, was_dropped, culprit, other)
  if was_dropped {
    is_shorter(later, left, groups.count, sweep.chunk()[0])
    if sweep.bisected_width > 0 { other_half_stays(groups, left, later, sweep, blamed) }
  }

  next = sweep.next(groups, later, was_dropped)
  step_ends_within(
    groups,
    later,
    sweep,
    was_dropped,
    count_of(sweep.ahead, culprit, other),
    count_of(rest, culprit, other),
    count,
    budget - afterwards,
  )

  if rest.size > 0 {
    // The sweep goes on, and whatever it's bisecting still has to stay.
    prove next is some(ongoing)
      and (ongoing.bisected_width == 0 or has_to_stay(ongoing.bisected(), blamed, later))
  } else if was_dropped or sweep.has_dropped {
    repeat_closes_in(groups, later, blamed, other, count, budget - trials_for_chunk(sweep))
  }
}

// Nothing needs the last group that's ahead.
proof fn last_is_free(groups: Groups, left: [Size], ahead: [Size], one: Size, other: Size) {
  require ahead.size >= 1,
    can_drop_from_back(groups, ahead, left),
    has_only_passed(groups, left, [], one, other)
  claim ahead[ahead.size - 1] == one or ahead[ahead.size - 1] == other
}

proof fn step_passes_no_others(
  groups: Groups,
  left: [Size],
  later: [Size],
  sweep: GroupSweep,
  was_dropped: Bool,
  one: Size,
  other: Size,
) {
  require is_step(groups, left, later, sweep, was_dropped)
  require has_only_passed(groups, left, sweep.ahead, one, other)
  require was_dropped or sweep.chunk().has(one) or sweep.chunk().has(other)
  claim has_only_passed(groups, later, sweep.next_ahead(groups, was_dropped), one, other)
  claim was_dropped or count_of(sweep.ahead, one, other) >= 1
  claim count_of(sweep.next_ahead(groups, was_dropped), one, other)
    <= count_of(sweep.ahead, one, other)
      - if not was_dropped and sweep.chunk().size == 1 { 1 } else { 0 }
}

// If half of what's being bisected can go, the other half has to stay.
proof fn other_half_stays(
  groups: Groups,
  left: [Size],
  later: [Size],
  sweep: GroupSweep,
  blamed: Cause,
) {
  require is_step(groups, left, later, sweep, true), sweep.bisected_width > 0
  require has_to_stay(sweep.bisected(), blamed, left), not has_to_stay(sweep.chunk(), blamed, left)
  claim sweep.bisected_width > 1
  claim has_to_stay(sweep.next_ahead(groups, true), blamed, later)
    or sweep.next_ahead(groups, true).has(blamed.needed)
      and also_held(blamed, left) == blamed.needed
  claim sweep.next(groups, later, was_dropped: true) is some(next)
    and has_to_stay(next.bisected(), blamed, later)
}

// `stays` groups that are ahead may have to stay before the step, and `fewer` after it.
proof fn step_ends_within(
  groups: Groups,
  later: [Size],
  sweep: GroupSweep,
  was_dropped: Bool,
  stays: Int,
  fewer: Int,
  count: Int,
  budget: Int,
) {
  spec remaining = if was_dropped {
    sweep.ahead[..sweep.ahead.size - sweep.chunk().size]
  } else {
    sweep.ahead
  }

  require is_in_order(later, groups.count), later.size <= groups.count
  require is_in_order(sweep.ahead, groups.count), can_drop_from_back(groups, remaining, later)
  require ends_within(sweep, stays, count, budget), 0 <= fewer <= stays
  require if was_dropped {
    sweep.bisected_width == 0 or sweep.bisected_width > 1 and fewer >= 1
  } else if sweep.chunk().size == 1 {
    fewer < stays
  } else {
    fewer >= 1
  }

  claim budget >= trials_for_chunk(sweep)
  claim if sweep.next_ahead(groups, was_dropped).size > 0 {
    sweep.next(groups, later, was_dropped) is some(next)
      and next.ahead == sweep.next_ahead(groups, was_dropped)
      and next.has_dropped == (was_dropped or sweep.has_dropped)
      and ends_within(next, fewer, count, budget - trials_for_chunk(sweep))
  }

  (size, stride, width) = (sweep.ahead.size, sweep.stride, sweep.chunk().size)
  rest = sweep.next_ahead(groups, was_dropped).size

  // A chunk that's dropped whole uses up one doubling.
  if was_dropped and sweep.bisected_width == 0 { return }

  // The sweep is on its way to a group that stays, and will have this stride and budget after it.
  if sweep.bisected_width == 0 { can_finish_after_stay(size, stride, stays, count, budget) }
  (later_stride, spare) = if sweep.bisected_width == 0 {
    ((stride + 1) / 2, budget - 1 - ceil_log2(width))
  } else {
    (stride, budget - ceil_log2(sweep.bisected_width))
  }

  if not was_dropped and width == 1 {
    is_shorter(sweep.next_ahead(groups, false), sweep.ahead, groups.count, sweep.chunk()[0])
    less_can_finish(
      size - 1,
      later_stride,
      stays - 1,
      count,
      spare,
      rest,
      fewer,
      budget - trials_for_chunk(sweep),
    )
  } else {
    bisected_width = if was_dropped { sweep.bisected_width - width } else { width }
    less_can_finish(
      size - 1,
      later_stride,
      stays - 1,
      count,
      spare,
      rest - 1,
      fewer - 1,
      budget - 1 - ceil_log2(bisected_width),
    )
  }
}

// A sweep has ended with only the culprit and one other group free.
proof fn repeat_closes_in(
  groups: Groups,
  left: [Size],
  blamed: Cause,
  other: Size,
  count: Int,
  budget: Int,
) {
  require is_in_order(left, groups.count), left.size <= groups.count, left.size < count
  require has_only_passed(groups, left, [], blamed.culprit, other)
  require other == blamed.needed and budget >= repeat_trials(count) + 1
    or other == blamed.culprit and also_held(blamed, left) == other and budget >= 1
  claim is_closing_in(groups, left, start(groups, left, is_repeat: true), blamed, count, budget)

  sweep = start(groups, left, is_repeat: true) else return
  culprit = blamed.culprit

  // If the other group is still held, the repeat only confirms. Otherwise it's a second sweep.
  if also_held(blamed, left) != other {
    repeat_can_finish(sweep.ahead.size, count_of(sweep.ahead, culprit, culprit), count, budget - 1)
  }
}
