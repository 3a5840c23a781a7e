// Why a lone culprit takes logarithmically many trials, whatever the needs.
//
// Every chunk that doesn't have the culprit's group is dropped. The first sweep bisects its way to
// that group, passes all that it needs, and drops the rest in chunks that double. Then no other
// group is free, so a repeat has only one chunk.

part of group_sweep

// The sweep is in one of those stages. `culprit` is a group.
pub spec fn is_closing_in(groups: Groups, left: [Size], next: GroupSweep?, culprit: Size) -> Bool {
  sweep = next else return true
  if sweep.is_repeat {
    return not sweep.has_dropped and has_only_passed_needed(groups, left, [], culprit)
  }

  has_only_passed_needed(groups, left, sweep.ahead, culprit)
    and is_bisecting_towards(sweep, culprit)
}

// Each group that's been passed is the culprit, or is kept, or is needed by another that's passed.
spec fn has_only_passed_needed(groups: Groups, left: [Size], ahead: [Size], culprit: Size) -> Bool {
  every group in left {
    ahead.has(group)
      or group == culprit
      or groups.kept.has(group)
      or groups.is_needed(group, left, ahead)
  }
}

spec fn is_bisecting_towards(sweep: GroupSweep, culprit: Size) -> Bool {
  size = sweep.ahead.size
  if not sweep.ahead.has(culprit) { return sweep.suspects == 0 }
  if sweep.suspects == 0 {
    size <= 2 * sweep.stride
  } else {
    culprit >= sweep.ahead[size - sweep.suspects]
  }
}

// A limit on the chunks that are still to be offered, in a search that started with at most `count`
// groups.
pub spec fn trials_to_close_in(next: GroupSweep?, culprit: Size, count: Int) -> Int {
  claim result >= 0

  sweep = next else return 0
  if sweep.is_repeat { return 1 }
  if not sweep.ahead.has(culprit) { return doublings_to_drop(sweep.ahead.size, sweep.stride) + 1 }
  trials_to_bisect(sweep) + ceil_log2(count) + 1
}

spec fn trials_to_bisect(sweep: GroupSweep) -> Int {
  claim result >= 1

  if sweep.suspects > 0 { return ceil_log2(sweep.suspects) + 1 }
  if sweep.ahead.size > sweep.stride {
    ceil_log2(sweep.stride) + 3
  } else {
    ceil_log2(sweep.ahead.size) + 2
  }
}

spec fn doublings_to_drop(size: Int, stride: Int) -> Int {
  decreases max(size, 0)
  claim result >= 0

  if size <= 0 or stride <= 0 { 0 } else { 1 + doublings_to_drop(size - stride, 2 * stride) }
}

pub proof fn sweep_starts_closing_in(groups: Groups, left: [Size], culprit: Size, count: Int) {
  require is_in_order(left, groups.count), left.size <= groups.count, left.size <= count
  claim is_closing_in(groups, left, GroupSweep.first(groups, left), culprit)
  claim trials_to_close_in(GroupSweep.first(groups, left), culprit, count)
    <= 2 * ceil_log2(count) + 3
}

// A chunk is dropped just when it doesn't have the culprit. Either way, the end gets closer.
pub proof fn sweep_keeps_closing_in(
  groups: Groups,
  left: [Size],
  later: [Size],
  sweep: GroupSweep,
  culprit: Size,
  count: Int,
) {
  spec was_dropped = not sweep.chunk().has(culprit)
  spec remaining = if was_dropped {
    sweep.ahead[..sweep.ahead.size - sweep.chunk().size]
  } else {
    sweep.ahead
  }

  require can_drop_from_back(groups, sweep.ahead, left),
    can_drop_from_back(groups, remaining, later)
  require is_in_order(later, groups.count), later.size <= groups.count
  require left.size <= count
  require if was_dropped { is_without(later, left, sweep.chunk()) } else { later == left }
  require is_closing_in(groups, left, some(sweep), culprit)

  claim is_closing_in(groups, later, sweep.next(groups, later, was_dropped), culprit)
  claim trials_to_close_in(sweep.next(groups, later, was_dropped), culprit, count)
    < trials_to_close_in(some(sweep), culprit, count)

  if sweep.is_repeat {
    repeat_has_one_chunk(groups, left, sweep, culprit)
  } else if was_dropped {
    drop_closes_in(groups, left, later, sweep, culprit, count)
  } else {
    pass_closes_in(groups, left, sweep, culprit, count)
  }
}

proof fn repeat_has_one_chunk(groups: Groups, left: [Size], sweep: GroupSweep, culprit: Size) {
  require can_drop_from_back(groups, sweep.ahead, left)
  require is_in_order(left, groups.count), left.size <= groups.count
  require sweep.is_repeat, is_closing_in(groups, left, some(sweep), culprit)
  claim sweep.chunk().has(culprit) and sweep.next(groups, left, was_dropped: false) is none

  // The chunk is the culprit. If anything were left after it, that would be the culprit too.
  last_is_culprit(groups, left, sweep.ahead, culprit)
  rest = groups.not_needed_by(sweep.chunk(), sweep.ahead)
  if rest.size > 0 { last_is_culprit(groups, left, rest, culprit) }
}

// Nothing needs the last group that's ahead.
proof fn last_is_culprit(groups: Groups, left: [Size], ahead: [Size], culprit: Size) {
  require ahead.size >= 1,
    can_drop_from_back(groups, ahead, left),
    has_only_passed_needed(groups, left, [], culprit)
  claim ahead[ahead.size - 1] == culprit
}

proof fn drop_closes_in(
  groups: Groups,
  left: [Size],
  later: [Size],
  sweep: GroupSweep,
  culprit: Size,
  count: Int,
) {
  spec remaining = sweep.ahead[..sweep.ahead.size - sweep.chunk().size]

  require can_drop_from_back(groups, sweep.ahead, left),
    can_drop_from_back(groups, remaining, later)
  require is_in_order(later, groups.count), later.size <= groups.count
  require is_without(later, left, sweep.chunk()), not sweep.chunk().has(culprit)
  require not sweep.is_repeat, is_closing_in(groups, left, some(sweep), culprit)

  claim is_closing_in(groups, later, sweep.next(groups, later, was_dropped: true), culprit)
  claim trials_to_close_in(sweep.next(groups, later, was_dropped: true), culprit, count)
    < trials_to_close_in(some(sweep), culprit, count)

  prove has_only_passed_needed(groups, later, remaining, culprit)
}

proof fn pass_closes_in(
  groups: Groups,
  left: [Size],
  sweep: GroupSweep,
  culprit: Size,
  count: Int,
) {
  require can_drop_from_back(groups, sweep.ahead, left)
  require is_in_order(left, groups.count), left.size <= groups.count, left.size <= count
  require sweep.chunk().has(culprit)
  require not sweep.is_repeat, is_closing_in(groups, left, some(sweep), culprit)
  claim is_closing_in(groups, left, sweep.next(groups, left, was_dropped: false), culprit)
  claim trials_to_close_in(sweep.next(groups, left, was_dropped: false), culprit, count)
    < trials_to_close_in(some(sweep), culprit, count)

  prove sweep.ahead.has(culprit)

  if sweep.chunk().size == 1 {
    rest = groups.not_needed_by(sweep.chunk(), sweep.ahead)
    prove has_only_passed_needed(groups, left, rest, culprit)
    is_shorter(rest, left, groups.count, culprit)
    doublings_are_few(rest.size, (sweep.stride + 1) / 2, count)
  }
}

proof fn doublings_are_few(size: Int, stride: Int, count: Int) {
  decreases max(size, 0)
  require stride >= 1, size <= (count - 1) * stride
  claim doublings_to_drop(size, stride) <= ceil_log2(count)

  if size > 0 {
    doublings_are_few(size - stride, 2 * stride, (count + 1) / 2)
  }
}
