// Why the search's verdicts keep its sweeps closing in on a lone culprit. group_culprit.stet counts
// their chunks.

part of group_search

// For each change that could still be a lone culprit, the trials so far and those that it would
// take to finish are within the limit for the set that the search started from.
spec fn is_on_course(
  history: [Trial],
  groups: Groups,
  left: [Size],
  sweep: GroupSweep?,
  start: [Size],
) -> Bool {
  opaque

  every culprit in 0..groups.group_of.size {
    if start.has(culprit) and is_lone_culprit(history, culprit) {
      is_on_course_to(groups.group_of[culprit], history.size, groups, left, sweep, start.size)
    }
  }
}

spec fn is_on_course_to(
  group: Size,
  trials: Int,
  groups: Groups,
  left: [Size],
  sweep: GroupSweep?,
  count: Int,
) -> Bool {
  left.has(group)
    and left.size <= count
    and is_closing_in(groups, left, sweep, group)
    and trials + trials_to_close_in(sweep, group, count) <= 2 * ceil_log2(count) + 3
}

proof fn search_starts_on_course(groups: Groups, left: [Size], start: [Size]) {
  require is_in_order(left, groups.count), left.size <= groups.count
  require groups.are_members(start, left), left.size <= start.size
  claim is_on_course([], groups, left, GroupSweep.first(groups, left), start)

  // With no trials yet, any group could be the culprit's.
  prove every group in left {
    is_on_course_to(group, 0, groups, left, GroupSweep.first(groups, left), start.size)
  } by {
    sweep_starts_closing_in(groups, left, group, start.size)
  }
}

proof fn trial_stays_on_course(
  history: [Trial],
  groups: Groups,
  left: [Size],
  rest: [Size],
  sweep: GroupSweep,
  subset: [Size],
  verdict: Verdict,
  start: [Size],
) {
  spec later = if verdict is :failed { rest } else { left }

  require is_in_order(left, groups.count),
    is_in_order(rest, groups.count),
    rest.size <= left.size <= groups.count
  require can_drop_from_back(groups, sweep.ahead, left)
  require can_drop_from_back(groups, sweep.ahead[..sweep.ahead.size - sweep.chunk().size], rest)
  require is_without(rest, left, sweep.chunk()), groups.are_members(subset, rest)
  require is_on_course(history, groups, left, sweep, start)

  claim is_on_course(
    history + [Trial { subset, verdict }],
    groups,
    later,
    sweep.next(groups, later, was_dropped: verdict is :failed),
    start,
  )

  prove every culprit in 0..groups.group_of.size {
    if start.has(culprit) and is_lone_culprit(history + [Trial { subset, verdict }], culprit) {
      is_on_course_to(
        groups.group_of[culprit],
        history.size + 1,
        groups,
        later,
        sweep.next(groups, later, was_dropped: verdict is :failed),
        start.size,
      )
    }
  } by {
    prove is_on_course_to(groups.group_of[culprit], history.size, groups, left, sweep, start.size)
    sweep_keeps_closing_in(groups, left, later, sweep, groups.group_of[culprit], start.size)
  }
}

// A chunk that's skipped has been tried, so it has the culprit, and would have stayed anyway.
proof fn skip_stays_on_course(
  history: [Trial],
  groups: Groups,
  left: [Size],
  sweep: GroupSweep,
  needed: [Set<Size>],
  start: [Size],
) {
  require is_in_order(left, groups.count), left.size <= groups.count
  require can_drop_from_back(groups, sweep.ahead, left)
  require remembers(needed, sweep.chunk()),
    every chunk in needed { was_tried(chunk, groups, left, history) }
  require is_on_course(history, groups, left, sweep, start)
  claim is_on_course(history, groups, left, sweep.next(groups, left, was_dropped: false), start)

  prove every culprit in 0..groups.group_of.size {
    if start.has(culprit) and is_lone_culprit(history, culprit) {
      is_on_course_to(
        groups.group_of[culprit],
        history.size,
        groups,
        left,
        sweep.next(groups, left, was_dropped: false),
        start.size,
      )
    }
  } by {
    prove sweep.chunk().has(groups.group_of[culprit])
    sweep_keeps_closing_in(groups, left, left, sweep, groups.group_of[culprit], start.size)
  }
}

proof fn course_limits_trials(
  history: [Trial],
  groups: Groups,
  left: [Size],
  sweep: GroupSweep?,
  start: [Size],
) {
  require is_in_order(start, groups.group_of.size)
  require is_on_course(history, groups, left, sweep, start)
  claim every culprit in start {
    if is_lone_culprit(history, culprit) { history.size <= 2 * ceil_log2(start.size) + 3 }
  }
}
