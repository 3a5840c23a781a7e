// Why the search's verdicts keep its sweeps closing in on one culprit, with or without a missed
// need. group_culprit.stet follows their chunks, and the README.md in this folder has a map.

part of group_search

// For each cause that could still be the real one, the trials so far and those that it would take
// to finish are within the limit for the set that the search started from.
spec fn is_on_course(
  history: [Trial],
  groups: Groups,
  left: [Size],
  sweep: GroupSweep?,
  start: [Size],
) -> Bool {
  opaque

  every blamed: Cause {
    if blamed.is_possible(history, start, groups.group_of.size) {
      is_on_course_to(groups_of(blamed, groups), history.size, groups, left, sweep, start.size)
    }
  }
}

spec fn is_on_course_to(
  blamed: Cause,
  trials: Int,
  groups: Groups,
  left: [Size],
  sweep: GroupSweep?,
  count: Int,
) -> Bool {
  blamed.shows_in(left)
    and is_closing_in(
      groups,
      left,
      sweep,
      blamed,
      count,
      trials_to_close_in(blamed, count) - trials,
    )
}

spec fn groups_of(blamed: Cause, groups: Groups) -> Cause {
  require blamed.is_below(groups.group_of.size)

  Cause {
    culprit: groups.group_of[blamed.culprit],
    needer: groups.group_of[blamed.needer],
    needed: groups.group_of[blamed.needed],
  }
}

proof fn search_starts_on_course(groups: Groups, left: [Size], start: [Size]) {
  require is_in_order(left, groups.count), left.size <= groups.count
  require groups.are_members(start, left), left.size <= start.size
  claim is_on_course([], groups, left, GroupSweep.first(groups, left), start)

  prove every blamed: Cause {
    if blamed.is_possible([], start, groups.group_of.size) {
      is_on_course_to(
        groups_of(blamed, groups),
        0,
        groups,
        left,
        GroupSweep.first(groups, left),
        start.size,
      )
    }
  } by {
    sweep_starts_closing_in(groups, left, groups_of(blamed, groups), start.size)
  }
}

proof fn trial_stays_on_course(
  history: [Trial],
  groups: Groups,
  left: [Size],
  rest: [Size],
  sweep: GroupSweep,
  subset: [Size],
  verdict: Verdict,
  start: [Size],
) {
  spec later = if verdict is :failed { rest } else { left }

  require is_in_order(left, groups.count),
    is_in_order(rest, groups.count),
    rest.size <= left.size <= groups.count
  require can_drop_from_back(groups, sweep.ahead, left)
  require can_drop_from_back(groups, sweep.ahead[..sweep.ahead.size - sweep.chunk().size], rest)
  require is_without(rest, left, sweep.chunk()), groups.are_members(subset, rest)
  require is_on_course(history, groups, left, sweep, start), trials_for_chunk(sweep) == 1

  claim is_on_course(
    history + [Trial { subset, verdict }],
    groups,
    later,
    sweep.next(groups, later, was_dropped: verdict is :failed),
    start,
  )

  prove every blamed: Cause {
    if blamed.is_possible(history + [Trial { subset, verdict }], start, groups.group_of.size) {
      is_on_course_to(
        groups_of(blamed, groups),
        history.size + 1,
        groups,
        later,
        sweep.next(groups, later, was_dropped: verdict is :failed),
        start.size,
      )
    }
  } by {
    own = groups_of(blamed, groups)
    prove is_on_course_to(own, history.size, groups, left, sweep, start.size)
    budget = trials_to_close_in(own, start.size) - history.size
    sweep_keeps_closing_in(groups, left, later, sweep, verdict is :failed, own, start.size, budget)
  }
}

// A chunk that's skipped has been tried, so it would have stayed anyway.
proof fn skip_stays_on_course(
  history: [Trial],
  groups: Groups,
  left: [Size],
  sweep: GroupSweep,
  tried: [Set<Size>],
  start: [Size],
) {
  require is_in_order(left, groups.count), left.size <= groups.count
  require can_drop_from_back(groups, sweep.ahead, left)
  require remembers(tried, sweep.chunk()),
    every chunk in tried { was_tried(chunk, groups, left, history) }
  require is_on_course(history, groups, left, sweep, start)
  claim is_on_course(history, groups, left, sweep.next(groups, left, was_dropped: false), start)

  prove every blamed: Cause {
    if blamed.is_possible(history, start, groups.group_of.size) {
      is_on_course_to(
        groups_of(blamed, groups),
        history.size,
        groups,
        left,
        sweep.next(groups, left, was_dropped: false),
        start.size,
      )
    }
  } by {
    own = groups_of(blamed, groups)
    prove is_on_course_to(own, history.size, groups, left, sweep, start.size)
    budget = trials_to_close_in(own, start.size) - history.size
    more_closes_in(groups, left, sweep, own, start.size, budget, trials_for_chunk(sweep))
    sweep_keeps_closing_in(
      groups,
      left,
      left,
      sweep,
      false,
      own,
      start.size,
      budget + trials_for_chunk(sweep),
    )
  }
}

proof fn course_limits_trials(
  history: [Trial],
  groups: Groups,
  left: [Size],
  sweep: GroupSweep?,
  start: [Size],
) {
  spec total = groups.group_of.size

  require is_in_order(start, total), history.size <= start.size * start.size
  require is_on_course(history, groups, left, sweep, start)

  claim every culprit in start {
    if is_lone_culprit(history, culprit) { history.size <= 2 * ceil_log2(start.size) + 3 }
  } by {
    lone = Cause { culprit, needer: culprit, needed: culprit }
    prove lone.is_possible(history, start, total)
    closing_in_is_quick(groups_of(lone, groups), start.size)
  }

  claim is_quick_for_any_cause(history, start, total)

  prove every blamed: Cause {
    if blamed.is_possible(history, start, total) { history.size <= most_cause_trials(start.size) }
  } by {
    closing_in_is_quick(groups_of(blamed, groups), start.size)
  }
}
