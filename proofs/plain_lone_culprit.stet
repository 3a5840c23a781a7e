// Why the plain search takes at most 2⌈log₂ n⌉ + 1 trials for a lone culprit. This is only for that
// search. plain_missed_need.stet has the same steps, with `_for_causes` for `_for_culprits`.
//
// Every chunk that doesn't have the culprit is dropped, so a sweep leaves just one chunk. The next
// sweep cuts that in two. So each halving takes at most two trials, and the empty subset one more.

part of plain_search

// For each item that could still be a lone culprit, the trials so far and those that it would take
// to finish are within the limit for the set that the search started from.
spec fn is_on_course_for_culprits(
  history: [Trial],
  current: [Size],
  sweep: Sweep?,
  start_size: Int,
) -> Bool {
  opaque

  every at in 0..current.size {
    if is_lone_culprit(history, current[at]) {
      is_halving(sweep, current.size, at)
        and history.size + trials_to_halve(sweep, current.size) <= 2 * ceil_log2(start_size) + 1
    }
  }
}

// The sweep has at most two chunks, and of those that it has passed, only the culprit's is left.
// `at` is the culprit's index in the current set.
spec fn is_halving(next: Sweep?, size: Int, at: Int) -> Bool {
  sweep = next else return true
  if at < sweep.end {
    size == sweep.end and sweep.end <= 2 * sweep.width
  } else {
    size - sweep.end <= sweep.width and sweep.end <= sweep.width
  }
}

spec fn trials_to_halve(next: Sweep?, size: Int) -> Int {
  claim result >= 0

  sweep = next else return 0
  if size == 1 and sweep.width == 1 and not sweep.has_dropped { return 1 }
  chunks_left = if sweep.end > sweep.width { 2 } else { 1 }
  chunks_left + 2 * ceil_log2(sweep.width) + 1
}

// A trial either drops a chunk that doesn't have the culprit or passes the one that does. Both
// bring the end at least one trial closer.
proof fn trial_stays_on_course_for_culprits(
  history: [Trial],
  current: [Size],
  sweep: Sweep,
  total: Size,
  start_size: Int,
  verdict: Verdict,
) {
  spec subset = sweep.chunk().cut_from(current)
  spec later = if verdict is :failed { subset } else { current }

  require is_in_order(current, total), sweep.end <= current.size <= total
  require is_on_course_for_culprits(history, current, sweep, start_size)

  claim is_on_course_for_culprits(
    history + [Trial { subset, verdict }],
    later,
    sweep.next(later.size, was_dropped: verdict is :failed),
    start_size,
  )

  next = sweep.next(later.size, was_dropped: verdict is :failed)
  prove every at in 0..later.size {
    if is_lone_culprit(history + [Trial { subset, verdict }], later[at]) {
      is_halving(next, later.size, at)
        and history.size + 1 + trials_to_halve(next, later.size) <= 2 * ceil_log2(start_size) + 1
    }
  }
}

// A chunk that's skipped has been tried, so it has the culprit, and would have stayed anyway.
proof fn skip_stays_on_course_for_culprits(
  history: [Trial],
  current: [Size],
  sweep: Sweep,
  total: Size,
  start_size: Int,
) {
  require is_in_order(current, total), sweep.end <= current.size <= total
  require did_not_fail(history, sweep.chunk().cut_from(current))
  require is_on_course_for_culprits(history, current, sweep, start_size)
  claim is_on_course_for_culprits(
    history,
    current,
    sweep.next(current.size, was_dropped: false),
    start_size,
  )
}

// The culprit is never dropped, so the limit on the items that are left is a limit on every one.
proof fn course_limits_trials_for_culprits(
  history: [Trial],
  current: [Size],
  sweep: Sweep?,
  start: [Size],
) {
  require current == start
    or any trial in history { trial.subset == current and trial.verdict is :failed }
  require is_on_course_for_culprits(history, current, sweep, start.size)
  claim every culprit in start {
    if is_lone_culprit(history, culprit) { history.size <= 2 * ceil_log2(start.size) + 1 }
  }
}

// Any other item could be dropped without losing the failure, so none is left at the end.
proof fn only_culprit_is_left(history: [Trial], current: [Size], total: Size, culprit: Size) {
  require is_in_order(current, total), current.has(culprit), is_lone_culprit(history, culprit)
  require every at in 0..current.size { did_not_fail(history, current.without(at)) }
  claim current == [culprit]
}
