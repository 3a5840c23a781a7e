// Why a lone culprit takes logarithmically many trials.
//
// Every chunk that doesn't have the culprit is dropped, so a sweep leaves just one chunk. The next
// sweep cuts that in two. So each halving takes at most two trials, and the empty subset one more.

part of search

// For each item that could still be a lone culprit, the trials so far and those that it would take
// to finish are within the limit.
spec fn is_on_course(history: [Trial], current: [Size], sweep: Sweep?, total: Int) -> Bool {
  opaque

  every at in 0..current.size {
    if is_lone_culprit(history, current[at]) {
      is_halving(sweep, current.size, at)
        and history.size + trials_to_finish(sweep, current.size) <= 2 * ceil_log2(total) + 1
    }
  }
}

// The sweep has at most two chunks, and of those that it has passed, only the culprit's is left.
// `at` is the culprit's index in the current set.
spec fn is_halving(next: Sweep?, size: Int, at: Int) -> Bool {
  sweep = next else return true
  if at < sweep.end {
    size == sweep.end and sweep.end <= 2 * sweep.width
  } else {
    size - sweep.end <= sweep.width and sweep.end <= sweep.width
  }
}

spec fn trials_to_finish(next: Sweep?, size: Int) -> Int {
  claim result >= 0

  sweep = next else return 0
  if size == 1 and sweep.width == 1 and not sweep.has_dropped { return 1 }
  chunks_left = if sweep.end > sweep.width { 2 } else { 1 }
  chunks_left + 2 * ceil_log2(sweep.width) + 1
}

proof fn starts_on_course(current: [Size], total: Size) {
  require current.size == total
  claim is_on_course([], current, Sweep.first(total), total)
}

proof fn trial_stays_on_course(
  history: [Trial],
  current: [Size],
  sweep: Sweep,
  total: Size,
  verdict: Verdict,
) {
  spec subset = sweep.chunk().cut_from(current)
  spec later = if verdict is :failed { subset } else { current }

  require is_in_order(current, total), sweep.end <= current.size <= total
  require is_on_course(history, current, sweep, total)

  claim is_on_course(
    history + [Trial { subset, verdict }],
    later,
    sweep.next(later.size, was_dropped: verdict is :failed),
    total,
  )

  chunk = sweep.chunk()
  next = sweep.next(later.size, was_dropped: verdict is :failed)
  prove every at in 0..later.size {
    if is_lone_culprit(history + [Trial { subset, verdict }], later[at]) {
      is_halving(next, later.size, at)
        and history.size + 1 + trials_to_finish(next, later.size) <= 2 * ceil_log2(total) + 1
    }
  } by {
    was_at = if verdict is :failed and at >= chunk.start {
      at + chunk.end - chunk.start
    } else {
      at
    }

    prove later[at] == current[was_at]
    prove is_lone_culprit(history, current[was_at])
    prove (verdict is :failed) == subset.has(current[was_at])
    cut_has_the_others(current, chunk, total, was_at)
    if verdict is :failed {
      dropping_gets_closer(sweep, current.size, was_at)
    } else {
      keeping_gets_closer(sweep, current.size, at)
    }
  }
}

// A chunk that's skipped has been tried, so it has the culprit, and would have been kept anyway.
proof fn skip_stays_on_course(history: [Trial], current: [Size], sweep: Sweep, total: Size) {
  require is_in_order(current, total), sweep.end <= current.size <= total
  require did_not_fail(history, sweep.chunk().cut_from(current))
  require is_on_course(history, current, sweep, total)
  claim is_on_course(history, current, sweep.next(current.size, was_dropped: false), total)

  next = sweep.next(current.size, was_dropped: false)
  prove every at in 0..current.size {
    if is_lone_culprit(history, current[at]) {
      is_halving(next, current.size, at)
        and history.size + trials_to_finish(next, current.size) <= 2 * ceil_log2(total) + 1
    }
  } by {
    cut_has_the_others(current, sweep.chunk(), total, at)
    keeping_gets_closer(sweep, current.size, at)
  }
}

// The culprit is never dropped, so the limit on the items that are left is a limit on every one.
proof fn course_limits_trials(history: [Trial], current: [Size], sweep: Sweep?, total: Size) {
  require is_full_list(current, total)
    or any trial in history { trial.subset == current and trial.verdict is :failed }
  require is_on_course(history, current, sweep, total)
  claim every culprit in 0..total {
    if is_lone_culprit(history, culprit) { history.size <= 2 * ceil_log2(total) + 1 }
  }

  prove every culprit in 0..total {
    if is_lone_culprit(history, culprit) { current.has(culprit) }
  }
}

// Any other item could be dropped without losing the failure, so none is left at the end.
proof fn only_culprit_is_left(history: [Trial], current: [Size], total: Size, culprit: Size) {
  require is_in_order(current, total), current.has(culprit), is_lone_culprit(history, culprit)
  require every at in 0..current.size { did_not_fail(history, current.without(at)) }
  claim current == [culprit]

  prove every at in 0..current.size { current[at] == culprit } by {
    prove not current.without(at).has(culprit)
  }

  prove current[0] == current[current.size - 1]
}

proof fn keeping_gets_closer(sweep: Sweep, size: Size, at: Int) {
  spec next = sweep.next(size, was_dropped: false)

  require sweep.chunk().start <= at < sweep.end <= size, is_halving(sweep, size, at)

  claim is_halving(next, size, at) and trials_to_finish(next, size) < trials_to_finish(sweep, size)

  if sweep.end <= sweep.width { log_grows(size, sweep.width) }
}

proof fn dropping_gets_closer(sweep: Sweep, size: Size, at: Int) {
  spec chunk = sweep.chunk()
  spec smaller = size - (chunk.end - chunk.start)
  spec next = sweep.next(smaller, was_dropped: true)

  require sweep.end <= size, 0 <= at < chunk.start or chunk.end <= at < size
  require is_halving(sweep, size, at)

  claim is_halving(next, smaller, if at < chunk.start { at } else { at - (size - smaller) })
  claim trials_to_finish(next, smaller) < trials_to_finish(sweep, size)

  if sweep.end <= sweep.width { log_grows(smaller, sweep.width) }
}

proof fn log_grows(small: Int, large: Int) {
  require small <= large
  decreases max(small, 0)
  claim ceil_log2(small) <= ceil_log2(large)

  if small > 1 { log_grows((small + 1) / 2, (large + 1) / 2) }
}

proof fn cut_has_the_others(current: [Size], chunk: Chunk, total: Int, at: Int) {
  require is_in_order(current, total), chunk.end <= current.size, 0 <= at < current.size
  claim chunk.cut_from(current).has(current[at]) == (at < chunk.start or chunk.end <= at)
}
