// Why the plain search takes at most 6⌈log₂ n⌉ trials for one culprit with one missed need. This is
// only for that search. It follows the steps of plain_lone_culprit.stet.
//
// A chunk is dropped unless it has the culprit, or the change that the missed need is for. So a
// sweep leaves at most two chunks, and the next one cuts those into four.

part of plain_search

// For each cause that could still be the real one, the trials so far and those that it would take
// to finish are within the limit for the set that the search started from.
spec fn is_on_course_for_causes(
  history: [Trial],
  current: [Size],
  sweep: Sweep?,
  start: [Size],
  total: Int,
) -> Bool {
  opaque

  every blamed: Cause {
    if blamed.is_possible(history, start, total) {
      is_quartering(sweep, current, blamed, most_cause_trials(start.size) - history.size)
    }
  }
}

// The sweep has at most four chunks, only those two have stayed, and the search ends within the
// budget.
spec fn is_quartering(next: Sweep?, current: [Size], blamed: Cause, budget: Int) -> Bool {
  opaque

  claim if result { budget >= 0 }

  sweep = next else return budget >= 0
  blamed.shows_in(current)
    and sweep.end <= min(current.size, 4 * sweep.width)
    and current.size - sweep.end
      <= room_for(blamed.culprit, sweep, current) + room_for(blamed.needed, sweep, current)
    and trials_to_quarter(sweep, current.size) <= budget
}

// One chunk, if the sweep has passed this change.
spec fn room_for(change: Size, sweep: Sweep, current: [Size]) -> Int {
  require sweep.end <= current.size

  if current[sweep.end..].has(change) { sweep.width } else { 0 }
}

spec fn trials_to_quarter(sweep: Sweep, size: Int) -> Int {
  claim result >= 1

  (end, width) = (sweep.end, sweep.width)
  chunks_left = if end > 3 * width {
    4
  } else if end > 2 * width {
    3
  } else if end > width {
    2
  } else {
    1
  }

  if width > 1 { return chunks_left + 4 * ceil_log2(width) + 3 }

  // The sweep of single items may be repeated with two of them, and then with one.
  longest_repeat = if sweep.has_dropped { size } else { size - 1 }
  chunks_left + if longest_repeat >= 2 { 3 } else { max(longest_repeat, 0) }
}

proof fn search_starts_on_course_for_causes(start: [Size], total: Size) {
  require start.size <= total
  claim is_on_course_for_causes([], start, Sweep.first(start.size), start, total)
}

// A chunk is dropped just when the failure shows without it. Either way, the end gets closer.
proof fn sweep_keeps_quartering(
  current: [Size],
  sweep: Sweep,
  was_dropped: Bool,
  blamed: Cause,
  total: Size,
  budget: Int,
) {
  spec subset = sweep.chunk().cut_from(current)
  spec later = if was_dropped { subset } else { current }

  require sweep.end <= current.size <= total, is_quartering(sweep, current, blamed, budget)
  require was_dropped == blamed.shows_in(subset)

  claim is_quartering(sweep.next(later.size, was_dropped), later, blamed, budget - 1)

  chunk = sweep.chunk()
  tried = current[chunk.start..chunk.end]
  prove later[chunk.start..]
    == if was_dropped { current[chunk.end..] } else { tried + current[chunk.end..] }
  prove was_dropped
    or tried.has(blamed.culprit) and not subset.has(blamed.culprit)
    or tried.has(blamed.needed) and not subset.has(blamed.needed)

  // A set that has shrunk may get narrower chunks, and those take no more halvings.
  log_grows((min(sweep.width, later.size) + 1) / 2, (sweep.width + 1) / 2)
}

proof fn trial_stays_on_course_for_causes(
  history: [Trial],
  current: [Size],
  sweep: Sweep,
  start: [Size],
  total: Size,
  verdict: Verdict,
) {
  spec subset = sweep.chunk().cut_from(current)
  spec later = if verdict is :failed { subset } else { current }
  spec next = sweep.next(later.size, was_dropped: verdict is :failed)

  require sweep.end <= current.size <= total,
    is_on_course_for_causes(history, current, sweep, start, total)

  claim is_on_course_for_causes(history + [Trial { subset, verdict }], later, next, start, total)

  budget = most_cause_trials(start.size) - history.size
  prove every blamed: Cause {
    if blamed.is_possible(history + [Trial { subset, verdict }], start, total) {
      is_quartering(next, later, blamed, budget - 1)
    }
  } by {
    sweep_keeps_quartering(current, sweep, verdict is :failed, blamed, total, budget)
  }
}

// A chunk that's skipped has been tried, so it would have stayed anyway.
proof fn skip_stays_on_course_for_causes(
  history: [Trial],
  current: [Size],
  sweep: Sweep,
  start: [Size],
  total: Size,
) {
  spec next = sweep.next(current.size, was_dropped: false)

  require sweep.end <= current.size <= total,
    is_on_course_for_causes(history, current, sweep, start, total)
  require did_not_fail(history, sweep.chunk().cut_from(current))

  claim is_on_course_for_causes(history, current, next, start, total)

  budget = most_cause_trials(start.size) - history.size
  prove every blamed: Cause {
    if blamed.is_possible(history, start, total) { is_quartering(next, current, blamed, budget) }
  } by {
    sweep_keeps_quartering(current, sweep, false, blamed, total, budget + 1)
  }
}

proof fn course_limits_trials_for_causes(
  history: [Trial],
  current: [Size],
  sweep: Sweep?,
  start: [Size],
  total: Size,
) {
  require is_on_course_for_causes(history, current, sweep, start, total)
  claim is_quick_for_any_cause(history, start, total)
}
