// Defines the arithmetic for the claims that limit the number of trials.

// The most trials that one culprit with one missed need may take. A list of one change still
// takes one.
pub spec fn most_cause_trials(size: Int) -> Int {
  if size >= 2 { 6 * ceil_log2(size) } else { 1 }
}

// What a hunch adds to each limit on trials.
pub spec fn extra_trials(has_hunch: Bool) -> Int {
  if has_hunch { 1 } else { 0 }
}

// The base-2 logarithm, rounded up.
pub spec fn ceil_log2(size: Int) -> Int {
  decreases max(size, 0)
  claim result >= 0
  claim size <= 1 << result and (result == 0 or 1 << (result - 1) < size)

  if size <= 1 { 0 } else { 1 + ceil_log2((size + 1) / 2) }
}

pub proof fn log_grows(low: Int, high: Int) {
  require low <= high
  claim ceil_log2(low) <= ceil_log2(high)
}
