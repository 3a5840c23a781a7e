// Why the sweeps of groups take at most quadratically many trials.

part of group_sweep

// A limit on the chunks that are still to be offered, when `size` groups are left.
pub spec fn most_group_trials(next: GroupSweep?, size: Int) -> Int {
  claim result >= 0
  claim if next is not none { result >= 1 }

  sweep = next else return 0

  // Each repeat follows a drop, so it's shorter than the one before.
  most_in_this_sweep(sweep) + sum_up_to(if sweep.has_dropped { size } else { size - 1 })
}

// To pass or drop one group, the first sweep takes at most one trial for each that's ahead.
spec fn most_in_this_sweep(sweep: GroupSweep) -> Int {
  claim result >= 1

  ahead = sweep.ahead.size
  if sweep.is_repeat { return ahead }
  sum_up_to(ahead - 1) + if sweep.suspects > 1 { sweep.suspects - 1 } else { ahead }
}

spec fn sum_up_to(last: Int) -> Int {
  decreases max(last, 0)
  claim result >= 0

  if last <= 0 { 0 } else { last + sum_up_to(last - 1) }
}

proof fn sums_grow(low: Int, high: Int) {
  claim if low <= high { sum_up_to(low) <= sum_up_to(high) }
}

proof fn sums_make_a_square(size: Int) {
  require size >= 0
  claim sum_up_to(size) + sum_up_to(size - 1) == size * size
}

pub proof fn most_trials_grow(sweep: GroupSweep, low: Int, high: Int) {
  require low <= high
  claim most_group_trials(some(sweep), low) <= most_group_trials(some(sweep), high)
}
