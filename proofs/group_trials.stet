// Why the sweeps of groups take at most quadratically many trials. The logarithmic limits start
// in group_course.stet.

part of group_sweep

// A limit on the chunks that are still to be offered, when `size` groups are left.
pub spec fn most_group_trials(next: GroupSweep?, size: Int) -> Int {
  claim result >= 0
  claim if next is not none { result >= 1 }

  sweep = next else return 0

  // A drop brings another sweep and wider chunks, and the square shrinks by enough to pay for both.
  repeat = if sweep.has_dropped { max(size, 0) } else { 0 }
  sweep.ahead.size + most_wide_chunks(sweep) + repeat + max(size - 1, 0) * max(size - 1, 0)
}

// A limit on the chunks of several groups that are offered, if nothing more is dropped.
spec fn most_wide_chunks(sweep: GroupSweep) -> Int {
  // Bisecting w groups offers ever narrower chunks, and only w - 2 widths are between 1 and w.
  in_this_bisection = max(sweep.bisected_width - 2, 0)

  // A stride s of two or more offers one chunk, and at most s - 2 to bisect that. Its half, rounded
  // up, then offers at most s - 2 by this same limit. That's 2s - 3 in all.
  in_later_strides = max(2 * sweep.stride - 3, 0)
  in_this_bisection + in_later_strides
}

pub proof fn most_trials_grow(sweep: GroupSweep, low: Int, high: Int) {
  require low <= high
  claim most_group_trials(some(sweep), low) <= most_group_trials(some(sweep), high)
}
