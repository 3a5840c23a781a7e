// Counts the trials of one sweep in which at most two groups have to stay. It's only arithmetic.
//
// The sweep drops chunks that double. Each group that stays costs the chunk that it's in, a
// bisection of that chunk, and one more doubling, since the stride is halved. Throughout, `count`
// is a limit on the groups that the search started with.

part of group_sweep

// A sweep that has `size` groups ahead, of which `stays` may have to stay, ends within the budget.
spec fn can_finish(size: Int, stride: Int, stays: Int, count: Int, budget: Int) -> Bool {
  opaque

  claim if result { budget >= 0 }

  size >= 0
    and stride >= 1
    and 0 <= stays <= 2
    and (stays == 0 or has_narrow_chunks(size, stride, stays, widest_chunk(count)))
    and min(doublings_to_drop(size, stride) + 2 * stays, size) + trials_to_bisect(stays, count)
      <= budget
}

// About half of the groups. It's even, so that halving a stride and doubling it can't pass it.
spec fn widest_chunk(count: Int) -> Int { 2 * ((count + 3) / 4) }

// No chunk that's bisected will be wider than `widest`. Either there's little left, or a repeat
// has dropped as much as its stride, or the first sweep is dropping halves or quarters.
spec fn has_narrow_chunks(size: Int, stride: Int, stays: Int, widest: Int) -> Bool {
  size <= widest
    or size + stride <= 2 * widest
    or stride <= widest and size <= 2 * stride
    or stays == 1 and 2 * stride <= widest and size <= 4 * stride
}

spec fn trials_to_bisect(stays: Int, count: Int) -> Int { stays * ceil_log2(widest_chunk(count)) }

spec fn doublings_to_drop(size: Int, stride: Int) -> Int {
  decreases max(size, 0)
  claim result >= 0

  if size <= 0 or stride <= 0 { 0 } else { 1 + doublings_to_drop(size - stride, 2 * stride) }
}

spec fn first_sweep_trials(stays: Int, count: Int) -> Int {
  min(2 + 2 * stays, count) + trials_to_bisect(stays, count)
}

// This is for a repeat in which only one group has to stay.
spec fn repeat_trials(count: Int) -> Int {
  claim if count >= 1 { result >= 1 }

  min(ceil_log2(count) + 2, count - 1) + trials_to_bisect(1, count)
}

proof fn repeat_can_finish(size: Int, stays: Int, count: Int, budget: Int) {
  require 0 <= size < count, 0 <= stays <= 1, repeat_trials(count) <= budget
  claim can_finish(size, 1, stays, count, budget)

  doublings_are_few(size, 1, count)
}

proof fn less_can_finish(
  size: Int,
  stride: Int,
  stays: Int,
  count: Int,
  budget: Int,
  smaller: Int,
  fewer: Int,
  more: Int,
) {
  require can_finish(size, stride, stays, count, budget)
  require 0 <= smaller <= size, 0 <= fewer <= stays, more >= budget
  claim can_finish(smaller, stride, fewer, count, more)

  doublings_shrink(size, stride, smaller, stride)
}

proof fn can_finish_after_stay(size: Int, stride: Int, stays: Int, count: Int, budget: Int) {
  require can_finish(size, stride, stays, count, budget), size >= 1, stays >= 1
  claim can_finish(
    size - 1,
    (stride + 1) / 2,
    stays - 1,
    count,
    budget - 1 - ceil_log2(min(stride, size)),
  )

  half = (stride + 1) / 2
  doublings_shrink(size, stride, size - 1 - half, 2 * half)
}

proof fn doublings_shrink(size: Int, stride: Int, smaller: Int, wider: Int) {
  decreases max(size, 0)
  require smaller <= size, 1 <= stride <= wider
  claim doublings_to_drop(smaller, wider) <= doublings_to_drop(size, stride)

  if smaller > 0 {
    doublings_shrink(size - stride, 2 * stride, smaller - wider, 2 * wider)
  }
}

proof fn doublings_are_few(size: Int, stride: Int, count: Int) {
  decreases max(size, 0)
  require stride >= 1, size <= (count - 1) * stride
  claim doublings_to_drop(size, stride) <= ceil_log2(count)

  if size > 0 {
    doublings_are_few(size - stride, 2 * stride, (count + 1) / 2)
  }
}
