// The search for a list with no needs and nothing kept. It knows the items only by their positions
// in the full list.

part proofs/plain_lone_culprit, proofs/plain_missed_need

import ./cause { Cause, is_lone_culprit, is_quick_for_any_cause }
import ./positions { is_full_list, is_in_order }
import ./sweep { Chunk, Sweep, most_trials }
import ./trial_limits { ceil_log2, log_grows, most_cause_trials }
import ./trials { Trial, Verdict, did_not_fail, one_more }
import ./tried { Tried }

pub type PlainSearch {
  pub readonly total: Size,
  // The set that the search started from, and takes on trust. It's usually the full list.
  pub readonly start: ProofOnly<List<Size>>,
  // The smallest subset that's known to fail.
  pub readonly current: List<Size>,
  // This is none once the search has finished.
  sweep: Sweep?,
  tried: Tried,
  pub readonly trials: Int = 0,
  pub readonly unresolved_trials: Int = 0,
  pub readonly history: ProofOnly<List<Trial>> = proof_only([]),
}
  claim is_in_order(@current, @total) and @current.size <= @start.size <= @total
  // The current set is the one that it started from, or a subset that was reported to fail.
  claim @current == @start
    or any trial in @history { trial.subset == @current and trial.verdict is :failed }
  // Nothing smaller has been reported to fail.
  claim every trial in @history {
    if trial.verdict is :failed { @current.size <= trial.subset.size }
  }
  // Every earlier subset is ruled out, and the one that's waiting isn't.
  claim if @sweep is some(sweep) { sweep.end <= @current.size and not @tried.has(sweep.chunk()) }
  claim every trial in @history { @tried.rules_out(trial.subset, @current) }
  // A chunk is only skipped on the strength of a real trial.
  claim every chunk in @tried.chunks {
    chunk.end <= @current.size and did_not_fail(@history, chunk.cut_from(@current))
  }
  claim singles_were_tried(@tried, @sweep, @current.size)
  claim @trials == @history.size
  claim @unresolved_trials == @history.count(trial => trial.verdict is :unresolved)
  // The trials so far, and those that may still come, are at most quadratically many.
  claim @trials + most_trials(@sweep, @current.size) <= @start.size * @start.size
  // A lone culprit takes logarithmically many.
  claim every culprit in @start {
    if is_lone_culprit(@history, culprit) { @trials <= 2 * ceil_log2(@start.size) + 1 }
  }
  claim is_on_course_for_culprits(@history, @current, @sweep, @start.size)
  // So does one culprit with one missed need.
  claim is_quick_for_any_cause(@history, @start, @total)
  claim is_on_course_for_causes(@history, @current, @sweep, @start, @total)

pub fn PlainSearch.new(size: Size) -> PlainSearch {
  claim result.total == size and is_full_list(result.current, size) and result.history.size == 0
  claim result.start == result.current

  PlainSearch.inside(List<Size>.filled_by(size, position => position), size)
}

// Starts on a subset that's known to fail, in a list of `total` items.
pub fn PlainSearch.inside(take subset: List<Size>, total: Size) -> PlainSearch {
  proved require is_in_order(subset, total), subset.size <= total
  claim result.total == total and result.history.size == 0
  claim result.start == old subset and result.current == old subset

  sweep = Sweep.first(subset.size)
  proof search_starts_on_course_for_causes(subset, total)
  PlainSearch { total, start: proof_only(subset), current: subset, sweep, tried: Tried.new() }
}

pub fn PlainSearch.is_finished(self) -> Bool {
  // By the end, dropping each single item has been tried, and didn't give the failure.
  claim if result {
    every at in 0..@current.size { did_not_fail(@history, @current.without(at)) }
  }

  // A lone culprit is all that's left.
  claim every culprit in @start {
    if result and is_lone_culprit(@history, culprit) { @current == [culprit] }
  } by {
    if result and is_lone_culprit(@history, culprit) {
      only_culprit_is_left(@history, @current, @total, culprit)
    }
  }

  @sweep is none
}

// Returns the subset that's waiting for a verdict, or none if the search has finished.
pub fn PlainSearch.proposal(self) -> List<Size>? {
  claim (result is none) == @is_finished()
  claim if result is some(subset) { is_in_order(subset, @total) and subset.size < @current.size }
  claim if result is some(subset) {
    every position in subset { @current.has(position) }
  }

  // No subset is proposed twice.
  claim if result is some(subset) {
    every trial in @history { trial.subset != subset }
  }

  chunk = (try @sweep).chunk()
  proof tried.unknown_chunk_is_new(@tried, @current, chunk)
  @current[..chunk.start] + @current[chunk.end..]
}

// Takes the verdict on the proposal, and moves on to the next one.
pub fn PlainSearch.report(edit self, verdict: Verdict) {
  require not @is_finished()
  claim (old self).proposal() is some(subset)
    and @history == old @history + [Trial { subset, verdict }]
    and @current == if verdict is :failed { subset } else { old @current }
  claim @total == old @total and @start == old @start
  claim terminates

  @trials = one_more(@trials)
  if verdict is :unresolved { @unresolved_trials = one_more(@unresolved_trials) }

  sweep = @sweep else never
  chunk = sweep.chunk()
  proof trial_stays_on_course_for_culprits(@history, @current, sweep, @total, @start.size, verdict)
  proof trial_stays_on_course_for_causes(@history, @current, sweep, @start, @total, verdict)
  @history = proof_only(@history + [Trial { subset: chunk.cut_from(@current), verdict }])
  if verdict is :failed {
    @current.remove_range(chunk.start, chunk.end)
    @tried.follow_drop(chunk)
    prove every trial in old @history { @tried.rules_out(trial.subset, @current) } by {
      tried.stays_ruled_out(old @tried, @tried, old @current, chunk, trial.subset)
    }

    prove every remembered in @tried.chunks {
      remembered.end <= @current.size and did_not_fail(old @history, remembered.cut_from(@current))
    } by {
      tried.stands_for_earlier_subset(old @tried, @tried, old @current, chunk, remembered)
    }
  } else {
    @tried.add(chunk)
  }

  // Move on to the next chunk whose verdict isn't known yet.
  @sweep = sweep.next(@current.size, was_dropped: verdict is :failed)
  while @sweep is some(ahead) and @tried.has(ahead.chunk()) {
    decreases most_trials(@sweep, @current.size)

    // Without this, the proof that the chunk is in range takes a long search.
    invariant if @sweep is some(running) { running.end <= @current.size }
    invariant @trials + most_trials(@sweep, @current.size) <= @start.size * @start.size
    invariant singles_were_tried(@tried, @sweep, @current.size)
    invariant is_on_course_for_culprits(@history, @current, @sweep, @start.size)
    invariant is_on_course_for_causes(@history, @current, @sweep, @start, @total)

    proof skip_stays_on_course_for_culprits(@history, @current, ahead, @total, @start.size)
    proof skip_stays_on_course_for_causes(@history, @current, ahead, @start, @total)
    @sweep = ahead.next(@current.size, was_dropped: false)
  }

  proof course_limits_trials_for_culprits(@history, @current, @sweep, @start)
  proof course_limits_trials_for_causes(@history, @current, @sweep, @start, @total)
}

// The items that the last sweep has passed have each been tried alone, with no failure.
spec fn singles_were_tried(tried: Tried, sweep: Sweep?, size: Size) -> Bool {
  first = match sweep {
    none => 0
    some(running) => if running.width == 1 and not running.has_dropped { running.end } else { size }
  }

  every at in first..size { tried.has(single(at)) }
}

spec fn single(at: Size) -> Chunk {
  require at < 1 << 56

  Chunk { start: at, end: at + 1 }
}
