// The search itself. It knows the items only by their positions in the full list.

import ./needed { Needed }
import ./sweep { Sweep }

pub type Verdict =
  // The subset shows the failure that's being narrowed down.
  | failed
  | passed
  // The subset can't be judged, as when it doesn't build or it breaks in some other way.
  | unresolved

pub type Search {
  // The smallest subset that's known to fail.
  pub readonly current: List<Size>,
  // This is none once the search has finished.
  sweep: Sweep?,
  needed: Needed,
  pub readonly trials: Int = 0,
  pub readonly unresolved_trials: Int = 0,
}

pub fn Search.new(size: Size) -> Search {
  current = List<Size>.filled_by(size, position => position)
  Search { current, sweep: Sweep.first(size), needed: Needed.new() }
}

pub fn Search.is_finished(self) -> Bool { @sweep is none }

// Returns the subset that's waiting for a verdict, or none if the search has finished.
pub fn Search.proposal(self) -> List<Size>? {
  chunk = (try @sweep).chunk()
  @current[..chunk.start] + @current[chunk.end..]
}

// Takes the verdict on the proposal, and moves on to the next one.
pub fn Search.report(edit self, verdict: Verdict) {
  require not @is_finished()

  @trials += 1
  if verdict is :unresolved { @unresolved_trials += 1 }

  sweep = @sweep else never
  chunk = sweep.chunk()
  if verdict is :failed {
    @current.remove_range(chunk.start, chunk.end)
    @needed.follow_drop(chunk)
  } else {
    @needed.add(chunk)
  }

  @sweep = sweep.next(@current.size, was_dropped: verdict is :failed)
  while @sweep is some(ahead) and @needed.has(ahead.chunk()) {
    @sweep = ahead.next(@current.size, was_dropped: false)
  }
}
