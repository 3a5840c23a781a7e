// The search itself. It knows the items only by their positions in the full list.

import ./sweep { Sweep }

pub type Verdict =
  // The subset shows the failure that's being narrowed down.
  | failed
  | passed
  // The subset can't be judged, as when it doesn't build or it breaks in some other way.
  | unresolved

pub type Search {
  // The smallest subset that's known to fail.
  pub readonly current: List<Size>,
  // This is none once the search has finished.
  sweep: Sweep?,
}

pub fn Search.new(size: Size) -> Search {
  Search { current: List.filled_by(size, position => position), sweep: Sweep.first(size) }
}

pub fn Search.is_finished(self) -> Bool { @sweep is none }

// Returns the subset that's waiting for a verdict, or none if the search has finished.
pub fn Search.proposal(self) -> List<Size>? {
  chunk = (try @sweep).chunk()
  @current[..chunk.start] + @current[chunk.end..]
}

// Takes the verdict on the proposal, and moves on to the next one.
pub fn Search.report(edit self, verdict: Verdict) {
  require not @is_finished()

  sweep = @sweep else never
  chunk = sweep.chunk()
  if verdict is :failed { @current.remove_range(chunk.start, chunk.end) }
  @sweep = sweep.next(@current.size, was_dropped: verdict is :failed)
}
