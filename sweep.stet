// Decides which items the plain search tries dropping next.
//
// A sweep goes through the current set a chunk at a time. The first sweep's chunks are halves, and
// each later sweep's are half as wide, down to single items. Dropping an item can make another one
// needless, so the sweep of single items is repeated until it drops nothing.
//
// A sweep runs from the back, since later changes tend to depend on earlier ones, and so have to be
// dropped first. That also means that a drop never moves the items that the sweep has yet to reach.

// One or more neighbouring items, as a range of indexes into the current set.
pub data Chunk { start: Size, end: Size } where start < end

// What's left of a list without this chunk.
pub spec fn Chunk.cut_from(self, positions: [Size]) -> [Size] {
  require @end <= positions.size

  positions[..@start] + positions[@end..]
}

pub type Sweep {
  pub readonly width: Size,
  // The sweep has yet to pass the items before this index.
  pub readonly end: Size,
  pub readonly has_dropped: Bool = false,
} where width >= 1 and end >= 1

// Starts on a set of this size. Returns none if it's empty.
pub fn Sweep.first(size: Size) -> Sweep? {
  claim most_trials(result, size) <= size * size

  narrower_than(size, size)
}

pub fn Sweep.chunk(self) -> Chunk { Chunk { start: max(@end - @width, 0), end: @end } }

// Moves past the chunk, into a new sweep if need be. Returns none when the last sweep is over.
// `size` is that of the current set, after any drop.
pub fn Sweep.next(self, size: Size, was_dropped: Bool) -> Sweep? {
  spec earlier_size = if was_dropped { size + @end - @chunk().start } else { size }

  claim if @end <= earlier_size {
    most_trials(result, size) < most_trials(some(self), earlier_size)
  }

  has_dropped = @has_dropped or was_dropped
  if @end > @width {
    return Sweep { width: @width, end: @end - @width, has_dropped }
  }

  if @width > 1 or has_dropped { narrower_than(@width, size) } else { none }
}

// Starts a sweep whose chunks are half as wide. Half of 1 rounds up to 1.
fn narrower_than(width: Size, size: Size) -> Sweep? {
  require width >= 1 or size == 0

  if size == 0 { return none }
  Sweep { width: (min(width, size) + 1) / 2, end: size }
}

// A limit on the chunks that are still to be offered, whichever of them are dropped.
pub spec fn most_trials(next: Sweep?, size: Int) -> Int {
  claim if size >= 0 { result >= 0 }

  sweep = next else return 0

  // There are fewer than `width` more sweeps on the way down to single items. Each one after that
  // follows a drop, so it's shorter than the one before.
  longest_repeat = if sweep.has_dropped { size } else { size - 1 }
  sweep.end + size * (sweep.width - 1) + longest_repeat * (longest_repeat + 1) / 2
}
