// Why remembering chunks is as good as remembering whole subsets.

part of tried

spec fn is_ascending(positions: [Size]) -> Bool {
  every j in 0..positions.size {
    every i in 0..j { positions[i] < positions[j] }
  }
}

// Dropping a chunk that isn't remembered gives a subset that isn't ruled out.
pub proof fn unknown_chunk_is_new(tried: Tried, current: [Size], chunk: Chunk) {
  require is_ascending(current), chunk.end <= current.size, not tried.has(chunk)
  claim not tried.rules_out(chunk.cut_from(current), current)

  prove every other in tried.chunks {
    if other.end <= current.size { other.cut_from(current) != chunk.cut_from(current) }
  } by {
    if not surrounds(other, chunk) { others_go_out_of_reach(current, other, chunk) }
  }
}

// A subset that's ruled out stays so after a drop.
pub proof fn stays_ruled_out(
  earlier: Tried,
  later: Tried,
  current: [Size],
  dropped: Chunk,
  subset: [Size],
) {
  require is_ascending(current), dropped.end <= current.size, later.follows(earlier, dropped)
  require earlier.rules_out(subset, current)
  claim later.rules_out(subset, dropped.cut_from(current))

  dropped_is_gone(current, dropped, dropped.start)

  // A chunk that's shortened stands for the same subset, and one that's forgotten can't come up
  // again.
  prove every chunk in earlier.chunks {
    if chunk.end <= current.size and chunk.cut_from(current) == subset {
      later.rules_out(subset, dropped.cut_from(current))
    }
  } by {
    if surrounds(chunk, dropped) {
      // The dropped items were already missing from this chunk's subset.
      shortening_keeps_subset(current, chunk, dropped)
    } else if chunk != dropped {
      others_go_out_of_reach(current, chunk, dropped)
    }
  }
}

// After a drop, each remembered chunk stands for a subset that one stood for before.
pub proof fn stands_for_earlier_subset(
  earlier: Tried,
  later: Tried,
  current: [Size],
  dropped: Chunk,
  chunk: Chunk,
) {
  require later.follows(earlier, dropped), later.has(chunk), dropped.end <= current.size
  require every was in earlier.chunks { was.end <= current.size }
  claim chunk.end <= dropped.cut_from(current).size
  claim any was in earlier.chunks {
    was.cut_from(current) == chunk.cut_from(dropped.cut_from(current))
  }
}

proof fn shortening_keeps_subset(current: [Size], chunk: Chunk, dropped: Chunk) {
  require chunk.end <= current.size, surrounds(chunk, dropped)
  claim shortened(chunk, dropped).cut_from(dropped.cut_from(current)) == chunk.cut_from(current)
}

proof fn dropped_is_gone(current: [Size], dropped: Chunk, at: Int) {
  require is_ascending(current), dropped.start <= at < dropped.end <= current.size
  claim not dropped.cut_from(current).has(current[at])
}

proof fn others_go_out_of_reach(current: [Size], chunk: Chunk, dropped: Chunk) {
  require is_ascending(current), chunk.end <= current.size, dropped.end <= current.size
  require chunk != dropped, not surrounds(chunk, dropped)
  claim is_out_of_reach(chunk.cut_from(current), dropped.cut_from(current))

  // This item is in the dropped chunk, and not in the other.
  at = if dropped.start < chunk.start { dropped.start } else { dropped.end - 1 }
  dropped_is_gone(current, dropped, at)
}
