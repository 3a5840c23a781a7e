// Remembers the chunks that were dropped without a failure, so that no subset is proposed twice.
//
// It doesn't store the subsets. Every proposal is the current set without one chunk, and the
// current set only shrinks. So an earlier subset can only come up again while it's inside the
// current set, and until then it's still the current set without one chunk.

part proofs/tried

import ./sweep { Chunk }

pub type Tried { pub readonly chunks: Set<Chunk> = Set() }

pub fn Tried.new() -> Tried { Tried {} }

pub fn Tried.has(self, chunk: Chunk) -> Bool { @chunks.has(chunk) }

pub fn Tried.add(edit self, chunk: Chunk) { @chunks.add(chunk) }

// Follows the current set as it loses a chunk. A remembered chunk that surrounds that one gets
// shorter. Any other is forgotten, since no later proposal could match its subset.
pub fn Tried.follow_drop(edit self, dropped: Chunk) {
  claim @follows(old self, dropped)

  var remembered = Set<Chunk>()
  for chunk in @chunks {
    if surrounds(chunk, dropped) { remembered.add(shortened(chunk, dropped)) }
  }

  @chunks = remembered
}

fn surrounds(outer: Chunk, inner: Chunk) -> Bool {
  outer.start <= inner.start and inner.end <= outer.end and outer != inner
}

fn shortened(chunk: Chunk, dropped: Chunk) -> Chunk {
  require surrounds(chunk, dropped)

  Chunk { start: chunk.start, end: chunk.end - (dropped.end - dropped.start) }
}

// The rest of this file defines terms for the claims.

// This is what the earlier memory becomes when a chunk is dropped.
pub spec fn Tried.follows(self, earlier: Tried, dropped: Chunk) -> Bool {
  (every chunk in earlier.chunks {
    if surrounds(chunk, dropped) { @has(shortened(chunk, dropped)) }
  })
    and every chunk in @chunks {
      any was in earlier.chunks { surrounds(was, dropped) and chunk == shortened(was, dropped) }
    }
}

// Whether a subset can't be proposed, as it's the whole current set, or it holds an item that has
// been dropped, or a remembered chunk stands for it.
pub spec fn Tried.rules_out(self, subset: [Size], current: [Size]) -> Bool {
  subset == current or is_out_of_reach(subset, current) or any chunk in @chunks {
    chunk.end <= current.size and chunk.cut_from(current) == subset
  }
}

spec fn is_out_of_reach(subset: [Size], current: [Size]) -> Bool {
  any position in subset { not current.has(position) }
}
