// Remembers the chunks that were dropped without a failure, so that no subset is proposed twice.
//
// It doesn't store the subsets. Every proposal is the current set without one chunk, and the
// current set only shrinks. So an earlier subset can only come up again while it's inside the
// current set, and until then it's still the current set without one chunk.

import ./sweep { Chunk }

pub type Needed { chunks: Set<Chunk> = Set() }

pub fn Needed.new() -> Needed { Needed {} }

pub fn Needed.has(self, chunk: Chunk) -> Bool { @chunks.has(chunk) }

pub fn Needed.add(edit self, chunk: Chunk) { @chunks.add(chunk) }

// Follows the current set as it loses a chunk. A remembered chunk that surrounds that one gets
// shorter. Any other is forgotten, since no later proposal could match its subset.
pub fn Needed.follow_drop(edit self, dropped: Chunk) {
  var shortened = Set<Chunk>()
  for chunk in @chunks {
    if chunk.start <= dropped.start and dropped.end <= chunk.end and chunk != dropped {
      shortened.add(Chunk { start: chunk.start, end: chunk.end - (dropped.end - dropped.start) })
    }
  }

  @chunks = shortened
}
