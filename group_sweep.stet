// Decides which groups to try dropping next.
//
// A sweep goes through the current set's groups from the back, where nothing is left that needs
// them. If a chunk can't be dropped, the sweep bisects it to find the last group that has to stay.
// It then passes that group and all that it needs, so a long chain costs no trials.
//
// The first chunk is half of the groups. A chunk that's dropped whole doubles the next one, and a
// group that stays halves it, so the chunks follow the gaps between the groups that stay. Dropping
// a group can make another one needless, so sweeps of single groups follow until one drops nothing.

import ./groups { Groups }

pub type GroupSweep {
  // The groups that the sweep has yet to pass. No group outside this set needs one that's in it.
  pub readonly ahead: List<Size>,
  // The width of a chunk, unless the sweep is bisecting one.
  stride: Size,
  // While it bisects, this many groups at the back are known not to go together. Otherwise it's 0.
  suspects: Size = 0,
  is_repeat: Bool,
  pub readonly has_dropped: Bool = false,
} where ahead.size >= 1 and stride >= 1 and suspects <= ahead.size

// Starts on a set of groups. Returns none if the kept ones need all the rest.
pub fn GroupSweep.first(groups: Groups, left: [Size]) -> GroupSweep? {
  start(groups, left, is_repeat: false)
}

// Returns the groups to try dropping.
pub fn GroupSweep.chunk(self) -> [Size] { @ahead[@ahead.size - @width()..] }

// Moves on from the chunk, into a new sweep if need be. Returns none when the last sweep is over.
// `left` is the current set's groups, after any drop.
pub fn GroupSweep.next(self, groups: Groups, left: [Size], was_dropped: Bool) -> GroupSweep? {
  width = @width()
  if not was_dropped and width > 1 { return GroupSweep { ..self, suspects: width } }

  has_dropped = @has_dropped or was_dropped
  ahead = if was_dropped {
    copy @ahead[..@ahead.size - width]
  } else {
    groups.not_needed_by(@chunk(), @ahead)
  }

  if ahead.is_empty() {
    return if has_dropped { start(groups, left, is_repeat: true) } else { none }
  }

  suspects = if was_dropped and @suspects > 0 { @suspects - width } else { 0 }
  GroupSweep { ..self, ahead, stride: @next_stride(was_dropped), suspects, has_dropped }
}

fn start(groups: Groups, left: [Size], is_repeat: Bool) -> GroupSweep? {
  ahead = groups.not_needed_by(groups.kept, left)
  if ahead.is_empty() { return none }
  GroupSweep { stride: if is_repeat { 1 } else { half_of(ahead.size) }, ahead, is_repeat }
}

fn GroupSweep.width(self) -> Size {
  if @suspects > 0 { half_of(@suspects) } else { min(@stride, @ahead.size) }
}

fn GroupSweep.next_stride(self, was_dropped: Bool) -> Size {
  if not was_dropped { return half_of(@stride) }
  if @is_repeat or @suspects > 0 { @stride } else { 2 * @width() }
}

// Half of 1 rounds up to 1.
fn half_of(count: Size) -> Size { (count + 1) / 2 }
