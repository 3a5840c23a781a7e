// Decides which groups to try dropping next.
//
// A sweep goes through the current set's groups from the back, where nothing is left that needs
// them. If a chunk can't be dropped, the sweep bisects it to find the last group that has to stay.
// It then passes that group and all that it needs, so a long chain costs no trials.
//
// The first chunk is half of the groups. A chunk that's dropped whole doubles the next one, and one
// that isn't halves it, so the chunks follow the gaps between the groups that stay.
//
// Dropping a group can make another one needless, so the sweep is repeated until it drops nothing.
// A repeat starts with a single group, since that usually still has to stay. If it doesn't, all
// that it needed may go too, so a repeat's chunks double like any others.

part proofs/group_budget, proofs/group_culprit, proofs/group_trials

import ./cause { Cause }
import ./groups { Groups, is_without }
import ./positions { is_in_order, is_no_longer, is_shorter }
import ./trial_limits { ceil_log2, most_cause_trials }

pub type GroupSweep {
  // The groups that the sweep has yet to pass. No group outside this set needs one that's in it.
  pub readonly ahead: List<Size>,
  // The width of a chunk, unless the sweep is bisecting one.
  stride: Size,
  // While it bisects, this many groups at the back are known not to go together. Otherwise it's 0.
  bisected_width: Size = 0,
  pub readonly has_dropped: Bool = false,
} where ahead.size >= 1 and stride >= 1 and bisected_width <= ahead.size

// Starts on a set of groups. Returns none if the kept ones need all the rest.
pub fn GroupSweep.first(groups: Groups, left: [Size]) -> GroupSweep? {
  proved require is_in_order(left, groups.count), left.size <= groups.count
  claim if result is some(sweep) { can_drop_from_back(groups, sweep.ahead, left) }
  claim every group in left {
    if groups.is_free(group, left) { not has_cleared(result, group) }
  }

  claim most_group_trials(result, left.size) <= left.size * left.size

  start(groups, left, is_repeat: false)
}

// Returns the groups to try dropping.
pub fn GroupSweep.chunk(self) -> [Size] { @ahead[@ahead.size - @width()..] }

// Moves on from the chunk, into a new sweep if need be. Returns none when the last sweep is over.
// `left` is the current set's groups, after any drop.
pub fn GroupSweep.next(self, groups: Groups, left: [Size], was_dropped: Bool) -> GroupSweep? {
  spec remaining = if was_dropped { @ahead[..@ahead.size - @chunk().size] } else { @ahead }

  proved require is_in_order(left, groups.count),
    left.size <= groups.count,
    can_drop_from_back(groups, remaining, left)
  claim if result is some(sweep) { can_drop_from_back(groups, sweep.ahead, left) }

  // A free group is only passed by trying it alone.
  claim every group in left {
    if groups.is_free(group, left) and has_cleared(result, group) {
      not was_dropped and (has_cleared(some(self), group) or @chunk() == [group])
    }
  }

  // What's being bisected is a chunk that stayed, less any part of it that has since been dropped.
  claim if result is some(sweep) and sweep.bisected().size > 0 {
    if was_dropped {
      sweep.bisected() + @chunk() == @bisected()
    } else {
      sweep.bisected() == @chunk()
    }
  }

  claim most_group_trials(result, left.size)
    < most_group_trials(some(self), if was_dropped { left.size + 1 } else { left.size })

  has_dropped = @has_dropped or was_dropped
  ahead = @next_ahead(groups, was_dropped)
  proof is_no_longer(ahead, left, groups.count)
  if ahead.is_empty() {
    return if has_dropped { start(groups, left, is_repeat: true) } else { none }
  }

  (stride, bisected_width) = (@next_stride(was_dropped), @next_bisected_width(was_dropped))
  GroupSweep { ahead, stride, bisected_width, has_dropped }
}

fn start(groups: Groups, left: [Size], is_repeat: Bool) -> GroupSweep? {
  proved require is_in_order(left, groups.count), left.size <= groups.count

  ahead = groups.not_needed_by(groups.kept, left)
  if ahead.is_empty() { return none }
  GroupSweep { stride: if is_repeat { 1 } else { half_of(ahead.size) }, ahead }
}

fn GroupSweep.width(self) -> Size {
  if @bisected_width > 0 { half_of(@bisected_width) } else { min(@stride, @ahead.size) }
}

fn GroupSweep.next_ahead(self, groups: Groups, was_dropped: Bool) -> List<Size> {
  proved require was_dropped or is_in_order(@ahead, groups.count)

  if was_dropped { return @ahead[..@ahead.size - @width()] }
  if @width() > 1 { @ahead } else { groups.not_needed_by(@chunk(), @ahead) }
}

fn GroupSweep.next_bisected_width(self, was_dropped: Bool) -> Size {
  if was_dropped {
    return if @bisected_width > 0 { @bisected_width - @width() } else { 0 }
  }

  if @width() > 1 { @width() } else { 0 }
}

fn GroupSweep.next_stride(self, was_dropped: Bool) -> Size {
  if @bisected_width > 0 { return @stride }
  if was_dropped { min(2 * @width(), @ahead.size - @width()) } else { half_of(@stride) }
}

// Half of 1 rounds up to 1.
fn half_of(count: Size) -> Size { (count + 1) / 2 }

// The rest of this file defines terms for the claims.

// The groups that are being bisected, if any.
pub spec fn GroupSweep.bisected(self) -> [Size] { @ahead[@ahead.size - @bisected_width..] }

// These are some of the set's groups, and none is kept or is needed by the rest of the set.
pub spec fn can_drop_from_back(groups: Groups, part: [Size], set: [Size]) -> Bool {
  is_in_order(part, groups.count)
    and part.size <= groups.count
    and groups.is_unneeded(part, set)
    and every group in part { set.has(group) and not groups.kept.has(group) }
}

// The sweep has passed this group, and may be the last sweep.
pub spec fn has_cleared(next: GroupSweep?, group: Size) -> Bool {
  sweep = next else return true
  not sweep.has_dropped and not sweep.ahead.has(group)
}
