// Defines terms for the claims about needs and kept changes. They only speak of positions, as the
// caller does.

import ./positions { is_in_order }
import ./trials { Trial }

// What ties the changes together. `group_of` numbers the groups that were found for them.
pub spec data Ties { needs: List<(Int, Int)>, kept: List<Int>, group_of: List<Int> }

// These are the caller's needs and kept positions, however those were listed.
pub spec fn Ties.are_for(self, needs: [(Int, Int)], kept: [Int]) -> Bool {
  has_same_ties(@needs, @kept, needs, kept) and every need in @needs { needs.has(need) }
}

// The two only differ in order, in repeats, and in changes that need themselves.
pub spec fn has_same_ties(
  needs: [(Int, Int)],
  kept: [Int],
  other_needs: [(Int, Int)],
  other_kept: [Int],
) -> Bool {
  (every position in kept { other_kept.has(position) })
    and (every position in other_kept { kept.has(position) })
    and (every need in needs { need.0 == need.1 or other_needs.has(need) })
    and every need in other_needs { need.0 == need.1 or needs.has(need) }
}

// The subset has all the kept changes, and everything that its changes need.
pub spec fn has_what_it_needs(subset: [Int], needs: [(Int, Int)], kept: [Int]) -> Bool {
  (every position in kept { subset.has(position) }) and every need in needs {
    if subset.has(need.0) { subset.has(need.1) }
  }
}

// The subset is in order, has what it needs, and splits no group.
pub spec fn Ties.allows(self, subset: [Size]) -> Bool {
  is_in_order(subset, @group_of.size)
    and has_what_it_needs(subset, @needs, @kept)
    and every change in subset {
      every other in 0..@group_of.size {
        if @are_grouped(change, other) { subset.has(other) }
      }
    }
}

// None of the changes in this one's group is kept, and no other change in the set needs one of
// them.
pub spec fn Ties.is_free(self, change: Int, set: [Int]) -> Bool {
  (every position in @kept { not @are_grouped(position, change) }) and every need in @needs {
    if set.has(need.0) and @are_grouped(need.1, change) { @are_grouped(need.0, change) }
  }
}

// The subset is the set without this change's group.
pub spec fn Ties.lacks_group(self, subset: [Size], change: Int, set: [Int]) -> Bool {
  is_in_order(subset, @group_of.size) and every at in 0..@group_of.size {
    subset.has(at) == (set.has(at) and not @are_grouped(at, change))
  }
}

// The set was proposed without each of its free groups, and none of those trials failed.
pub spec fn Ties.is_minimal(self, set: [Int], history: [Trial]) -> Bool {
  every change in set {
    if @is_free(change, set) {
      any trial in history {
        @lacks_group(trial.subset, change, set) and trial.verdict is not :failed
      }
    }
  }
}

// The set has the culprit, and no free group but the culprit's. So each of its other groups is
// kept, or is needed by another.
pub spec fn Ties.is_just_for(self, culprit: Int, set: [Int]) -> Bool {
  set.has(culprit) and every change in set {
    if @is_free(change, set) { @are_grouped(change, culprit) }
  }
}

// The set has the suspects, and no free group but theirs. So each of its other groups is kept, or
// is needed by another.
pub spec fn Ties.is_just_for_all(self, suspects: [Int], set: [Int]) -> Bool {
  (every suspect in suspects { set.has(suspect) }) and every change in set {
    if @is_free(change, set) {
      any suspect in suspects { @are_grouped(change, suspect) }
    }
  }
}

// These suspects are the same as no hunch, as there are none, or they come to the whole list.
pub spec fn Ties.is_no_hunch(self, suspects: [Int]) -> Bool {
  suspects.size == 0 or @is_just_for_all(suspects, range_list(0, @group_of.size))
}

// The subset is one or more suspects, the kept changes and all that those need, and it isn't the
// whole list.
pub spec fn Ties.is_subset_for(self, suspects: [Int], subset: [Size]) -> Bool {
  suspects.size > 0
    and subset.size < @group_of.size
    and @allows(subset)
    and @is_just_for_all(suspects, subset)
}

// This is only here for importers' claims, with `Minimiser.hunch`. New claims use the two above.
pub spec fn Ties.is_hunch_for(self, suspects: [Int], subset: [Size]) -> Bool {
  if subset.size == 0 { @is_no_hunch(suspects) } else { @is_subset_for(suspects, subset) }
}

pub spec fn Ties.are_grouped(self, one: Int, other: Int) -> Bool {
  0 <= one < @group_of.size and 0 <= other < @group_of.size and @group_of[one] == @group_of[other]
}
