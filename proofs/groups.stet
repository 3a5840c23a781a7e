// Why facts about groups hold for their changes.

part of groups

pub proof fn members_have_what_they_need(groups: Groups, set: [Size], positions: [Size]) {
  require groups.is_complete(set), groups.are_members(positions, set)
  claim has_what_it_needs(positions, groups.ties().needs, groups.ties().kept)
}

pub proof fn members_of_free_groups_are_free(
  groups: Groups,
  set: [Size],
  positions: [Size],
  change: Size,
) {
  require groups.are_members(positions, set), change < groups.group_of.size
  claim groups.ties().is_free(change, positions) == groups.is_free(groups.group_of[change], set)
}

proof fn both_are_in_sum(first: [Size], second: [Size], sum: [Size]) {
  require sum == first + second
  claim every group in first { sum.has(group) }
  claim every group in second { sum.has(group) }
  claim every group in sum { first.has(group) or second.has(group) }
}

pub proof fn front_is_without_back(front: [Size], back: [Size], whole: [Size], limit: Int) {
  require whole == front + back, is_in_order(whole, limit)
  claim is_without(front, whole, back) and every group in back { whole.has(group) }
}

// If a complete set has no free group but these changes' own, its members are just those changes,
// the kept ones and all that they need.
proof fn subset_is_just_for_changes(
  groups: Groups,
  changes: [Size],
  own: [Size],
  set: [Size],
  subset: [Size],
) {
  require groups.are_holding(own, changes), every group in own { set.has(group) }
  require groups.is_complete(set), groups.are_members(subset, set)
  require every group in set { own.has(group) or not groups.is_free(group, set) }
  claim groups.ties().allows(subset) and groups.ties().is_just_for_all(changes, subset)

  prove every change in subset {
    if groups.ties().is_free(change, subset) {
      any suspect in changes { groups.ties().are_grouped(change, suspect) }
    }
  }
}

// A subset that splits no group is just the members of the groups that hold it.
pub proof fn allowed_subset_is_complete(groups: Groups, positions: [Size], set: [Size]) {
  require groups.ties().allows(positions), groups.are_holding(set, positions)
  claim groups.are_members(positions, set) and groups.is_complete(set)
}

// Each group has a change of its own.
pub proof fn groups_are_no_more_than_members(groups: Groups, set: [Size], positions: [Size]) {
  require is_in_order(set, groups.count), groups.are_members(positions, set)
  claim set.size <= positions.size

  prove every group in set { positions.has(groups.first_member(group)) }

  pigeonhole(set, group => Int(group), positions.map(at => Int(groups.group_of[at])))
}
