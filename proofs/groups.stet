// Why facts about groups hold for their changes.

part of groups

pub proof fn members_have_what_they_need(groups: Groups, set: [Size], positions: [Size]) {
  require groups.is_complete(set), groups.are_members(positions, set)
  claim has_what_it_needs(positions, groups.ties().needs, groups.ties().kept)
}

pub proof fn members_of_free_groups_are_free(
  groups: Groups,
  set: [Size],
  positions: [Size],
  change: Size,
) {
  require groups.are_members(positions, set), change < groups.group_of.size
  claim groups.ties().is_free(change, positions) == groups.is_free(groups.group_of[change], set)
}
