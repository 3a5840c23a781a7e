// Why facts about groups hold for their changes.

part of groups

pub proof fn members_have_what_they_need(groups: Groups, set: [Size], positions: [Size]) {
  require groups.is_complete(set), groups.are_members(positions, set)
  claim has_what_it_needs(positions, groups.ties().needs, groups.ties().kept)
}

pub proof fn members_of_free_groups_are_free(
  groups: Groups,
  set: [Size],
  positions: [Size],
  change: Size,
) {
  require groups.are_members(positions, set), change < groups.group_of.size
  claim groups.ties().is_free(change, positions) == groups.is_free(groups.group_of[change], set)
}

// A list without one of its items is shorter.
pub proof fn is_shorter(later: [Size], earlier: [Size], limit: Int, missing: Size) {
  decreases earlier.size
  require is_in_order(later, limit), is_in_order(earlier, limit)
  require every item in later { earlier.has(item) }
  claim later.size <= earlier.size
  claim if earlier.has(missing) and not later.has(missing) { later.size < earlier.size }

  if later.size == 0 { return }
  is_shared = later[later.size - 1] == earlier[earlier.size - 1]
  is_shorter(
    if is_shared { later[..later.size - 1] } else { later },
    earlier[..earlier.size - 1],
    limit,
    missing,
  )
}
