fn all_of(groups: Groups) -> List<Size> { List<Size>.filled_by(groups.count, group => group) }

fn members_in_order(size: Size, needs: [Need]) -> List<List<Size>> {
  groups = Groups.find(size, needs, [])
  all_of(groups).map(group => groups.members([group], among: all_below(size)))
}

test "a circle of needs is one group, and comes after what it needs" {
  expect members_in_order(5, [(0, 2), (2, 3), (3, 0), (3, 4), (1, 0)]) == [[4], [0, 2, 3], [1]]
}

// The search drops from the back, which also suits needs that it wasn't told about.
test "a list that's oldest first keeps its order" {
  expect members_in_order(4, [(3, 0), (2, 1), (2, 2), (3, 0)]) == [[0], [1], [2], [3]]
}

test "a group is free unless it's kept, or another in the set needs it" {
  groups = Groups.find(5, [(2, 1), (3, 2)], [0])
  expect groups.free([0, 1, 2, 3, 4]) == [3, 4]
  expect groups.free([0, 1, 2]) == [2]
  expect groups.free([0]) == []
}

test "a group that stays holds all that it needs, however the needs are listed" {
  needs: List<Need> = [(1, 0), (3, 1), (4, 3), (5, 4)]
  groups = Groups.find(6, if each(true, false) { needs } else { needs.reversed() }, [])
  expect groups.not_needed_by([4], all_of(groups)) == [2, 5]
  expect groups.not_needed_by([], all_of(groups)) == all_of(groups)
}
