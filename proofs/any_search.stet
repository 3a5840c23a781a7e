// Why the order and repeats of needs and kept positions make no difference.

part of any_search

pub proof fn same_ties_sort_alike(
  needs: [Need],
  kept: [Int],
  other_needs: [Need],
  other_kept: [Int],
) {
  require has_same_ties(needs, kept, other_needs, other_kept)
  claim identical(sorted_needs(needs), sorted_needs(other_needs))
  claim identical(sorted_set(copy kept), sorted_set(copy other_kept))

  same_members_sorted(sorted_needs(needs), sorted_needs(other_needs), (a, b) => a < b)
}
