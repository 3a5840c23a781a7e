// Marks some of the groups, in time that doesn't depend on how many others there are.

// A flag for every group is the quickest to use, but they all have to be cleared first.
pub type Marks = flags(List<Bool>) | set(Set<Size>)

// Clearing this many flags costs about as much as one lookup in a set.
const flags_per_lookup = 64

// Marks these groups, out of `count`. The caller is going to look up about `lookups` groups.
pub fn Marks.of(marked: [Size], count: Size, lookups: Size) -> Marks {
  proved require count <= 1 << 30, every group in marked { group < count }
  claim result.covers(count) and every group in 0..count { result.has(group) == marked.has(group) }
  claim never panics
  claim terminates

  if max(lookups, marked.size) < count / flags_per_lookup {
    :set(Set.of(marked))
  } else {
    :flags(flags(marked, count))
  }
}

pub fn Marks.has(self, group: Size) -> Bool {
  match self {
    :flags(is_marked) => group < is_marked.size and is_marked[group]
    :set(marked) => marked.has(group)
  }
}

pub fn Marks.add(edit self, group: Size) {
  proved require @covers(group + 1)

  match edit self {
    :flags(is_marked) => is_marked[group] = true
    :set(marked) => marked.add(group)
  }
}

// Returns a flag for each group, which says whether it's marked.
pub fn flags(marked: [Size], count: Size) -> List<Bool> {
  proved require count <= 1 << 30, every group in marked { group < count }
  claim result.size == count and every group in 0..count { result[group] == marked.has(group) }

  var is_marked = List.filled(count, false)
  for group in marked { is_marked[group] = true }
  is_marked
}

// Any group below `count` can be marked.
pub spec fn Marks.covers(self, count: Int) -> Bool {
  if self is :flags(is_marked) { count <= is_marked.size } else { true }
}
