// A slow, plain model of needs, kept changes and hunches, in the tickets' words. It shares no code
// with the package.

pub data Model { size: Size, needs: List<(Int, Int)> = [], kept: List<Int> = [] }

// Makes a model from generated numbers, by bringing them into the list's range.
pub fn Model.from_any(size: Size, needs: [(u8, u8)], kept: [u8]) -> Model {
  if size == 0 { return Model { size } }
  Model {
    size,
    needs: needs.map(((needer, needed)) => (Int(needer) % size, Int(needed) % size)),
    kept: kept.map(position => Int(position) % size),
  }
}

pub fn Model.full_list(self) -> List<Size> { List<Size>.filled_by(@size, position => position) }

// Returns these changes and all that they need, directly or through others.
pub fn Model.with_all_needed(self, changes: [Int]) -> List<Size> {
  var found = copy changes
  while @needs.first_where(need => found.has(need.0) and not found.has(need.1)) is some(need) {
    found.push(need.1)
  }

  @full_list().filter(position => found.has(position))
}

// Returns the first proposal for these suspects, or none if it's as if there were no hunch.
pub fn Model.subset_for(self, suspects: [Int]) -> List<Size>? {
  subset = @with_all_needed(@kept + suspects)
  if suspects.is_empty() or subset == @full_list() { none } else { subset }
}

// Whether the subset has all the kept changes, and everything that its changes need.
pub fn Model.allows(self, subset: [Size]) -> Bool {
  changes = subset.map(position => Int(position))
  @kept.all(position => changes.has(position))
    and @needs.all(((needer, needed)) => changes.has(needed) or not changes.has(needer))
}

pub fn Model.group_of(self, change: Size) -> List<Size> {
  @with_all_needed([change]).filter(other => @with_all_needed([other]).has(change))
}

// Returns the set without the change's group, or none if that group isn't free in it.
pub fn Model.without_group(self, change: Size, set: [Size]) -> List<Size>? {
  group = @group_of(change)
  rest = set.filter(position => not group.has(position))
  if @allows(rest) { rest } else { none }
}

pub fn Model.free_in(self, set: [Size]) -> List<Size> {
  set.filter(change => @without_group(change, set) is not none)
}

// The most trials that one culprit may take, which is 2 * ceil(log2 size) + 3.
pub fn Model.culprit_limit(self) -> Int { 2 * halvings(@size) + 3 }

// The most that it may take with one missed need, in a list of two or more.
pub fn Model.missed_need_limit(self) -> Int { 6 * halvings(@size) }

// The number of times that a list of this size can be halved, rounding up, before one item is left.
pub fn halvings(size: Size) -> Int {
  var count = 0
  while (1 << count) < size { count += 1 }
  count
}
