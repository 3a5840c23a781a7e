// Sets of positions in a list, each held in ascending order with no repeats. A set of groups is
// held in the same way, so it uses these too.

part proofs/positions

// Returns every position, or every group.
pub fn all_below(limit: Size) -> List<Size> {
  claim is_full_list(result, limit) and every number in 0..limit { result.has(number) }

  List<Size>.filled_by(limit, number => number)
}

// Returns the items in ascending order, without repeats. It compares them, so it can sort pairs,
// and its cost doesn't depend on the full list's size.
pub fn sorted_set<T: Ordered + Equal>(take items: List<T>) -> List<T> {
  claim result.strictly_sorted((a, b) => a < b)
  claim every item in result { (old items).has(item) }
  claim every item in old items { result.has(item) }

  items.sort()
  items.dedup()
  items
}

// Does the same for positions or groups, in linear time, by setting a flag for each. That suits a
// hunch, which may name most of a long list in any order.
pub fn sorted_set_below(numbers: [Int], limit: Size) -> List<Size> {
  proved require every number in numbers { 0 <= number < limit }
  claim is_in_order(result, limit) and result.size <= limit
  claim every number in result { numbers.has(number) }
  claim every number in numbers { result.has(number) }

  var is_given = List.filled(limit, false)
  for at, number in numbers {
    invariant every other in 0..limit { is_given[other] == numbers[..at].has(other) }

    is_given[number] = true
  }

  all_below(limit).filter(number => is_given[number])
}

// The rest of this file defines terms for the claims.

// These are positions in a list of `total` items, in their original order and with none repeated.
pub spec fn is_in_order(positions: [Size], total: Int) -> Bool {
  every j in 0..positions.size {
    positions[j] < total and every i in 0..j { positions[i] < positions[j] }
  }
}

pub spec fn is_full_list(positions: [Size], total: Int) -> Bool {
  positions.size == total and every i in 0..total { positions[i] == i }
}

pub spec fn are_below(numbers: [Size], limit: Int) -> Bool {
  every number in numbers { number < limit }
}

pub spec fn is_inside(subset: [Size], set: [Size]) -> Bool {
  subset.size <= set.size and every position in subset { set.has(position) }
}
