// How the sizes of sets of positions compare.

part of positions

// A set that only has another's items is no longer than that one.
pub proof fn is_no_longer(later: [Size], earlier: [Size], limit: Int) {
  require is_in_order(later, limit), is_in_order(earlier, limit)
  require every item in later { earlier.has(item) }
  claim later.size <= earlier.size

  pigeonhole(later, item => item, earlier)
}

// It's shorter if it also lacks one of them.
pub proof fn is_shorter(later: [Size], earlier: [Size], limit: Int, missing: Size) {
  decreases earlier.size
  require is_in_order(later, limit), is_in_order(earlier, limit)
  require every item in later { earlier.has(item) }
  claim if earlier.has(missing) and not later.has(missing) { later.size < earlier.size }

  if later.has(missing) { return }
  at = earlier.find(missing) else return
  is_no_longer(later, earlier.without(at), limit)
}

// A subset that's as long as the full list is the full list.
pub proof fn all_in_order_is_full(positions: [Size], total: Int) {
  decreases positions.size
  require is_in_order(positions, total), positions.size >= total >= 0
  claim is_full_list(positions, total)

  if positions.size > 0 {
    all_in_order_is_full(positions[..positions.size - 1], total - 1)
  }
}
