// How the sizes of sets of positions compare.

part of positions

// A list without one of its items is shorter.
pub proof fn is_shorter(later: [Size], earlier: [Size], limit: Int, missing: Size) {
  decreases earlier.size
  require is_in_order(later, limit), is_in_order(earlier, limit)
  require every item in later { earlier.has(item) }
  claim later.size <= earlier.size
  claim if earlier.has(missing) and not later.has(missing) { later.size < earlier.size }

  if later.size == 0 { return }
  is_shared = later[later.size - 1] == earlier[earlier.size - 1]
  is_shorter(
    if is_shared { later[..later.size - 1] } else { later },
    earlier[..earlier.size - 1],
    limit,
    missing,
  )
}

// A subset that's as long as the full list is the full list.
pub proof fn all_in_order_is_full(positions: [Size], total: Int) {
  decreases positions.size
  require is_in_order(positions, total), positions.size >= total >= 0
  claim is_full_list(positions, total)

  if positions.size > 0 {
    all_in_order_is_full(positions[..positions.size - 1], total - 1)
  }
}
