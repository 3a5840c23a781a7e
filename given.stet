// Checks the positions that the caller gives, in its needs, its kept changes and its hunch.

// The change at the first position needs the one at the second.
pub type Need = (Int, Int)

// A need, a kept position or a hunch names a change that isn't in the list.
pub data NoSuchPosition { position: Int, list_size: Size }

NoSuchPosition is Shown {
  fn text(self) -> LogLine {
    "there's no position {@position} in a list of size {@list_size}"
  }
}

pub fn check_needs(needs: [Need], size: Size) fails NoSuchPosition {
  claim succeeds == are_needs_inside(needs, size)
  claim if fails problem { is_bad_need(problem, needs, size) }

  for (needer, needed) in needs {
    check_position(needer, size)
    check_position(needed, size)
  }
}

pub fn check_positions(positions: [Int], size: Size) fails NoSuchPosition {
  claim succeeds == are_positions_inside(positions, size)
  claim if fails problem { is_bad_position(problem, positions, size) }

  for position in positions { check_position(position, size) }
}

fn check_position(position: Int, list_size: Size) fails NoSuchPosition {
  if not 0 <= position < list_size { fail NoSuchPosition { position, list_size } }
}

// The rest of this file defines terms for the claims.

pub spec fn are_all_inside(needs: [Need], positions: [Int], size: Int) -> Bool {
  are_needs_inside(needs, size) and are_positions_inside(positions, size)
}

pub spec fn are_needs_inside(needs: [Need], size: Int) -> Bool {
  every need in needs { 0 <= need.0 < size and 0 <= need.1 < size }
}

pub spec fn are_positions_inside(positions: [Int], size: Int) -> Bool {
  every position in positions { 0 <= position < size }
}

// The failure names a position that was given, and that's outside the list.
pub spec fn is_outside(
  problem: NoSuchPosition,
  needs: [Need],
  positions: [Int],
  size: Int,
) -> Bool {
  is_bad_need(problem, needs, size) or is_bad_position(problem, positions, size)
}

spec fn is_bad_need(problem: NoSuchPosition, needs: [Need], size: Int) -> Bool {
  position = problem.position
  problem.list_size == size
    and not 0 <= position < size
    and any need in needs { need.0 == position or need.1 == position }
}

pub spec fn is_bad_position(problem: NoSuchPosition, positions: [Int], size: Int) -> Bool {
  problem.list_size == size and not 0 <= problem.position < size and positions.has(problem.position)
}
