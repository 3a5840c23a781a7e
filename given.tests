test "a position outside the list is refused, and the first one is named" {
  outside = each(5, 6, -1, Int.max_value(), Int.min_value())
  refusal = NoSuchPosition { position: outside, list_size: 5 }
  expect check_needs([(0, 4), (1, outside)], 5) fails problem and problem == refusal
  expect check_needs([(outside, 9)], 5) fails problem and problem == refusal
  expect check_positions([4, outside, 9], 5) fails problem and problem == refusal
  expect check_positions([0], 0) fails NoSuchPosition { position: 0, list_size: 0 }
  expect "{refusal}" == "there's no position {outside} in a list of size 5"
}
