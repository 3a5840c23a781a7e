import ./given { Need }

// Lists the chunks that are offered, if each is dropped unless it has one of the culprits. Changes
// only need earlier ones here, so a group's number is its position.
fn chunks(size: Size, needs: [Need], kept: [Int], culprits: [Size]) -> Text {
  groups = Groups.find(size, needs, kept)
  var left = List<Size>.filled_by(size, group => group), offered = List<Text>()
  var next = GroupSweep.first(groups, left)
  while next is some(sweep) {
    chunk = sweep.chunk()
    offered.push(chunk.map(group => "{group}").join(""))
    was_dropped = not culprits.any(culprit => chunk.has(culprit))
    if was_dropped { left.retain(group => not chunk.has(group)) }
    next = sweep.next(groups, left, was_dropped)
  }

  offered.join(" ")
}

test "a chunk that has to stay is bisected, and a sweep that drops something is repeated" {
  expect chunks(8, [], [], [6]) == "4567 67 7 6 45 0123 6"
}

test "chunks shrink to single groups while those have to stay" {
  expect chunks(8, [], [], [0, 1, 2, 3, 4, 5, 6, 7]) == "4567 67 7 56 6 5 4 3 2 1 0"
}

test "a group that stays takes all that it needs out of the sweep" {
  expect chunks(8, [(7, 5), (5, 3), (3, 1)], [], [7]) == "4567 67 7 46 02 7"
}

test "kept groups, and all that they need, are never offered" {
  expect chunks(6, [(4, 1)], [4], []) == "35 02"
  expect chunks(3, [(2, 1), (1, 0)], [2], []) == ""
  expect chunks(0, [], [], []) == ""
}
