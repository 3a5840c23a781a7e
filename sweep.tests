// Lists the chunks that are offered, if just the ones at these turns are dropped.
fn chunks(first_size: Size, drops: [Int]) -> Text {
  var size = first_size, next = Sweep.first(first_size), offered = List<Text>()
  while next is some(sweep) {
    chunk = sweep.chunk()
    was_dropped = drops.has(offered.size)
    offered.push("{chunk.start}..{chunk.end}")
    if was_dropped { size -= chunk.end - chunk.start }
    next = sweep.next(size, was_dropped)
  }

  offered.join(" ")
}

test "chunks run from the back, and halve down to single items" {
  expect chunks(0, []) == ""
  expect chunks(1, []) == "0..1"
  expect chunks(4, []) == "2..4 0..2 3..4 2..3 1..2 0..1"
  expect chunks(5, []) == "2..5 0..2 3..5 1..3 0..1 4..5 3..4 2..3 1..2 0..1"
}

test "the sweep of single items is repeated after it drops one" {
  expect chunks(3, [3]) == "1..3 0..1 2..3 1..2 0..1 1..2 0..1"
}

test "a set that has shrunk a lot is split in half at once" {
  expect chunks(9, [0]) == "4..9 0..4 2..4 0..2 3..4 2..3 1..2 0..1"
}

test "nothing is offered once everything has been dropped" {
  expect chunks(4, [0, 1]) == "2..4 0..2"
}
