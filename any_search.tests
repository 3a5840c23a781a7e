import ./model { Model }

test "suspects are put in order, without repeats" {
  expect AnySearch.new(6, [], []).subset_for([4, 1, 3, 4]) == [1, 3, 4]
}

test "suspects bring the kept changes, and all that either need" {
  search = AnySearch.new(8, [(5, 2), (2, 7), (0, 3), (6, 5)], [0])
  expect search.subset_for([5]) == [0, 2, 3, 5, 7]
}

test "the needs are checked before the kept positions" {
  outside = each(5, 6, -1, Int.max_value(), Int.min_value())
  expect AnySearch.new(5, [(0, 4), (1, outside)], [9]) fails problem
    and problem == NoSuchPosition { position: outside, list_size: 5 }
}

test "a suspect outside the list is refused, and the first one is named" {
  search = AnySearch.new(5, [], each(List<Int>(), [0]))
  outside = each(5, -1, Int.max_value(), Int.min_value())
  expect search.subset_for([4, outside, 9]) fails problem
    and problem == NoSuchPosition { position: outside, list_size: 5 }
}

type SmallSize = Int where 1 <= it <= 20
type Needs = List<(u8, u8)> where it.size <= 24
type Few = List<u8> where it.size <= 3

test "the suspects' subset is the model's" (size: SmallSize, needs: Needs, kept: Few, picks: Few) {
  model = each(Model.from_any(size, needs, kept), Model { size })
  suspects = picks.map(pick => Int(pick) % size)
  expect AnySearch.new(size, model.needs, model.kept).subset_for(suspects)
    == model.with_all_needed(model.kept + suspects)
}
