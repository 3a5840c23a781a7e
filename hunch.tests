// Hunches, as a user of the package sees them.
import ./caller { OutOfTime, driven, fails_if, numbers }
import ./minimiser { Minimiser, Need, NoSuchPosition, Progress, Verdict, minimise_with_needs }

test "a hunch is tried first, and becomes the current set if it fails" {
  edits: List<Text> = ["fix typo", "add cache", "rename", "use cache", "reuse keys", "tidy"]
  var search = Minimiser.with_needs(edits, hunch: [4, 1, 3, 4])
  expect search.proposal() == some(["add cache", "use cache", "reuse keys"])
  expect "{search.progress()}" == "6 of 6 left after 0 trials" and search.current() == edits

  search.report(:failed)
  expect "{search.progress()}" == "3 of 6 left after 1 trial"
  expect search.current_positions() == [1, 3, 4] and search.free_positions() == [1, 3, 4]

  while search.proposal_positions() is some(subset) {
    search.report(fails_if(subset.has(3) and subset.has(4)))
  }

  expect search.current() == ["use cache", "reuse keys"] and search.current_positions() == [3, 4]
}

test "a good hunch costs the trials for a list of its own size" {
  (search, seen) = driven(1000, subset => fails_if(subset.has(617)), hunch: numbers(618)[610..])
  expect search.current() == [617]
  expect search.progress() is Progress { total: 1000, remaining: 1, trials: 0..=8, unresolved: 0 }
  expect seen.all(subset => subset.all(change => 610 <= change <= 617))
}

test "a hunch that fails may leave more than no hunch" {
  (hunch, left): (List<Int>, List<Int>) = each(([], [0]), ([1, 2, 3], [1, 2, 3]))
  (search, _) = driven(
    6,
    subset => fails_if(subset.has(0) or [1, 2, 3].all(change => subset.has(change))),
    hunch: hunch,
  )

  expect search.current() == left
}

test "a wrong hunch leaves the full list as the current set" {
  var search = Minimiser.with_needs(numbers(1000), hunch: [3, 500])
  expect search.proposal() == some([3, 500])

  search.report(each(Verdict.passed, :unresolved))
  expect search.current() == numbers(1000) and search.progress().trials == 1
}

test "a wrong hunch costs one trial, and is followed by the usual proposals" {
  (_, usual) = driven(1000, subset => fails_if(subset.has(617)))
  expect usual.size == 16

  (first, ending) = each((Verdict.passed, ""), (:unresolved, " (1 unresolved)"))
  (search, seen) = driven(
    1000,
    subset => if subset == [3, 500] { first } else { fails_if(subset.has(617)) },
    hunch: [3, 500],
  )

  expect seen[0] == [3, 500] and seen[1..] == usual and search.current() == [617]
  expect "{search.progress()}" == "1 of 1000 left after 17 trials{ending}"
}

test "a hunch brings the kept changes and all that it needs, and those can still be dropped" {
  (search, seen) = driven(8, subset => fails_if(subset.has(2)), [(5, 2), (2, 7)], [0], hunch: [5])
  expect seen[0] == [0, 2, 5, 7]
  expect search.current() == [0, 2, 7] and search.free() == [2]
}

test "a wrong hunch costs one trial with needs too" {
  needs = numbers(40).flat_map(i => [(i, i + 100), (i + 100, i)])
  (_, usual) = driven(200, subset => fails_if(subset.has(7)), needs)
  (search, seen) = driven(200, subset => fails_if(subset.has(7)), needs, hunch: [30])
  expect seen[0] == [30, 130] and seen[1..] == usual
  expect search.current() == [7, 107] and search.progress().trials == usual.size + 1
}

test "a hunch that's empty, or comes to the whole list, is no hunch" {
  hunch = each(List<Int>(), [2])
  (_, usual) = driven(3, subset => fails_if(subset.has(1)), [(2, 1)], [0])
  (search, seen) = driven(3, subset => fails_if(subset.has(1)), [(2, 1)], [0], hunch)
  expect seen == usual and search.current() == [0, 1] and search.progress().trials == usual.size
}

test "a hunch outside the list is refused after the other positions, and before any trial" {
  (needs, kept, hunch, named): (List<Need>, List<Int>, List<Int>, Int) = each(
    ([], [], [5], 5),
    ([], [], [-1], -1),
    ([], [9], [5], 9),
    ([], [9], [-1], 9),
    ([(1, 7)], [], [5], 7),
    ([(1, 2)], [0], [4, 6, 5], 6),
  )

  refusal = NoSuchPosition { position: named, list_size: 5 }
  expect Minimiser.with_needs(numbers(5), needs, kept, hunch) fails problem and problem == refusal

  var calls = 0
  expect minimise_with_needs(numbers(5), _ => {
    calls += 1
    :passed
  }, needs, kept, hunch) fails problem and problem == refusal

  expect calls == 0
}

test "an empty list has nothing to suspect" {
  expect Minimiser.with_needs(numbers(0), hunch: [0]) fails NoSuchPosition { position: 0, .. }
}

test "a whole search stops if its judge fails on the hunch" {
  var calls = 0
  expect minimise_with_needs(
    numbers(8),
    _ => {
      calls += 1
      fail OutOfTime {}
    },
    hunch: [2],
  ) fails OutOfTime {}

  expect calls == 1
}

test "the empty subset is still tried after a hunch that fails" {
  (search, seen) = driven(5, _ => :failed, hunch: [3])
  expect seen == [[3], []] and search.current() == []
}

test "a hunch that has only one of two culprits is followed by the usual proposals" {
  (plain, usual) = driven(10, subset => fails_if(subset.has(2) and subset.has(7)))
  expect plain.current() == [2, 7] and usual.size == 15

  (search, seen) = driven(10, subset => fails_if(subset.has(2) and subset.has(7)), hunch: [2, 3])
  expect seen[0] == [2, 3] and seen[1..] == usual and search.current() == [2, 7]
}
