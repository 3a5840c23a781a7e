// Needs and kept changes, as a user of the package sees them.
import random
import ./caller { OutOfTime, driven, fails_if, numbers }
import ./checks { subsets_proposed }
import ./minimiser { Minimiser, Need, NoSuchPosition, Progress, Verdict, minimise_with_needs }

test "no trial is spent on a subset that lacks what it needs" {
  edits: List<Text> = ["fix typo", "add cache", "rename", "use cache", "reuse keys", "tidy"]
  var search = Minimiser.with_needs(edits, needs: [(3, 1)])
  expect search.free_positions() == [0, 2, 3, 4, 5]

  while search.proposal_positions() is some(subset) {
    is_broken = subset.has(3) and not subset.has(1)
    search.report(if is_broken { :unresolved } else { fails_if(subset.has(3) and subset.has(4)) })
  }

  expect search.current() == ["add cache", "use cache", "reuse keys"]
  expect search.progress().unresolved == 0
  expect search.free_positions() == [3, 4] and search.free() == ["use cache", "reuse keys"]
}

test "pairs that only build together are dropped together" {
  needs = numbers(40).flat_map(i => [(i, i + 100), (i + 100, i)])
  (search, _) = driven(200, subset => fails_if(subset.has(7)), needs)
  expect search.current() == [7, 107] and search.free() == [7, 107]
  expect search.progress().trials <= 19
}

test "a header stays, and records of three lines stay whole" {
  needs = numbers(301)[1..].map(line => (line, if line % 3 == 0 { line - 2 } else { line + 1 }))
  (search, _) = driven(301, subset => fails_if(subset.has(125)), needs, [0])
  expect search.current() == [0, 124, 125, 126] and search.free() == [124, 125, 126]
  expect search.progress() is Progress { total: 301, remaining: 4, trials: 0..=21, unresolved: 0 }
}

test "a history that's newest first is cheap once its needs are given" {
  needs = numbers(998).map(i => (i, i + 2))
  (search, _) = driven(1000, subset => fails_if(subset.has(400)), needs)
  expect search.current() == numbers(300).map(i => 400 + 2 * i) and search.free() == [400]
  expect search.progress().trials <= 23
}

test "a change is tried for itself once what needed it has gone" {
  (search, seen) = driven(8, subset => fails_if(subset.has(0) and subset.has(4)), [(5, 0)])
  expect search.current() == [0, 4] and search.free() == [0, 4]
  expect seen.count(subset => subset == [0]) == 1 and seen.count(subset => subset == [4]) == 1
}

test "a kept change stays even if every subset fails" {
  (search, seen) = driven(3, _ => :failed, kept: [0])
  expect seen.all(subset => not subset.is_empty())
  expect search.current() == [0] and search.free() == []
}

test "a list with no free group is finished from the start" {
  search = Minimiser.with_needs(numbers(3), needs: [(0, 2), (2, 1)], kept: [0])
  expect search.is_finished() and search.proposal() is none and search.current() == [0, 1, 2]
  expect search.progress() == Progress { total: 3, remaining: 3, trials: 0, unresolved: 0 }
}

test "a position outside the list is refused" {
  need = each((1, 5), (5, 1), (5, 5))
  expect Minimiser.with_needs(numbers(5), needs: [need]) fails NoSuchPosition { position: 5, .. }
  expect Minimiser.with_needs(numbers(5), kept: [5]) fails NoSuchPosition { position: 5, .. }
  expect Minimiser.with_needs(numbers(5), [(-1, -1)]) fails NoSuchPosition { position: -1, .. }
}

test "a refusal names the first outside position as it was given" {
  (needs, kept): (List<Need>, List<Int>) = each(([(4, 9), (0, 7)], [5]), ([(1, 0)], [9, -1, 5]))
  expect Minimiser.with_needs(numbers(5), needs, kept) fails NoSuchPosition { position: 9, .. }
}

test "a whole search refuses a position outside the list, and never calls its judge" {
  (needs, kept): (List<Need>, List<Int>) = each(([(1, 5)], []), ([(5, 1)], []), ([], [5]))
  var calls = 0
  expect minimise_with_needs(numbers(5), _ => {
    calls += 1
    :passed
  }, needs, kept) fails NoSuchPosition { position: 5, list_size: 5 }

  expect calls == 0
}

test "a whole search stops at its judge's first failure" {
  var calls = 0
  expect minimise_with_needs(
    numbers(8),
    _ => {
      calls += 1
      if calls == 2 { fail OutOfTime {} }
      :passed
    },
    kept: [0],
  ) fails OutOfTime {}

  expect calls == 2
}

test "a chain of 100,000 changes takes logarithmically many trials" {
  needs = numbers(100_000).flat_map(i => [(i, i - 1), (i, i - 2)]).filter(need => need.1 >= 0)
  (search, _) = driven(100_000, subset => fails_if(subset.has(61_803)), needs)
  expect search.current() == numbers(61_804) and search.free() == [61_803]
  expect search.progress().trials <= 37
}

test "a repeated need, or a change that needs itself, is accepted" {
  (search, _) = driven(5, subset => fails_if(subset.has(3)), [(2, 2), (3, 1), (3, 1)])
  expect search.current() == [1, 3]
}

type SmallSize = Int where 1 <= it <= 20

test "the same needs blame the same change, however they're listed" {
  needs: List<Need> =
    each([(0, 2), (0, 1)], [(0, 2), (0, 1), (0, 2)], [(2, 2), (0, 2), (0, 1), (0, 1)])

  (usual, usual_seen) = driven(3, blame_1_or_2, [(0, 1), (0, 2)])
  (search, seen) = driven(3, blame_1_or_2, needs)
  expect usual.current() == [1] or usual.current() == [2]
  expect search.current() == usual.current() and seen == usual_seen
}

fn blame_1_or_2(subset: [Int]) -> Verdict { fails_if(subset.has(1) or subset.has(2)) }

test "repeated needs, and changes that need themselves, make no difference" (
  size: SmallSize,
  pairs: List<(u8, u8)>,
  verdicts: List<Verdict>,
) {
  needs = pairs.first_items(size).map(pair => (Int(pair.0) % size, Int(pair.1) % size))
  padded = numbers(size).map(i => (i, i)) + needs + needs.reversed()
  expect subsets_proposed(Minimiser.with_needs(numbers(size), padded), verdicts)
    == subsets_proposed(Minimiser.with_needs(numbers(size), needs), verdicts)
}

// Returns one to three copies of each item, in any order.
fn restated<T: Copy>(items: [T], edit rng: random.Rng) -> List<T> {
  var copies = items.flat_map(item => List.filled(1 + rng.below(3), item))
  rng.shuffle(edit copies)
  copies
}

test "the order and repeats of needs and kept positions make no difference" (
  size: SmallSize,
  seed: u32,
  verdicts: List<Verdict>,
) {
  var rng = random.new(seed)
  needs = List<Need>.filled_by(rng.below(2 * size), _ => (rng.below(size), rng.below(size)))
  kept = List<Int>.filled_by(rng.below(3), _ => rng.below(size))
  hunch = List<Int>.filled_by(rng.below(3), _ => rng.below(size))
  usual = Minimiser.with_needs(numbers(size), needs, kept, hunch)
  (other_needs, other_kept) = (restated(needs, edit rng), restated(kept, edit rng))
  other = Minimiser.with_needs(numbers(size), other_needs, other_kept, hunch)
  expect subsets_proposed(other, verdicts) == subsets_proposed(usual, verdicts)
}

test "with no needs and nothing kept, the search is the plain one" (
  size: SmallSize,
  verdicts: List<Verdict>,
) {
  expect subsets_proposed(Minimiser.with_needs(numbers(size)), verdicts)
    == subsets_proposed(Minimiser.new(numbers(size)), verdicts)
}

test "with no needs, all of the current set is free" {
  var search = Minimiser.new(numbers(4))
  search.report(:failed)
  expect search.free() == [0, 1] and search.free_positions() == [0, 1]
}

test "a whole search asks just what a Minimiser would" (
  size: SmallSize,
  pairs: List<(u8, u8)>,
  verdicts: List<Verdict>,
) {
  needs = pairs.first_items(size).map(pair => (Int(pair.0) % size, Int(pair.1) % size))
  var left = copy verdicts
  _ = driven(size, _ => left.pop() else :passed, needs)
}

test "a list that's one circle is only tried without all of it" {
  circle: List<Need> = [(0, 1), (1, 2), (2, 3), (3, 0)]
  (stayed, seen) = driven(4, _ => :passed, circle)
  expect seen == [[]] and stayed.current() == [0, 1, 2, 3] and stayed.free() == [0, 1, 2, 3]

  (emptied, seen_if_failed) = driven(4, _ => :failed, circle)
  expect seen_if_failed == [[]] and emptied.current() == []
  expect "{emptied.progress()}" == "0 of 4 left after 1 trial"
}

test "a kept change keeps its whole group" {
  (search, seen) = driven(6, subset => fails_if(subset.has(2)), [(1, 4), (4, 1)], [4])
  expect seen == [[0, 1, 2, 4], [1, 4], [0, 1, 4], [1, 2, 4]]
  expect search.current() == [1, 2, 4] and search.free() == [2]
}

test "the whole list is left if no subset can be judged" {
  (search, _) = driven(5, _ => :unresolved, [(3, 1)], [0])
  expect search.current() == [0, 1, 2, 3, 4] and search.free() == [2, 3, 4]
  expect "{search.progress()}" == "5 of 5 left after 4 trials (4 unresolved)"
}

test "a culprit that a kept change needs leaves nothing free" {
  (search, seen) = driven(8, subset => fails_if(subset.has(2)), [(6, 2)], [6])
  expect seen == [[0, 1, 2, 3, 6], [2, 6]]
  expect search.current() == [2, 6] and search.free() == []
}

test "an empty list has no change that could need itself" {
  expect Minimiser.with_needs(numbers(0), [(0, 0)]) fails NoSuchPosition { position: 0, .. }
}
