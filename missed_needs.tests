// Needs that the caller didn't give, as a user of the package sees them.
import random
import ./caller { driven, fails_if, numbers }
import ./minimiser { Minimiser, Need, Verdict }
import ./model { Model }

// Each change after the first needs the one before, up to but not including `end`.
fn chain(first: Size, end: Size) -> List<Need> { numbers(end)[first + 1..].map(i => (i, i - 1)) }

// A subset that breaks a missed need can't be judged. Any other fails if it has every culprit.
fn verdict_on(subset: [Int], culprits: [Int], missed: [Need]) -> Verdict {
  if missed.any(need => subset.has(need.0) and not subset.has(need.1)) { return :unresolved }
  fails_if(culprits.all(culprit => subset.has(culprit)))
}

test "a chain that a missed need held goes in logarithmically many trials" {
  (search, seen) = driven(1000, subset => verdict_on(subset, [500], [(0, 999)]), chain(500, 1000))
  expect search.current() == [500]
  expect seen.size <= 60

  (_, seen_if_passed) = driven(
    1000,
    subset => fails_if(verdict_on(subset, [500], [(0, 999)]) is :failed),
    chain(500, 1000),
  )

  expect seen_if_passed == seen
}

test "a missed need inside a hunch that fails costs the trials for the hunch's size" {
  (search, seen) =
    driven(1000, subset => verdict_on(subset, [500], [(0, 999)]), chain(500, 1000), hunch: [0, 999])

  expect seen[0] == numbers(1000).filter(i => i == 0 or i >= 500) and search.current() == [500]
  expect seen.size <= 55
}

test "a culprit partway along a chain that a missed need held is found by halving" {
  (search, seen) =
    driven(1000, subset => verdict_on(subset, [600], [(0, 999)]), chain(500, 1000), kept: [1])

  expect search.current() == numbers(601).filter(i => i == 1 or i >= 500) and search.free() == [600]
  expect seen.size <= 60
}

test "a missed need between two of four chains costs logarithmically many trials" {
  needs = numbers(4).flat_map(i => chain(250 * i, 250 * (i + 1)))
  (search, seen) = driven(1000, subset => verdict_on(subset, [260], [(10, 990)]), needs)
  expect search.current() == numbers(261)[250..]
  expect seen.size <= 60
}

test "what a culprit's missed need is for stays, with all that it needs" {
  (search, _) = driven(8, subset => verdict_on(subset, [2], [(2, 6)]), [(6, 5)])
  expect search.current() == [2, 5, 6] and search.progress().trials == 9
}

// Draws up to four long chains, which follow each other or are interleaved, with a few other needs
// and kept changes. The list may be oldest first, newest first or shuffled.
fn draw_model(edit rng: random.Rng) -> Model {
  size = 2 + rng.below(1500)
  if rng.below(5) == 0 { return Model { size } }

  var order = numbers(size)
  match rng.below(3) {
    0 => order.reverse()
    1 => rng.shuffle(edit order)
    else => {}
  }

  count = 1 + rng.below(4)
  var needs = if rng.below(2) == 0 {
    chain(0, size).filter(need => need.0 % size.ceil_div(count) != 0)
  } else {
    numbers(size).filter(i => i >= count).map(i => (i, i - count))
  }

  for _ in 0..rng.below(3) { needs.push((rng.below(size), rng.below(size))) }
  Model {
    size,
    needs: needs.map(need => (order[need.0], order[need.1])),
    kept: List<Int>.filled_by(rng.below(2), _ => rng.below(size)),
  }
}

fn trials_taken(model: Model, culprits: [Int], missed: [Need], hunch: [Int] = []) -> Int {
  var search = Minimiser.with_needs(numbers(model.size), model.needs, model.kept, hunch)
  while search.proposal() is some(subset) { search.report(verdict_on(subset, culprits, missed)) }
  search.progress().trials
}

test "one culprit with one missed need takes logarithmically many trials" (seed: u32) {
  var rng = random.new(seed)
  model = draw_model(edit rng)
  culprit = rng.below(model.size)
  missed: Need = (rng.below(model.size), rng.below(model.size))
  expect trials_taken(model, [culprit], [missed]) <= model.missed_need_limit()

  // A hunch may add one, and once it has failed, the limit is that for its subset.
  hunch = [culprit, missed.0, missed.1, rng.below(model.size)].filter(_ => rng.below(4) > 0)
  search = Minimiser.with_needs(numbers(model.size), model.needs, model.kept, hunch)
  first = search.proposal() else return
  has_failed = not hunch.is_empty()
    and hunch.all(suspect => first.has(suspect))
    and verdict_on(first, [culprit], [missed]) is :failed
  searched = if has_failed and first.size >= 2 { Model { size: first.size } } else { model }
  expect trials_taken(model, [culprit], [missed], hunch) <= 1 + searched.missed_need_limit()
}

type SmallSize = Int where 2 <= it <= 8
type Needs = List<(u8, u8)> where it.size <= 8
type Kept = List<u8> where it.size <= 1

// The limit leaves the least room on short lists.
test "every culprit and missed need in a short list keeps to the limit" (
  size: SmallSize,
  needs: Needs,
  kept: Kept,
) {
  model = Model.from_any(size, needs, kept)
  for missed in numbers(size).flat_map(needer => numbers(size).map(needed => (needer, needed))) {
    for culprit in 0..size {
      expect trials_taken(model, [culprit], [missed]) <= model.missed_need_limit()
    }
  }
}

// No limit is promised here. This one is far below a trial for each change of a long chain.
test "a long chain goes in few trials with several culprits and missed needs too" (seed: u32) {
  var rng = random.new(seed)
  model = draw_model(edit rng)
  culprits = List<Int>.filled_by(1 + rng.below(3), _ => rng.below(model.size))
  missed =
    List<Need>.filled_by(1 + rng.below(3), _ => (rng.below(model.size), rng.below(model.size)))
  expect trials_taken(model, culprits, missed)
    <= max(culprits.size, missed.size) * model.missed_need_limit()
}
