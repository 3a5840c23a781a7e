import ./any_search { AnySearch }
import ./caller { fails_if }
import ./checks { SeenTrial, run_checked, subsets_proposed, take_every_path }
import ./model { Model, halvings }

// A plain search takes at most n² trials, and its memory grows with the list and not with those.
fn run_plain(size: Size, judge: fn([Size]) -> Verdict) -> (List<Size>, List<SeenTrial>) {
  model = Model { size }
  run_checked(AnySearch.plain(PlainSearch.new(size)), model, model.full_list(), judge, running => {
    running is :plain(search)
      and search.trials <= size * size
      and search.tried.chunks.size <= 3 * size
  })
}

test "an empty list needs no trials" { expect run_plain(0, _ => :failed) == ([], []) }

test "a last item only stays if the empty subset doesn't fail" {
  expect run_plain(1, _ => :passed).0 == [0]
  expect run_plain(each(1, 2, 7), _ => :failed).0 == []
}

test "everything stays if no subset fails" {
  verdict = each(Verdict.passed, :unresolved)
  expect run_plain(5, _ => verdict).0 == [0, 1, 2, 3, 4]
}

test "culprits that only fail together are found, wherever they are" {
  for mask in 0..256 {
    culprits = List<Size>.filled_by(8, position => position).filter(at => ((mask >> at) & 1) == 1)
    expect run_plain(8, subset => fails_if(culprits.all(at => subset.has(at)))).0 == culprits
  }
}

type SmallSize = Int where 0 <= it <= 40

test "the rules hold for any verdicts" (size: SmallSize, verdicts: List<Verdict>) {
  var left = copy verdicts
  _ = run_plain(size, _ => left.pop() else :passed)
}

test "an unresolved trial steers the search as a pass does" (
  size: SmallSize,
  verdicts: List<Verdict>,
) {
  var resolved = verdicts.reversed().map(verdict => fails_if(verdict is :failed))
  (_, trials) = run_plain(size, _ => resolved.pop() else :passed)
  expect subsets_proposed(AnySearch.plain(PlainSearch.new(size)), verdicts)
    == trials.map(trial => trial.subset)
}

test "a search inside a subset goes as it would on a list of that size" (
  size: SmallSize,
  verdicts: List<Verdict>,
) {
  start = List<Size>.filled_by(size, at => 3 * at + 1)
  var left = verdicts.reversed()
  (_, trials) = run_plain(size, _ => left.pop() else :passed)
  expect subsets_proposed(AnySearch.plain(PlainSearch.inside(start, 3 * size)), verdicts)
    == trials.map(trial => trial.subset.map(at => start[at]))
}

test "the rules hold for every way that a short search can go" {
  size = each(0..=7)
  take_every_path(script => run_plain(size, _ => script.pop() else :passed).1)
}

test "a subset isn't proposed again after the set around it has shrunk" {
  (_, trials) = run_plain(4, subset => fails_if(subset.has(0) and subset.has(3)))
  expect trials.map(trial => trial.subset)
    == [[0, 1], [2, 3], [0, 1, 2], [0, 1, 3], [0, 3], [3], [0]]

  // Once 3 has gone, dropping 2 would give [0, 1] again.
  (_, others) = run_plain(4, subset => fails_if(subset.has(1) and subset.has(2)))
  expect others.map(trial => trial.subset) == [[0, 1], [2, 3], [0, 1, 2], [0, 2], [1, 2], [1], [2]]
}

fn trials_to_find(culprits: [Size], size: Size) -> Int {
  var search = PlainSearch.new(size)
  while search.proposal() is some(subset) {
    search.report(fails_if(culprits.all(culprit => subset.has(culprit))))
  }

  expect search.current == culprits
  search.trials
}

test "a lone culprit takes two trials for each halving, and one for the empty subset" {
  for size in 1..=130 {
    for culprit in 0..size {
      expect trials_to_find([culprit], size) <= 2 * halvings(size) + 1
    }
  }

  expect trials_to_find([each(0, 33_333, 50_000, 99_999)], 100_000) <= 35
}

test "a few culprits take logarithmically many trials each" {
  expect trials_to_find([17, 2500, 2501, 7000, 9999], 10_000) <= 5 * 2 * halvings(10_000)
}

// An odd item can only go once the odd ones before it have, so each sweep drops just one.
test "items that can only go from front to back take quadratically many trials" {
  (left, trials) = run_plain(40, subset => {
    missing = List<Size>.filled_by(40, position => position).filter(at => not subset.has(at))
    fails_if(missing == List<Size>.filled_by(missing.size, index => 2 * index + 1))
  })

  expect left == List<Size>.filled_by(20, index => 2 * index)
  expect 40 * 40 / 4 <= trials.size <= 40 * 40
}
