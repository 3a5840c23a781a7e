import ./caller { fails_if }
import ./model { halvings }

data SeenTrial { subset: List<Size>, verdict: Verdict }

// Runs a search to its end, and checks it against the spec's rules on the way. It keeps its own
// record of the trials, and uses none of the search's.
fn run_checked(size: Size, judge: fn([Size]) -> Verdict) -> (List<Size>, List<SeenTrial>) {
  var search = Search.new(size), trials = List<SeenTrial>()
  var last_failing = List<Size>.filled_by(size, position => position)
  expect search.current == last_failing

  while search.proposal() is some(subset) {
    expect not search.is_finished()
    expect subset.size < last_failing.size
    expect subset == last_failing.filter(position => subset.has(position))
    expect trials.all(trial => trial.subset != subset)

    verdict = judge(subset)
    search.report(verdict)
    if verdict is :failed { last_failing = subset }
    trials.push(SeenTrial { subset, verdict })
    expect search.current == last_failing
    expect search.trials == trials.size
    expect search.unresolved_trials == trials.count(trial => trial.verdict is :unresolved)

    // Its memory grows with the list, and not with the trials.
    expect search.needed.chunks.size <= 3 * size
  }

  expect search.is_finished() and trials.size <= size * size
  for dropped in last_failing {
    rest = last_failing.filter(position => position != dropped)
    expect trials.any(trial => trial.subset == rest and trial.verdict is not :failed)
  }

  (last_failing, trials)
}

test "an empty list needs no trials" { expect run_checked(0, _ => :failed) == ([], []) }

test "a last item is only kept if the empty subset doesn't fail" {
  expect run_checked(1, _ => :passed).0 == [0]
  expect run_checked(each(1, 2, 7), _ => :failed).0 == []
}

test "everything is kept if no subset fails" {
  verdict = each(Verdict.passed, :unresolved)
  expect run_checked(5, _ => verdict).0 == [0, 1, 2, 3, 4]
}

test "culprits that only fail together are found, wherever they are" {
  for mask in 0..256 {
    culprits = List<Size>.filled_by(8, position => position).filter(at => ((mask >> at) & 1) == 1)
    expect run_checked(8, subset => fails_if(culprits.all(at => subset.has(at)))).0 == culprits
  }
}

type SmallSize = Int where 0 <= it <= 40

test "the rules hold for any verdicts" (size: SmallSize, verdicts: List<Verdict>) {
  var left = copy verdicts
  _ = run_checked(size, _ => left.pop() else :passed)
}

fn subsets_proposed(size: Size, verdicts: [Verdict]) -> List<List<Size>> {
  var left = copy verdicts
  run_checked(size, _ => left.pop() else :passed).1.map(trial => trial.subset)
}

test "an unresolved trial steers the search as a pass does" (
  size: SmallSize,
  verdicts: List<Verdict>,
) {
  resolved = verdicts.map(verdict => fails_if(verdict is :failed))
  expect subsets_proposed(size, verdicts) == subsets_proposed(size, resolved)
}

test "a search inside a subset goes as it would on a list of that size" (
  size: SmallSize,
  verdicts: List<Verdict>,
) {
  start = List<Size>.filled_by(size, at => 3 * at + 1)
  var search = Search.inside(start, 3 * size), left = copy verdicts
  for subset in subsets_proposed(size, verdicts) {
    expect search.proposal() == some(subset.map(at => start[at]))
    search.report(left.pop() else :passed)
  }

  expect search.is_finished()
}

// Each run changes the last :passed of the run before to :failed, so every path is taken once.
test "the rules hold for every way that a short search can go" {
  size = each(0..=7)
  var script = List<Verdict>()
  loop {
    var left = script.reversed()
    script = run_checked(size, _ => left.pop() else :passed).1.map(trial => trial.verdict)
    last_pass = script.find_last_where(verdict => verdict is :passed) else break
    script.truncate(last_pass)
    script.push(:failed)
  }
}

test "a subset isn't proposed again after the set around it has shrunk" {
  (_, trials) = run_checked(4, subset => fails_if(subset.has(0) and subset.has(3)))
  expect trials.map(trial => trial.subset)
    == [[0, 1], [2, 3], [0, 1, 2], [0, 1, 3], [0, 3], [3], [0]]

  // Once 3 has gone, dropping 2 would give [0, 1] again.
  (_, others) = run_checked(4, subset => fails_if(subset.has(1) and subset.has(2)))
  expect others.map(trial => trial.subset) == [[0, 1], [2, 3], [0, 1, 2], [0, 2], [1, 2], [1], [2]]
}

fn trials_to_find(culprits: [Size], size: Size) -> Int {
  var search = Search.new(size)
  while search.proposal() is some(subset) {
    search.report(fails_if(culprits.all(culprit => subset.has(culprit))))
  }

  expect search.current == culprits
  search.trials
}

test "a lone culprit takes two trials for each halving, and one for the empty subset" {
  for size in 1..=130 {
    for culprit in 0..size {
      expect trials_to_find([culprit], size) <= 2 * halvings(size) + 1
    }
  }

  expect trials_to_find([each(0, 33_333, 50_000, 99_999)], 100_000) <= 35
}

test "a few culprits take logarithmically many trials each" {
  expect trials_to_find([17, 2500, 2501, 7000, 9999], 10_000) <= 5 * 2 * halvings(10_000)
}

// An odd item can only go once the odd ones before it have, so each sweep drops just one.
test "items that can only go from front to back take quadratically many trials" {
  (left, trials) = run_checked(40, subset => {
    missing = List<Size>.filled_by(40, position => position).filter(at => not subset.has(at))
    fails_if(missing == List<Size>.filled_by(missing.size, index => 2 * index + 1))
  })

  expect left == List<Size>.filled_by(20, index => 2 * index)
  expect 40 * 40 / 4 <= trials.size <= 40 * 40
}
