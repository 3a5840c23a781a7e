import sim
import tasks
import ./caller { OutOfTime, fails_if }

test "borrowed lines are narrowed down, in their original order" {
  var minimiser = Minimiser.new("open\nread\nseek\nclose\nstat\nflush".lines())
  while minimiser.proposal() is some(calls) {
    minimiser.report(fails_if(calls.has("flush") and calls.has("read")))
  }

  expect minimiser.is_finished()
  expect minimiser.current() == ["read", "flush"]
  expect minimiser.current_positions() == [1, 5]
}

test "a proposal waits for its verdict, and only a failure is adopted" {
  var minimiser = Minimiser<Text>.new(["a", "b", "c", "d"])
  expect minimiser.proposal() == some(["a", "b"])
  expect minimiser.proposal() == some(["a", "b"])

  minimiser.report(each(Verdict.passed, :unresolved))
  expect minimiser.current() == ["a", "b", "c", "d"]
  expect minimiser.proposal() == some(["c", "d"])

  minimiser.report(:failed)
  expect minimiser.current() == ["c", "d"] and not minimiser.is_finished()
}

test "equal items are separate changes" {
  var minimiser = Minimiser<Int>.new([7, 7, 7, 7, 7])
  while minimiser.proposal() is some(sevens) { minimiser.report(fails_if(sevens.size >= 2)) }
  expect minimiser.current() == [7, 7]
}

unique type Fixture { is_broken: Bool }

test "items that can't be copied are reached by position" {
  var minimiser = Minimiser.new(List.filled_by(6, at => Fixture { is_broken: at == 4 }))
  while minimiser.proposal_positions() is some(positions) {
    minimiser.report(fails_if(positions.any(at => minimiser.items[at].is_broken)))
  }

  expect minimiser.current_positions() == [4]
}

test "an empty list is finished from the start" {
  minimiser = Minimiser<Int>.new([])
  expect minimiser.is_finished() and minimiser.proposal() is none and minimiser.current() == []
}

test "a verdict with no proposal panics" {
  sim.allow_panics(1)
  expect tasks.isolated(() => {
    var minimiser = Minimiser<Int>.new([1])
    minimiser.report(:passed)
    minimiser.report(:failed)
  }) fails tasks.StopReport { .. }
}

test "progress counts what's left, and the trials so far" {
  var minimiser = Minimiser<Int>.new([1, 2, 3, 4])
  expect "{minimiser.progress()}" == "4 of 4 left after 0 trials"

  minimiser.report(:failed)
  expect "{minimiser.progress()}" == "2 of 4 left after 1 trial"

  minimiser.report(:unresolved)
  minimiser.report(:passed)
  expect minimiser.progress() == Progress { total: 4, remaining: 2, trials: 3, unresolved: 1 }
  expect "{minimiser.progress()}" == "2 of 4 left after 3 trials (1 unresolved)"
}

test "minimise gets past subsets that can't be judged" {
  // Each change only builds on top of the one before it.
  left = minimise(List.filled_by(50, change => change), changes => {
    if changes.last() is some(newest) and newest >= changes.size { return :unresolved }
    fails_if(changes.has(3))
  })

  expect left == [0, 1, 2, 3]
}

test "minimise stops at its judge's first failure" {
  var calls = 0
  expect minimise([1, 2, 3, 4], _ => {
    calls += 1
    if calls == 2 { fail OutOfTime {} }
    :passed
  }) fails OutOfTime {}

  expect calls == 2
}

// Each subset of five items has a verdict of its own, so a larger set may pass where a smaller
// fails.
test "for any repeatable judge, the result fails and needs each item" (verdicts: [Verdict; 31]) {
  left = minimise([1, 2, 4, 8, 16], bits => verdicts[bits.sum()])
  expect left.sum() == 31 or verdicts[left.sum()] is :failed
  expect left.all(bit => verdicts[left.sum() - bit] is not :failed)
}

data Question { subset: List<Int>, verdict: Verdict }

// Runs minimise on distinct items, and checks the spec's rules against what the judge was asked.
// The judge gives these verdicts in turn, and then passes everything.
fn questions_from_minimise(items: [Int], verdicts: [Verdict]) -> List<Question> {
  var questions = List<Question>(), last_failing = copy items
  left = minimise(items, subset => {
    expect subset == items.filter(item => subset.has(item))
    expect subset != items
    expect questions.all(earlier => earlier.subset != subset)

    verdict = verdicts.get(questions.size) else :passed
    if verdict is :failed { last_failing = copy subset }
    questions.push(Question { subset, verdict })
    verdict
  })

  expect left == last_failing
  expect questions.size <= items.size * items.size
  for dropped in left {
    rest = left.filter(item => item != dropped)
    expect questions.any(asked => asked.subset == rest and asked.verdict is not :failed)
  }

  questions
}

test "minimise asks about each subset once, with its items in their original order" {
  questions = questions_from_minimise([30, 10, 40, 20], [:passed, :unresolved, :failed])
  expect questions.map(asked => asked.subset)
    == [[30, 10], [40, 20], [30, 10, 40], [30, 40], [10, 40]]
}

test "minimise asks nothing about an empty list" { expect questions_from_minimise([], []) == [] }

type ShortList = List<Int> where it.size <= 40

test "minimise keeps the rules for any verdicts" (items: ShortList, verdicts: List<Verdict>) {
  _ = questions_from_minimise(Set.of(items).keys(), verdicts)
}

test "minimise asks just what a Minimiser would" (items: ShortList, verdicts: List<Verdict>) {
  var minimiser = Minimiser.new(items)
  left = minimise(items, subset => {
    expect minimiser.proposal() is some(proposal) and proposal == subset

    verdict = verdicts.get(minimiser.progress().trials) else :passed
    minimiser.report(verdict)
    verdict
  })

  expect minimiser.is_finished() and left == minimiser.current()
}

type Digit = Int where 0 <= it <= 9

// The claims on a lone culprit know it by its position, so they don't cover one that has copies.
test "a culprit with copies is found as quickly as a lone one" (items: [Digit; 32]) {
  culprit = items[31]
  var trials = 0
  left = minimise(items, subset => {
    trials += 1
    fails_if(subset.has(culprit))
  })

  expect left == [culprit] and trials <= 2 * 5 + 1
}

// The edits go to each of the files in turn, and only apply on top of the file's earlier ones.
fn try_history(edits: [Int], files: Int, culprit: Int) -> Verdict {
  var applied = List.filled(files, 0)
  for number in edits {
    if number / files != applied[number % files] { return :unresolved }
    applied[number % files] += 1
  }

  fails_if(edits.has(culprit))
}

// The proved limit of n² would allow 90,000 here.
test "a history that's listed oldest first takes linearly many trials" {
  files = each(1, 2, 3, 7)
  culprit = each(0, 150, 298, 299)
  history = List<Int>.filled_by(300, number => number)
  var trials = 0
  left = minimise(history, edits => {
    trials += 1
    try_history(edits, files, culprit)
  })

  expect left == history.filter(number => number <= culprit and number % files == culprit % files)
  expect trials <= 3 * history.size
}
