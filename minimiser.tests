import sim
import tasks

fn fails_if(condition: Bool) -> Verdict {
  if condition { :failed } else { :passed }
}

test "borrowed lines are narrowed down, in their original order" {
  var minimiser = Minimiser.new("open\nread\nseek\nclose\nstat\nflush".lines())
  while minimiser.proposal() is some(calls) {
    minimiser.report(fails_if(calls.has("flush") and calls.has("read")))
  }

  expect minimiser.is_finished()
  expect minimiser.current() == ["read", "flush"]
  expect minimiser.current_positions() == [1, 5]
}

test "a proposal waits for its verdict, and only a failure is adopted" {
  var minimiser = Minimiser<Text>.new(["a", "b", "c", "d"])
  expect minimiser.proposal() == some(["a", "b"])
  expect minimiser.proposal() == some(["a", "b"])

  minimiser.report(each(Verdict.passed, :unresolved))
  expect minimiser.current() == ["a", "b", "c", "d"]
  expect minimiser.proposal() == some(["c", "d"])

  minimiser.report(:failed)
  expect minimiser.current() == ["c", "d"] and not minimiser.is_finished()
}

test "equal items are separate changes" {
  var minimiser = Minimiser<Int>.new([7, 7, 7, 7, 7])
  while minimiser.proposal() is some(sevens) { minimiser.report(fails_if(sevens.size >= 2)) }
  expect minimiser.current() == [7, 7]
}

unique type Fixture { is_broken: Bool }

test "items that can't be copied are reached by position" {
  var minimiser = Minimiser.new(List.filled_by(6, at => Fixture { is_broken: at == 4 }))
  while minimiser.proposal_positions() is some(positions) {
    minimiser.report(fails_if(positions.any(at => minimiser.items[at].is_broken)))
  }

  expect minimiser.current_positions() == [4]
}

test "an empty list is finished from the start" {
  minimiser = Minimiser<Int>.new([])
  expect minimiser.is_finished() and minimiser.proposal() is none and minimiser.current() == []
}

test "a verdict with no proposal panics" {
  sim.allow_panics(1)
  expect tasks.isolated(() => {
    var minimiser = Minimiser<Int>.new([1])
    minimiser.report(:passed)
    minimiser.report(:failed)
  }) fails tasks.StopReport { .. }
}

test "progress counts what's left, and the trials so far" {
  var minimiser = Minimiser<Int>.new([1, 2, 3, 4])
  expect "{minimiser.progress()}" == "4 of 4 left after 0 trials"

  minimiser.report(:failed)
  expect "{minimiser.progress()}" == "2 of 4 left after 1 trial"

  minimiser.report(:unresolved)
  minimiser.report(:passed)
  expect minimiser.progress() == Progress { total: 4, remaining: 2, trials: 3, unresolved: 1 }
  expect "{minimiser.progress()}" == "2 of 4 left after 3 trials (1 unresolved)"
}

test "minimise gets past subsets that can't be judged" {
  // Each change only builds on top of the one before it.
  left = minimise(List.filled_by(50, change => change), changes => {
    if changes.last() is some(newest) and newest >= changes.size { return :unresolved }
    fails_if(changes.has(3))
  })

  expect left == [0, 1, 2, 3]
}

data OutOfTime {}

test "minimise stops at its judge's first failure" {
  var calls = 0
  expect minimise([1, 2, 3, 4], _ => {
    calls += 1
    if calls == 2 { fail OutOfTime {} }
    :passed
  }) fails OutOfTime {}

  expect calls == 2
}

// Each subset of five items has a verdict of its own, so a larger set may pass where a smaller
// fails.
test "for any repeatable judge, the result fails and needs each item" (verdicts: [Verdict; 31]) {
  left = minimise([1, 2, 4, 8, 16], bits => verdicts[bits.sum()])
  expect left.sum() == 31 or verdicts[left.sum()] is :failed
  expect left.all(bit => verdicts[left.sum() - bit] is not :failed)
}
