#!/bin/sh
# Runs large searches in a built program, and checks their results, their trials and their times.
set -eu

package=$PWD
work=$(mktemp -d)
trap 'rm -rf "$work"' EXIT

stet new "$work/timed" tool empty
cd "$work/timed"
stet add "$package" local/minimiser

cat >src/main.stet <<'END'
import local/minimiser { Minimiser, Need, Verdict, minimise_with_needs }

fn fails_if(condition: Bool) -> Verdict {
  if condition { :failed } else { :passed }
}

fn numbers(first: Size, end: Size) -> List<Int> { List<Int>.filled_by(end - first, i => first + i) }

fn chain(first: Size, end: Size) -> List<Need> { numbers(first + 1, end).map(i => (i, i - 1)) }

fn print_within(limit: Duration, run: fn() -> Text fails minimiser.NoSuchPosition) {
  started = Clock.monotonic()
  outcome = run()
  taken = Clock.monotonic() - started
  Console.print(if taken < limit { outcome } else { "{outcome}, but it took {taken}" })
}

fn judge_with_missed_need(subset: [Int]) -> Verdict {
  if subset.has(0) and not subset.has(99_999) { :unresolved } else { fails_if(subset.has(50_000)) }
}

fn narrow_with_missed_need() {
  (changes, needs) = (numbers(0, 100_000), chain(50_000, 100_000))
  print_within(10s, () => "{minimise_with_needs(changes, judge_with_missed_need, needs)}")
  print_within(10s, () => {
    var search = Minimiser.with_needs(changes, needs)
    while search.proposal() is some(subset) { search.report(judge_with_missed_need(subset)) }
    "{search.current()} within 102 trials: {search.progress().trials <= 102}"
  })
}

fn main() {
  narrow_with_missed_need()
}
END

cat >expected <<'END'
[50000]
[50000] within 102 trials: true
END

stet build
tmp/main >printed
diff expected printed
