#!/bin/sh
# Runs large searches in a built program, and checks their results, their trials and their times.
set -eu

package=$PWD
work=$(mktemp -d)
trap 'rm -rf "$work"' EXIT

stet new "$work/timed" tool empty
cd "$work/timed"
stet add "$package" local/minimiser

cat >src/main.stet <<'END'
import local/minimiser { Minimiser, Need, Verdict, minimise_with_needs }

fn fails_if(condition: Bool) -> Verdict {
  if condition { :failed } else { :passed }
}

fn numbers(first: Size, end: Size) -> List<Int> { List<Int>.filled_by(end - first, i => first + i) }

fn chain(first: Size, end: Size) -> List<Need> { numbers(first + 1, end).map(i => (i, i - 1)) }

fn print_within(limit: Duration, run: fn() -> Text fails minimiser.NoSuchPosition) {
  started = Clock.monotonic()
  outcome = run()
  taken = Clock.monotonic() - started
  Console.print(if taken < limit { outcome } else { "{outcome}, but it took {taken}" })
}

fn judge_with_missed_need(subset: [Int]) -> Verdict {
  if subset.has(0) and not subset.has(99_999) { :unresolved } else { fails_if(subset.has(50_000)) }
}

fn narrow_with_missed_need() {
  (changes, needs) = (numbers(0, 100_000), chain(50_000, 100_000))
  print_within(10s, () => "{minimise_with_needs(changes, judge_with_missed_need, needs)}")
  print_within(10s, () => {
    var search = Minimiser.with_needs(changes, needs)
    while search.proposal() is some(subset) { search.report(judge_with_missed_need(subset)) }
    "{search.current()} within 102 trials: {search.progress().trials <= 102}"
  })
}

fn judge_records(subset: [Int]) -> Verdict {
  fails_if(subset.count(record => 500_000 <= record < 501_000) == 1000)
}

fn narrow_with_header() {
  (records, hunch) = (numbers(0, 1_000_000), numbers(500_000, 501_000))
  print_within(1s, () => {
    left = minimise_with_needs(records, judge_records, [], [0], hunch)
    "the header and the hunch: {left == numbers(0, 1) + hunch}"
  })
  print_within(1s, () => {
    var search = Minimiser.with_needs(records, [], [0], hunch)
    while search.proposal() is some(subset) { search.report(judge_records(subset)) }
    "the header and the hunch: {search.current() == numbers(0, 1) + hunch}"
  })
}

// Times 300 trials once at most 2,000 changes are left. Until then, every subset fails unless it's
// smaller than 1,000.
fn time_small_trials(size: Size, needs: [Need], kept: [Int], hunch: [Int]) -> Duration {
  var search = Minimiser.with_needs(numbers(0, size), needs, kept, hunch)
  while search.progress().remaining > 2000 and search.proposal() is some(subset) {
    search.report(fails_if(subset.size >= 1000))
  }

  started = Clock.monotonic()
  for _ in 0..300 {
    if search.proposal() is none or search.free().is_empty() { panic("there's more to try") }
    search.report(:passed)
  }

  Clock.monotonic() - started
}

type Shape = header | repeated_header | pairs | chain_outside | circle_outside

fn time_shape(shape: Shape, size: Size, has_hunch: Bool) -> Duration {
  hunch: List<Int> = if has_hunch { numbers(0, 900).map(i => i * (size / 2000)) } else { [] }
  (needs, kept): (List<Need>, List<Int>) = match shape {
    :header => ([], [0])
    :repeated_header => ([], List.filled(size, 0))
    :pairs => (chain(0, size).filter(need => need.0 % 2 == 1), [])
    :chain_outside => (chain(size / 2, size), [0])
    :circle_outside => (chain(size / 2, size) + [(size / 2, size - 1)], [0])
  }

  time_small_trials(size, needs, kept, hunch)
}

// What has been dropped shouldn't slow a trial down, however it went and whatever ties it had. One
// list is 250 times as long as the other, so there's room for a busy machine.
fn compare_small_trials() {
  for shape in Shape.all {
    for has_hunch in [false, true] {
      short = time_shape(shape, 4000, has_hunch)
      long = time_shape(shape, 1_000_000, has_hunch)
      if long > short * 10 + 200ms {
        Console.print("{shape.name}, hunch {has_hunch}: {long} in a long list, {short} in a short one")
      }
    }
  }
}

fn main() {
  narrow_with_missed_need()
  narrow_with_header()
  compare_small_trials()
}
END

cat >expected <<'END'
[50000]
[50000] within 102 trials: true
the header and the hunch: true
the header and the hunch: true
END

stet build
tmp/main >printed
diff expected printed
