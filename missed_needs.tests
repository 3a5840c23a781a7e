// Needs that the caller didn't give, as a user of the package sees them.
import ./caller { driven, fails_if, numbers }
import ./minimiser { Need, Verdict }

// Each change after the first needs the one before, up to but not including `end`.
fn chain(first: Size, end: Size) -> List<Need> { numbers(end)[first + 1..].map(i => (i, i - 1)) }

// A subset that breaks a missed need can't be judged. Any other fails if it has every culprit.
fn verdict_on(subset: [Int], culprits: [Int], missed: [Need]) -> Verdict {
  if missed.any(need => subset.has(need.0) and not subset.has(need.1)) { return :unresolved }
  fails_if(culprits.all(culprit => subset.has(culprit)))
}

test "a chain that a missed need held goes in logarithmically many trials" {
  (search, seen) = driven(1000, subset => verdict_on(subset, [500], [(0, 999)]), chain(500, 1000))
  expect search.current() == [500]
  expect seen.size <= 60

  (_, seen_if_passed) = driven(
    1000,
    subset => fails_if(verdict_on(subset, [500], [(0, 999)]) is :failed),
    chain(500, 1000),
  )

  expect seen_if_passed == seen
}

test "a missed need inside a hunch that fails costs the trials for the hunch's size" {
  (search, seen) =
    driven(1000, subset => verdict_on(subset, [500], [(0, 999)]), chain(500, 1000), hunch: [0, 999])

  expect seen[0] == numbers(1000).filter(i => i == 0 or i >= 500) and search.current() == [500]
  expect seen.size <= 55
}

test "a culprit partway along a chain that a missed need held is found by halving" {
  (search, seen) =
    driven(1000, subset => verdict_on(subset, [600], [(0, 999)]), chain(500, 1000), kept: [1])

  expect search.current() == numbers(601).filter(i => i == 1 or i >= 500) and search.free() == [600]
  expect seen.size <= 60
}

test "a missed need between two of four chains costs logarithmically many trials" {
  needs = numbers(4).flat_map(i => chain(250 * i, 250 * (i + 1)))
  (search, seen) = driven(1000, subset => verdict_on(subset, [260], [(10, 990)]), needs)
  expect search.current() == numbers(261)[250..]
  expect seen.size <= 60
}
