// Helpers for playing the caller's part in a test.
import ./minimiser { Minimiser, Need, Verdict, minimise_with_needs }

pub fn fails_if(condition: Bool) -> Verdict {
  if condition { :failed } else { :passed }
}

// The failure of a judge that gives up.
pub data OutOfTime {}

pub fn numbers(size: Size) -> List<Int> { List<Int>.filled_by(size, number => number) }

// Drives a search to its end, on a list in which each item is its own position, and lists its
// proposals. It also checks that a whole search asks the same questions, and gives the same result.
pub fn driven(
  size: Size,
  judge: fn([Int]) -> Verdict,
  needs: [Need] = [],
  kept: [Int] = [],
  hunch: [Int] = [],
) -> (Minimiser<Int>, List<List<Int>>) {
  var search = Minimiser.with_needs(numbers(size), needs, kept, hunch), seen = List<List<Int>>()
  left = minimise_with_needs(numbers(size), subset => {
    expect search.proposal() is some(proposal) and proposal == subset

    verdict = judge(subset)
    search.report(verdict)
    seen.push(subset)
    verdict
  }, needs, kept, hunch)

  expect search.is_finished() and search.current() == left
  (search, seen)
}
