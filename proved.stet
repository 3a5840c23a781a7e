// This file is only here for its proofs. It has no "pub module" line, so users can't import it.
import ./minimiser { Verdict, minimise }

// A function that takes a closure is proved for the closures that it's given. These two lists can
// spell out any repeatable judge, so this call has minimise's claims proved for all of those.
pub fn minimise_with_any_judge(
  items: [Int],
  failing: [List<Int>],
  passing: [List<Int>],
) -> List<Int> {
  minimise(items, subset => look_up(subset, failing, passing))
}

fn look_up(subset: [Int], failing: [List<Int>], passing: [List<Int>]) -> Verdict {
  if failing.any(known => known == subset) { return :failed }
  if passing.any(known => known == subset) { :passed } else { :unresolved }
}
