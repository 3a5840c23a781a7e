// This file is only here for its proofs. It has no "pub module" line, so users can't import it.
import graph
import ./any_search { AnySearch, same_ties_sort_alike }
import ./hunch_search { HunchSearch }
import ./minimiser { Minimiser, Need, Verdict, is_picked, minimise, minimise_with_needs }
import ./positions { is_in_order }
import ./ties { has_same_ties, has_what_it_needs }
import ./trial_limits { ceil_log2 }
import ./trials { one_more }
import ./groups

// A function that takes a closure is proved for the closures that it's given. These two lists can
// spell out any repeatable judge, so this call has minimise's claims proved for all of those.
pub fn minimise_with_any_judge(
  items: [Int],
  failing: [List<Int>],
  passing: [List<Int>],
) -> List<Int> {
  minimise(items, subset => look_up(subset, failing, passing))
}

fn look_up<T: Equal>(subset: [T], failing: [List<T>], passing: [List<T>]) -> Verdict {
  if failing.any(known => known == subset) { return :failed }
  if passing.any(known => known == subset) { :passed } else { :unresolved }
}

// Starts a search, and calls each method of another, which may be at any stage.
pub fn use_every_method(take items: List<Int>, edit ongoing: Minimiser<Int>, verdict: Verdict) {
  claim never panics except [one_more]

  _ = Minimiser.new(items)
  _ = (ongoing.proposal(), ongoing.proposal_positions())
  _ = (ongoing.current(), ongoing.current_positions())
  _ = (ongoing.free(), ongoing.free_positions())
  _ = "{ongoing.progress()}"
  if not ongoing.is_finished() { ongoing.report(verdict) }
}

// This stands for a judge that may answer anything, even differently each time, or fail. A claim
// can name a port's calls, so it sees every one that minimise makes, by whatever route.
pub port Judge {
  verdict_on(subset: [Int]) -> Verdict fails GaveUp
}

pub data GaveUp {}

pub fn minimise_with_watched_judge(items: [Int]) -> List<Int> {
  // The judge is called once in each `ask`, and nowhere else.
  claim before Judge.verdict_on(_) { Judge.verdict_on.calls.size == minimiser.ask.calls.size }
  claim if succeeds { Judge.verdict_on.calls.size == minimiser.ask.calls.size }

  // The judge's calls and the `ask`s have the same subsets and verdicts. minimise's loop can't name
  // this port in an invariant, so these two claims do that job for the ones below.
  claim before Judge.verdict_on(_) {
    every Judge.verdict_on(earlier) returned _ {
      any minimiser.ask(_, positions, _) returned _ { is_picked(earlier, items, positions) }
    }
  }

  claim before Judge.verdict_on(_) {
    every minimiser.ask(_, positions, _) returned verdict {
      any Judge.verdict_on(earlier) returned given {
        is_picked(earlier, items, positions) and given == verdict
      }
    }
  }

  // It's shown the list's items, in their original order.
  claim before Judge.verdict_on(subset) {
    any positions: List<Size> {
      is_in_order(positions, items.size) and is_picked(subset, items, positions)
    }
  }

  // It's never asked the same thing twice, unless the list itself has an item twice.
  claim before Judge.verdict_on(subset) {
    if has_no_repeats(items) {
      every Judge.verdict_on(earlier) returned _ { earlier != subset }
    }
  }

  // It's asked at most quadratically many times, and not again once it has failed.
  claim Judge.verdict_on.calls.size <= items.size * items.size
  claim before Judge.verdict_on(_) { Judge.verdict_on never failed }

  // The result is the full list, or a subset that the judge said fails.
  claim if succeeds {
    result == items or any Judge.verdict_on(subset) returned :failed { subset == result }
  }

  // The judge has been asked about the result without each single item, and none of those failed.
  claim if succeeds {
    every at in 0..result.size {
      any Judge.verdict_on(subset) returned verdict {
        subset == result.without(at) and verdict is not :failed
      }
    }
  }

  // The call fails just when the judge does.
  claim fails == (Judge.verdict_on failed _)

  // The other claims allow a panic, which would lose every trial so far.
  claim never panics except [one_more]

  left = minimise(items, subset => Judge.verdict_on(subset))

  // Each single removal was an `ask`, so the judge was shown just those items.
  prove every minimiser.ask(_, positions, _) returned verdict {
    any Judge.verdict_on(subset) returned given {
      is_picked(subset, items, positions) and given == verdict
    }
  }

  prove every at in 0..left.size {
    any minimiser.ask(_, positions, _) returned verdict {
      is_picked(left.without(at), items, positions) and verdict is not :failed
    }
  }

  prove every minimiser.ask(_, positions, _) returned _ {
    every Judge.verdict_on(subset) returned _ {
      every at in 0..left.size {
        if is_picked(subset, items, positions) and is_picked(left.without(at), items, positions) {
          subset == left.without(at)
        }
      }
    }
  }

  left
}

pub fn minimise_needs_with_watched_judge(
  items: [Int],
  needs: [Need],
  kept: [Int],
  hunch: [Int],
) -> List<Int> {
  // The judge is called once in each `ask`, and nowhere else.
  claim before Judge.verdict_on(_) { Judge.verdict_on.calls.size == minimiser.ask.calls.size }
  claim if succeeds { Judge.verdict_on.calls.size == minimiser.ask.calls.size }

  // It's shown the list's items in their original order, with the kept ones and all that they need.
  claim before Judge.verdict_on(subset) {
    any positions: List<Size> {
      is_in_order(positions, items.size)
        and is_picked(subset, items, positions)
        and has_what_it_needs(positions, needs, kept)
    }
  }

  // Only the finding of groups may panic, and that's done before any trial.
  claim never panics except [
    one_more,
    groups.number_groups,
    graph.Graph.checked,
    graph.Graph.strongly_connected_components,
    graph.components_of,
  ]

  minimise_with_needs(items, subset => Judge.verdict_on(subset), needs, kept, hunch)
}

// Starts two searches whose needs and kept positions may be listed differently.
pub fn start_with_restated_ties(
  size: Size,
  needs: [Need],
  kept: [Int],
  other_needs: [Need],
  other_kept: [Int],
) -> (AnySearch, AnySearch) {
  spec are_same = has_same_ties(needs, kept, other_needs, other_kept)

  // They start in the same state, so any hunch and verdicts give the same proposals.
  claim if succeeds and are_same { identical(result.0, result.1) } by {
    same_ties_sort_alike(needs, kept, other_needs, other_kept)
  }

  (AnySearch.new(size, needs, kept), AnySearch.new(size, other_needs, other_kept))
}

// Runs a search with a wrong hunch beside one with none, for any repeatable judge. Each is only
// ever given that judge's verdict on its own proposal. Returns the two once the first has finished,
// or none if the hunch isn't a wrong one.
pub fn search_beside_no_hunch(
  size: Size,
  needs: [Need],
  kept: [Int],
  suspects: [Int],
  failing: [List<Size>],
  passing: [List<Size>],
) -> (HunchSearch, AnySearch)? {
  // They end with the same set, and the hunch has cost at most one trial.
  claim if succeeds and result is some((wrong, usual)) {
    wrong.is_finished()
      and usual.is_finished()
      and wrong.search.current() == usual.current()
      and wrong.history.size <= usual.history().size + 1
  }

  var usual = AnySearch.new(size, needs, kept)
  var wrong = HunchSearch.new(usual, suspects)
  if look_up((try wrong.first).subset, failing, passing) is :failed { return none }

  spec first = wrong.subset() else []
  while wrong.proposal() is some(subset) {
    invariant wrong.subset() == some(first) and identical(wrong.search, usual)
    invariant if wrong.history.size > 0 {
      wrong.history[0].verdict == look_up(first, failing, passing)
    }

    if wrong.trials() > 0 and usual.proposal() is some(own) {
      prove own == subset
      usual = after_verdict(usual, look_up(own, failing, passing))
    }

    report_to(edit wrong, look_up(subset, failing, passing))
    prove not wrong.has_failed()

    // The search with no hunch may be asked about the hunch's subset, where the other isn't.
    if usual.trials() < wrong.search.trials() and usual.proposal() is some(own) {
      prove own == first
      usual = after_verdict(usual, look_up(own, failing, passing))
    }
  }

  (wrong, usual)
}

// Unless its hunch has failed, a search only moves on by verdicts on its own proposals. With no
// hunch, that's all that happens. This claim isn't on `report`, where every importer would prove
// it.
fn report_to(edit narrowing: HunchSearch, verdict: Verdict) {
  spec earlier = old narrowing
  spec is_waiting = earlier.subset() is not none and earlier.history.size == 0
  spec next = if is_waiting { earlier.search } else { after_verdict(earlier.search, verdict) }

  require not narrowing.is_finished()
  claim if not narrowing.has_failed() {
    identical(narrowing.search, next)
      or earlier.subset() is some(first)
        and next.proposal() is some(known)
        and known == first
        and identical(narrowing.search, after_verdict(next, narrowing.history[0].verdict))
  }

  narrowing.report(verdict)
}

fn after_verdict(search: AnySearch, verdict: Verdict) -> AnySearch {
  var later = copy search
  if not later.is_finished() { later.report(verdict) }
  later
}

// A judge that fails a subset just when it has the culprit.
pub fn find_lone_culprit(items: [Int], culprit: Int) -> List<Int> {
  spec is_lone = has_no_repeats(items) and items.has(culprit)

  claim if is_lone { result == [culprit] }
  claim if succeeds and is_lone { blame.calls.size <= 2 * ceil_log2(items.size) + 1 }

  // These tie the judge's calls to the `ask`s, which minimise's own claims are about.
  claim if succeeds { blame.calls.size == minimiser.ask.calls.size }
  claim before blame(_, _) {
    every minimiser.ask(_, asked, _) returned verdict {
      (verdict is :failed) == any position in asked { items.get(position) == culprit }
    }
  }

  left = minimise(items, subset => blame(subset, culprit))

  // Those claims know the culprit by its position.
  spec at = items.find(culprit) else 0
  prove blame.calls.size == minimiser.ask.calls.size
  prove if is_lone {
    items[at] == culprit and every minimiser.ask(_, asked, _) returned verdict {
      (verdict is :failed) == asked.has(at)
    }
  }

  left
}

fn blame(subset: [Int], culprit: Int) -> Verdict {
  if subset.has(culprit) { :failed } else { :passed }
}

spec fn has_no_repeats(items: [Int]) -> Bool {
  every j in 0..items.size {
    every i in 0..j { items[i] != items[j] }
  }
}
