// The loops of `minimise` and `minimise_with_needs`, with the steps that prove those calls' claims.

part of minimiser

fn run_plain_search<T: Copy, E>(items: [T], judge: fn([T]) -> Verdict fails E) -> List<T> fails E {
  claim terminates

  var narrowing = PlainSearch.new(items.size)
  while narrowing.proposal() is some(positions) {
    decreases items.size * items.size - narrowing.trials
    invariant narrowing.total == items.size and is_full_list(narrowing.start, items.size)
    invariant ask.calls.size == narrowing.trials and ask never failed
    invariant every ask(_, asked, _) returned _ {
      any trial in narrowing.history { trial.subset == asked }
    }

    invariant every trial in narrowing.history {
      any ask(_, asked, _) returned verdict { asked == trial.subset and verdict == trial.verdict }
    }

    invariant every trial in narrowing.history {
      is_in_order(trial.subset, items.size)
        and judge(picked(items, trial.subset)) returns verdict
        and verdict == trial.verdict
    }

    narrowing.report(ask(items, positions, judge))
  }

  // Without these steps, the claims on the result take a long search.
  prove narrowing.is_finished()
  prove every at in 0..narrowing.current.size {
    did_not_fail(narrowing.history, narrowing.current.without(at))
  }

  prove was_judged_minimal(narrowing.current, items.size)
  prove every culprit in 0..items.size {
    if was_only_culprit_blamed(culprit) {
      is_lone_culprit(narrowing.history, culprit) and narrowing.current == [culprit]
    }
  }

  // The search's limit is for a cause that shows where it started, and the full list has them all.
  prove every at in 0..items.size { narrowing.start[at] == at and narrowing.start.has(at) }
  prove every blamed: Cause {
    if blamed.is_below(items.size) and was_only_cause_blamed(blamed) {
      blamed.is_possible(narrowing.history, narrowing.start, items.size)
        and narrowing.trials <= most_cause_trials(items.size)
    }
  }

  left = pick(items, narrowing.current)
  prove is_picked(left, items, narrowing.current)
  prove every at in 0..left.size {
    identical(left[..at] + left[at + 1..], picked(items, narrowing.current.without(at)))
  }

  left
}

fn run_search_with_needs<T: Copy, E>(
  items: [T],
  judge: fn([T]) -> Verdict fails E,
  needs: [Need],
  kept: [Int],
  hunch: [Int],
) -> List<T> fails E | NoSuchPosition {
  claim terminates

  var narrowing = HunchSearch.new(AnySearch.new(items.size, needs, kept), hunch)
  spec first_ties = narrowing.search.ties()
  spec hunch_subset = narrowing.subset()
  while narrowing.proposal() is some(positions) {
    decreases items.size * items.size + 1 - narrowing.exact_trials()
    invariant narrowing.search.total() == items.size
      and identical(narrowing.search.ties(), first_ties)
    invariant narrowing.subset() == hunch_subset
    invariant ask.calls.size == narrowing.exact_trials() and ask never failed
    invariant every ask(_, asked, _) returned verdict {
      any trial in narrowing.history { trial.subset == asked and trial.verdict == verdict }
    }

    invariant every trial in narrowing.history {
      any ask(_, asked, _) returned verdict { asked == trial.subset and verdict == trial.verdict }
    }

    // There's room for this trial, even if the judge fails and it's never reported.
    prove ask.calls.size < items.size * items.size + extra_trials(has_hunch: hunch.size > 0)
    narrowing.report(ask(items, positions, judge))
  }

  prove narrowing.is_finished()
  prove were_groups_judged_minimal(narrowing.search.current(), first_ties)
  prove every culprit in 0..items.size {
    if was_only_culprit_blamed(culprit) {
      is_lone_culprit(narrowing.history, culprit)
        and first_ties.is_just_for(culprit, narrowing.search.current())
    }
  }

  prove has_what_it_needs(narrowing.search.current(), needs, kept)
  left = pick(items, narrowing.search.current())
  prove is_picked(left, items, narrowing.search.current())
  left
}

// A claim can't name a parameter's calls, so a judge is only called through this.
fn ask<T: Copy, E>(items: [T], positions: [Size], judge: fn([T]) -> Verdict fails E) -> Verdict
    fails E {
  proved require every position in positions { position < items.size }

  judge(pick(items, positions))
}

// The rest of this file defines terms for the claims.

// The judge has said that a subset fails just when it has this position.
spec fn was_only_culprit_blamed(culprit: Size) -> Bool {
  every ask(_, asked, _) returned verdict { (verdict is :failed) == asked.has(culprit) }
}

// The judge has said that a subset fails just when this cause shows in it.
spec fn was_only_cause_blamed(blamed: Cause) -> Bool {
  every ask(_, asked, _) returned verdict { (verdict is :failed) == blamed.shows_in(asked) }
}

// These are the whole list, or the judge said that they fail. It has also been asked about them
// without each single one, and said that those don't.
spec fn was_judged_minimal(left: [Size], total: Int) -> Bool {
  (is_full_list(left, total) or any ask(_, asked, _) returned :failed { asked == left })
    and every at in 0..left.size {
      any ask(_, asked, _) returned verdict { asked == left.without(at) and verdict is not :failed }
    }
}

// The same, where the judge has been asked about them without each of their free groups.
spec fn were_groups_judged_minimal(left: [Size], tied: Ties) -> Bool {
  (is_full_list(left, tied.group_of.size)
      or any ask(_, asked, _) returned :failed { asked == left })
    and every change in left {
      if tied.is_free(change, left) {
        any ask(_, asked, _) returned verdict {
          tied.lacks_group(asked, change, left) and verdict is not :failed
        }
      }
    }
}

spec fn picked<T: Exact>(items: [T], positions: [Size]) -> [T] {
  require every position in positions { position < items.size }

  positions.map(position => items[position])
}
