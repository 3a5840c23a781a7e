// Checks the rules that every kind of search has to keep. The rules of just one kind are in its own
// tests.
import ./any_search { AnySearch }
import ./hunch_search { HunchSearch }
import ./minimiser { Minimiser, Verdict }
import ./model { Model }

pub trait Searching {
  waiting(self) -> List<Size>?
  answer(edit self, verdict: Verdict)
  state(self) -> State
}

// What a search says of itself between trials.
pub data State {
  current: List<Size>,
  free: List<Size>,
  trials: Int,
  unresolved: Int,
  is_finished: Bool,
}

AnySearch is Searching {
  fn waiting(self) -> List<Size>? { @proposal() }
  fn answer(edit self, verdict: Verdict) { @report(verdict) }
  fn state(self) -> State {
    State {
      current: @current(),
      free: @free(),
      trials: @trials(),
      unresolved: @unresolved_trials(),
      is_finished: @is_finished(),
    }
  }
}

HunchSearch is Searching {
  fn waiting(self) -> List<Size>? { @proposal() }
  fn answer(edit self, verdict: Verdict) { @report(verdict) }
  fn state(self) -> State {
    State {
      ..@search.state(),
      trials: @trials(),
      unresolved: @unresolved_trials(),
      is_finished: @is_finished(),
    }
  }
}

Minimiser<T> is Searching {
  fn waiting(self) -> List<Size>? { @proposal_positions() }
  fn answer(edit self, verdict: Verdict) { @report(verdict) }
  fn state(self) -> State {
    State {
      current: @current_positions(),
      free: @free_positions(),
      trials: @progress().trials,
      unresolved: @progress().unresolved,
      is_finished: @is_finished(),
    }
  }
}

pub data SeenTrial { subset: List<Size>, verdict: Verdict }

// Runs a search from `start` to its end, and checks it against the model on the way. It keeps its
// own record of the trials, and uses none of the search's. `keeps_own_rules` has to hold after each
// trial too. Returns the result, and the trials.
pub fn run_checked<S: Searching>(
  take search: S,
  model: Model,
  start: [Size],
  judge: fn([Size]) -> Verdict,
  keeps_own_rules: fn(S) -> Bool,
) -> (List<Size>, List<SeenTrial>) {
  var trials = List<SeenTrial>(), last_failing = copy start, free = model.free_in(start)
  expect search.state().is_finished == free.is_empty()

  loop {
    proposal = search.waiting()
    expect keeps_own_rules(search)
    expect search.state() == State {
      current: last_failing,
      free,
      trials: trials.size,
      unresolved: trials.count(trial => trial.verdict is :unresolved),
      is_finished: proposal is none,
    }

    subset = proposal else break
    expect model.allows(subset) and subset.size < last_failing.size
    expect subset == last_failing.filter(position => subset.has(position))
    expect trials.all(trial => trial.subset != subset)

    verdict = judge(subset)
    search.answer(verdict)
    if verdict is :failed {
      last_failing = subset
      free = model.free_in(subset)
    }

    trials.push(SeenTrial { subset, verdict })
  }

  for rest in last_failing.filter_map(change => model.without_group(change, last_failing)) {
    expect trials.any(trial => trial.subset == rest and trial.verdict is not :failed)
  }

  (last_failing, trials)
}

// Takes every path through a search once. `run` is given a script, from which it pops its verdicts
// before it passes the rest. Each script changes the last :passed of the run before to :failed.
pub fn take_every_path(run: fn(edit List<Verdict>) -> List<SeenTrial>) {
  var verdicts = List<Verdict>()
  loop {
    var script = verdicts.reversed()
    verdicts = run(edit script).map(trial => trial.verdict)
    last_pass = verdicts.find_last_where(verdict => verdict is :passed) else break
    verdicts.truncate(last_pass)
    verdicts.push(:failed)
  }
}

// Lists what a search proposes, given these verdicts and then passes.
pub fn subsets_proposed<S: Searching>(take search: S, verdicts: [Verdict]) -> List<List<Size>> {
  var subsets = List<List<Size>>()
  while search.waiting() is some(subset) {
    search.answer(verdicts.get(subsets.size) else :passed)
    subsets.push(subset)
  }

  expect search.state().is_finished
  subsets
}
