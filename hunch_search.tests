import ./caller { fails_if }
import ./checks { SeenTrial, run_checked }
import ./model { Model }

// A hunch may add one to the limit of n² trials.
fn run_with_hunch(
  model: Model,
  suspects: [Int],
  judge: fn([Size]) -> Verdict,
) -> (List<Size>, List<SeenTrial>) {
  narrowing = HunchSearch.new(AnySearch.new(model.size, model.needs, model.kept), suspects)
  limit = model.size * model.size + if suspects.is_empty() { 0 } else { 1 }
  run_checked(narrowing, model, model.full_list(), judge, running => running.trials() <= limit)
}

// Compares the searches with and without a hunch, for a repeatable judge. Returns the first one's
// result, and its number of trials.
fn check_hunch(model: Model, suspects: [Int], judge: fn([Size]) -> Verdict) -> (List<Size>, Int) {
  (left, trials) = run_with_hunch(model, suspects, judge)
  (usual_left, usual_trials) = run_with_hunch(model, [], judge)
  if model.subset_for(suspects) is some(first) {
    expect trials[0].subset == first
    if judge(first) is :failed {
      expect trials.size <= 1 + first.size * first.size
    } else {
      expect left == usual_left
      expect trials[1..] == usual_trials.filter(trial => trial.subset != first)
    }
  } else {
    expect left == usual_left and trials == usual_trials
  }

  (left, trials.size)
}

test "a wrong hunch isn't proposed again when the search comes to it" {
  // With no hunch, these are [0, 1], [2, 3], [2], [3] and [].
  wrong = each(Verdict.passed, :unresolved)
  for (suspects, expected) in [([0, 1], "01 23 2 3 "), ([2, 2], "2 01 23 3 ")] {
    (left, trials) = run_with_hunch(Model { size: 4 }, suspects, subset => {
      if subset.has(3) { :failed } else { wrong }
    })

    expect trials.map(trial => trial.subset.map(at => "{at}").join("")).join(" ") == expected
    expect left == [3]
  }
}

test "a wrong hunch can be a search's only trial" {
  (left, trials) = run_with_hunch(Model { size: 2, kept: [0] }, [0], _ => :passed)
  expect left == [0, 1] and trials == [SeenTrial { subset: [0], verdict: :passed }]
}

test "a hunch that fails, and has no free group, ends the search" {
  (left, trials) = run_with_hunch(Model { size: 4, kept: [2] }, [2], _ => :failed)
  expect left == [2] and trials.size == 1
}

type Needs = List<(u8, u8)> where it.size <= 5
type Kept = List<u8> where it.size <= 1

fn positions_in(mask: Int) -> List<Int> { [0, 1, 2, 3, 4].filter(at => ((mask >> at) & 1) == 1) }

// Each subset of five changes has a verdict of its own.
test "every hunch on five changes keeps the rules, for any repeatable judge" (
  needs: Needs,
  kept: Kept,
  verdicts: [Verdict; 32],
) {
  for model in [Model { size: 5 }, Model.from_any(5, needs, kept)] {
    for mask in 0..32 {
      _ = check_hunch(model, positions_in(mask), subset => verdicts[subset.sum(at => 1 << at)])
    }
  }
}

type SmallSize = Int where 1 <= it <= 30
type ManyNeeds = List<(u8, u8)> where it.size <= 20
type Picks = List<u8> where it.size <= 6

test "a lone culprit takes one trial more than the limit for the set that's searched" (
  size: SmallSize,
  needs: ManyNeeds,
  kept: Kept,
  picks: Picks,
  pick: u8,
) {
  model = each(Model { size }, Model.from_any(size, needs, kept))
  suspects = picks.map(at => Int(at) % size)
  culprit = each(Int(pick) % size, suspects.first() else 0)
  (left, trials) = check_hunch(model, suspects, subset => fails_if(subset.has(culprit)))
  expect left == model.with_all_needed(model.kept + [culprit])

  first = model.subset_for(suspects) else []
  limit = Model { size: if first.has(culprit) { first.size } else { size } }.culprit_limit()
  expect trials <= 1 + if model == Model { size } { limit - 2 } else { limit }
}
