import ./any_search { AnySearch }
import ./caller { fails_if }
import ./checks { SeenTrial, run_checked, subsets_proposed, take_every_path }
import ./model { Model }

fn search_for(model: Model) -> GroupSearch {
  GroupSearch.new(Groups.find(model.size, model.needs, model.kept))
}

fn run_grouped(model: Model, judge: fn([Size]) -> Verdict) -> (List<Size>, List<SeenTrial>) {
  run_from(search_for(model), model, model.full_list(), judge)
}

// A search of groups takes at most n² trials, for the n changes that it starts from.
fn run_from(
  take search: GroupSearch,
  model: Model,
  start: [Size],
  judge: fn([Size]) -> Verdict,
) -> (List<Size>, List<SeenTrial>) {
  limit = start.size * start.size
  run_checked(AnySearch.grouped(search), model, start, judge, running => running.trials() <= limit)
}

type SmallSize = Int where 0 <= it <= 20
type Needs = List<(u8, u8)> where it.size <= 24
type Kept = List<u8> where it.size <= 2

test "the rules hold for any needs and verdicts" (
  size: SmallSize,
  needs: Needs,
  kept: Kept,
  verdicts: List<Verdict>,
) {
  var left = copy verdicts
  _ = run_grouped(Model.from_any(size, needs, kept), _ => left.pop() else :passed)
}

test "the rules hold for a search that starts inside a subset" (
  size: SmallSize,
  needs: Needs,
  kept: Kept,
  verdicts: List<Verdict>,
) {
  model = Model.from_any(size, needs, kept)
  start = model.with_all_needed(model.kept + List<Int>.filled_by(size / 3, at => 3 * at))
  var search = search_for(model), left = copy verdicts
  search.start_inside(start)
  _ = run_from(search, model, start, _ => left.pop() else :passed)
}

fn check_every_path(model: Model) {
  take_every_path(script => run_grouped(model, _ => script.pop() else :passed).1)
}

test "the rules hold for every way that three changes can be tied, and their search can go" {
  pairs: List<(Int, Int)> = [(0, 1), (0, 2), (1, 0), (1, 2), (2, 0), (2, 1)]
  for mask in 0..512 {
    needs = pairs.filter(pair => ((mask >> (pairs.find(pair) else never)) & 1) == 1)
    kept = [0, 1, 2].filter(position => ((mask >> (6 + position)) & 1) == 1)
    check_every_path(Model { size: 3, needs, kept })
  }
}

test "the rules hold for every way that a short search can go" {
  check_every_path(
    each(
      Model { size: 7, kept: [3] },
      Model { size: 7, needs: [(0, 2), (2, 4), (4, 6), (1, 3), (3, 5)] },
      Model { size: 7, needs: [(6, 0), (5, 0), (4, 1), (1, 4), (3, 2)] },
    )
  )
}

test "a lone culprit is found with all that it needs" (size: SmallSize, needs: Needs, kept: Kept) {
  model = Model.from_any(size, needs, kept)
  for culprit in model.full_list() {
    var search = search_for(model)
    while search.proposal() is some(subset) { search.report(fails_if(subset.has(culprit))) }
    expect search.current == model.with_all_needed(model.kept + [Int(culprit)])
    expect search.trials <= model.culprit_limit()
  }
}

// Each change needs the one that's `step` places after it, if there is one.
fn chains(size: Size, step: Int) -> Model {
  needs = List.filled_by(size, at => (Int(at), at + step)).filter(need => 0 <= need.1 < size)
  Model { size, needs }
}

// Runs a search in which a subset fails if it has all of the culprits.
fn trials_to_find(culprits: [Size], model: Model) -> Int {
  var search = search_for(model)
  while search.proposal() is some(subset) {
    search.report(fails_if(culprits.all(culprit => subset.has(culprit))))

    // Its memory grows with the list, and not with the trials.
    expect search.tried.sum(chunk => chunk.size) <= 4 * model.size
  }

  expect search.free() == culprits
  search.trials
}

test "a lone culprit takes logarithmically many trials, whichever way the chains run" {
  step = each(-3, -1, 0, 1, 2)
  for size in 1..=66 {
    model = chains(size, step)
    for culprit in 0..size {
      expect trials_to_find([culprit], model) <= model.culprit_limit()
    }
  }
}

test "a culprit in each of a few chains takes logarithmically many trials" {
  model = chains(3000, each(-3, 3))
  expect trials_to_find([300, 1501, 2702], model) <= 3 * model.culprit_limit()
}

test "many culprits take linearly many trials" {
  model = chains(400, 0)
  gap = each(1, 2, 3, 10)
  expect trials_to_find(model.full_list().filter(at => at % gap == 0), model) <= 3 * 400
}

test "an unresolved trial steers the search as a pass does" (
  size: SmallSize,
  needs: Needs,
  verdicts: List<Verdict>,
) {
  search = AnySearch.grouped(search_for(Model.from_any(size, needs, [])))
  resolved = verdicts.map(verdict => fails_if(verdict is :failed))
  expect subsets_proposed(search, verdicts) == subsets_proposed(search, resolved)
}

test "a search inside a small part of a long list goes as it would for that part alone" (
  size: SmallSize,
  needs: Needs,
  kept: Kept,
  verdicts: List<Verdict>,
) {
  model = Model.from_any(size, needs, kept)
  var inside = search_for(Model { ..model, size: 2000 }), left = copy verdicts
  inside.start_inside(model.full_list())
  _ = run_grouped(model, subset => {
    expect inside.proposal() is some(proposal) and proposal == subset
    expect inside.free() == model.free_in(inside.current)

    verdict = left.pop() else :passed
    inside.report(verdict)
    verdict
  })

  expect inside.is_finished()
}
