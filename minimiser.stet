// Narrows a failing list of changes down by delta debugging. It proposes subsets and takes the
// caller's verdicts, until it has a failing set from which no single item can be dropped.
//
// `minimise` and `minimise_with_needs` each run a whole search, and a `Minimiser` goes one trial at
// a time. Each call begins with what it promises. `stet doc minimiser.stet` lists just the calls.

pub module

// A panic would cost the caller every trial so far, so each index and range has to be proved.
must only panic explicitly

part whole_search

import ./any_search { AnySearch }
import ./cause { Cause, is_lone_culprit }
import ./given { are_all_inside, is_outside }
import ./hunch_search { HunchSearch }
import ./plain_search { PlainSearch }
import ./positions { is_full_list, is_in_order, is_inside }
import ./ties { has_what_it_needs }
import ./trial_limits { ceil_log2, extra_trials, most_cause_trials }
import ./trials { did_not_fail }

// What the caller found when it tried a subset: `:failed`, `:passed` or `:unresolved`.
pub type Verdict = trials.Verdict

// A pair of positions in the list, counted from 0. The first change needs the second.
pub type Need = given.Need

// The failure for a position in the needs, the kept ones or the hunch that's outside the list. It
// has that `position`, and the `list_size`.
pub type NoSuchPosition = given.NoSuchPosition

// Runs a whole search on a list that the caller has seen to fail, and returns the items that are
// left. If `judge` itself fails, so does this call. Use a Minimiser to keep what was found by then.
pub fn minimise<T: Copy, E>(items: [T], judge: fn([T]) -> Verdict fails E) -> List<T> fails E {
  // If the full list fails then so does the result, and it doesn't without any one of its items.
  claim if succeeds and judge(items) returns :failed { judge(result) returns :failed }
  claim if succeeds {
    every at in 0..result.size {
      judge(result[..at] + result[at + 1..]) returns verdict and verdict is not :failed
    }
  }

  // The judge is shown items in their original order, never the same subset twice, and at most
  // quadratically many subsets. proved.stet shows that each `ask` is just one call of the judge.
  claim before ask(_, positions, _) { is_in_order(positions, items.size) }
  claim before ask(_, positions, _) { ask(positions: positions) never called }
  claim ask.calls.size <= items.size * items.size

  // A lone culprit takes logarithmically many, and is all that's left.
  claim every culprit in 0..items.size {
    if succeeds and was_only_culprit_blamed(culprit) {
      ask.calls.size <= 2 * ceil_log2(items.size) + 1 and is_picked(result, items, [culprit])
    }
  }

  // One culprit with one missed need takes logarithmically many too.
  claim every blamed: Cause {
    if succeeds and blamed.is_below(items.size) and was_only_cause_blamed(blamed) {
      ask.calls.size <= most_cause_trials(items.size)
    }
  }

  // The result is in the original order too. This restates the first two claims by what the judge
  // really said, so it also covers a judge that uses ports or keeps state, which they don't.
  claim if succeeds {
    any left: List<Size> {
      is_in_order(left, items.size)
        and is_picked(result, items, left)
        and was_judged_minimal(left, items.size)
    }
  }

  claim terminates

  run_plain_search(items, judge)
}

// Runs a whole search in which every subset has the `kept` positions, and all that its changes
// need. The positions in `hunch` are tried first, with just those others. It fails before any trial
// if a position is outside the list.
pub fn minimise_with_needs<T: Copy, E>(
  items: [T],
  judge: fn([T]) -> Verdict fails E,
  needs: [Need] = [],
  kept: [Int] = [],
  hunch: [Int] = [],
) -> List<T> fails E | NoSuchPosition {
  spec extra = extra_trials(has_hunch: hunch.size > 0)

  // The judge isn't asked anything unless every position is inside the list.
  claim before ask(_, _, _) { are_all_inside(needs, kept + hunch, items.size) }
  claim fails == (not are_all_inside(needs, kept + hunch, items.size) or ask failed _)

  // It's shown items in their original order, with the kept ones and all that they need. It's never
  // shown the same subset twice, and at most quadratically many.
  claim before ask(_, positions, _) {
    is_in_order(positions, items.size) and has_what_it_needs(positions, needs, kept)
  }

  claim before ask(_, positions, _) { ask(positions: positions) never called }
  claim ask.calls.size <= items.size * items.size + extra

  // A lone culprit takes logarithmically many.
  claim every culprit in 0..items.size {
    if succeeds and was_only_culprit_blamed(culprit) {
      ask.calls.size <= 2 * ceil_log2(items.size) + 3 + extra
    }
  }

  // So does one culprit with one missed need.
  claim every blamed: Cause {
    if succeeds and blamed.is_below(items.size) and was_only_cause_blamed(blamed) {
      ask.calls.size <= most_cause_trials(items.size) + extra
    }
  }

  // It's never shown a change outside a subset that it said fails, such as the hunch's.
  claim before ask(_, positions, _) {
    every ask(_, earlier, _) returned verdict {
      if verdict is :failed { is_inside(positions, earlier) }
    }
  }

  // It's shown the hunch's subset first, unless the hunch is empty or comes to the whole list.
  claim before ask(_, positions, _) {
    any AnySearch.new(_, _, _) returned start {
      ask.calls.size > 0
        or start.ties().is_subset_for(hunch, positions)
        or start.ties().is_no_hunch(hunch)
    }
  }

  // The result is such a subset too, and can't do without any one of its free groups. A lone
  // culprit is all that's left, apart from what's kept or needed.
  claim if succeeds {
    any AnySearch.new(_, _, _) returned start {
      any left: List<Size> {
        is_in_order(left, items.size)
          and is_picked(result, items, left)
          and has_what_it_needs(left, needs, kept)
          and start.ties().are_for(needs, kept)
          and were_groups_judged_minimal(left, start.ties())
          and every culprit in 0..items.size {
            if was_only_culprit_blamed(culprit) { start.ties().is_just_for(culprit, left) }
          }
      }
    }
  }

  claim terminates

  run_search_with_needs(items, judge, needs, kept, hunch)
}

// A search that's driven one trial at a time. Items are told apart by their positions, and are
// never compared.
pub type Minimiser<T> {
  // The full list, as it was given.
  pub readonly items: List<T>,
  narrowing: HunchSearch,
}
  claim @narrowing.search.total() == @items.size

pub data Progress {
  // The sizes of the full list and of the current set.
  total: Size,
  remaining: Size,
  // How many verdicts have been reported, and how many of those were `:unresolved`.
  trials: Int,
  unresolved: Int,
}

Progress is Shown {
  fn text(self) -> LogLine {
    noun: LogLine = if @trials == 1 { "trial" } else { "trials" }
    summary: LogLine = "{@remaining} of {@total} left after {@trials} {noun}"
    if @unresolved == 0 { summary } else { "{summary} ({@unresolved} unresolved)" }
  }
}

// Starts on a list that the caller has seen to fail. The full list is never proposed.
pub fn Minimiser.new(take items: List<T>) -> Minimiser<T> {
  claim identical(result.items, old items) and result.history().size == 0
  claim is_full_list(result.current_positions(), result.items.size)
  claim result.is_plain() and result.ties().are_for([], []) and result.hunch_subset() is none

  size = items.size
  Minimiser { items, narrowing: HunchSearch.without_hunch(:plain(PlainSearch.new(size))) }
}

// Starts a search in which every subset has the `kept` positions, and all that its changes need.
// The positions in `hunch` are tried first, with just those others.
pub fn Minimiser.with_needs(
  take items: List<T>,
  needs: [Need] = [],
  kept: [Int] = [],
  hunch: [Int] = [],
) -> Minimiser<T> fails NoSuchPosition {
  // It's refused just when a position is outside the list, and the failure names one that is.
  claim succeeds == are_all_inside(needs, kept + hunch, old items.size)
  claim if fails problem { is_outside(problem, needs, kept + hunch, old items.size) }

  claim if succeeds {
    identical(result.items, old items) and result.history().size == 0
  }

  claim if succeeds { is_full_list(result.current_positions(), result.items.size) }
  claim if succeeds { result.ties().are_for(needs, kept) }
  claim if succeeds and needs.is_empty() and kept.is_empty() { result.is_plain() }
  claim if succeeds and hunch.is_empty() { result.hunch_subset() is none }
  claim if succeeds {
    match result.hunch_subset() {
      some(subset) => result.ties().is_subset_for(hunch, subset)
      none => result.ties().is_no_hunch(hunch)
    }
  }

  size = items.size
  Minimiser { items, narrowing: HunchSearch.new(AnySearch.new(size, needs, kept), hunch) }
}

// Returns the subset to try next, in the original order, or none if the search has finished. It
// stays the same until its verdict is reported.
pub fn Minimiser.proposal<T: Copy>(self) -> List<T>? {
  claim match @proposal_positions() {
    some(positions) => result is some(subset) and is_picked(subset, @items, positions)
    none => result is none
  }

  pick(@items, try @proposal_positions())
}

// Takes the verdict on the proposal. Only `:failed` changes the current set.
pub fn Minimiser.report(edit self, verdict: Verdict) {
  require not @is_finished()
  claim (old self).proposal_positions() is some(subset)
    and @history() == (old self).history() + [Trial { subset, verdict }]
    and @current_positions()
      == if verdict is :failed { subset } else { (old self).current_positions() }

  claim identical(@items, old @items) and @is_plain() == (old self).is_plain()
  claim identical(@ties(), (old self).ties()) and @hunch_subset() == (old self).hunch_subset()
  claim terminates

  @narrowing.report(verdict)
}

// Returns the smallest subset that has failed so far, which is the full list at first.
pub fn Minimiser.current<T: Copy>(self) -> List<T> {
  claim is_picked(result, @items, @current_positions())

  pick(@items, @current_positions())
}

// Returns the changes in the current set's free groups, in their original order. The rest are only
// there because they're kept, or because something needs them.
pub fn Minimiser.free<T: Copy>(self) -> List<T> {
  claim is_picked(result, @items, @free_positions())

  pick(@items, @free_positions())
}

// Whether dropping each single free group of the current set has been tried, with no failure.
pub fn Minimiser.is_finished(self) -> Bool {
  spec positions = @current_positions()

  claim if result { @ties().is_minimal(positions, @history()) }
  claim if result and @is_plain() {
    every at in 0..positions.size { did_not_fail(@history(), positions.without(at)) }
  }

  // A lone culprit is all that's left, apart from what's kept or needed.
  claim every culprit in 0..@items.size {
    if result and is_lone_culprit(@history(), culprit) { @ties().is_just_for(culprit, positions) }
  }

  claim every culprit in 0..@items.size {
    if result and @is_plain() and is_lone_culprit(@history(), culprit) { positions == [culprit] }
  }

  @narrowing.is_finished()
}

// Returns how much is left, and how many trials that has taken.
pub fn Minimiser.progress(self) -> Progress {
  spec extra = extra_trials(has_hunch: @hunch_subset() is not none)

  claim result.total == @items.size and result.remaining == @current_positions().size
  claim result.trials == @history().size
  claim result.unresolved == @history().count(trial => trial.verdict is :unresolved)

  // It never shows more left than there were, or more unresolved trials than trials.
  claim result.remaining <= result.total and 0 <= result.unresolved <= result.trials

  // A search takes at most quadratically many trials.
  claim result.trials <= @items.size * @items.size + extra

  // A lone culprit takes logarithmically many.
  claim every culprit in 0..@items.size {
    if is_lone_culprit(@history(), culprit) {
      result.trials <= 2 * ceil_log2(@items.size) + 3 + extra
    }
  }

  claim every culprit in 0..@items.size {
    if @is_plain() and is_lone_culprit(@history(), culprit) {
      result.trials <= 2 * ceil_log2(@items.size) + 1 + extra
    }
  }

  // So does one culprit with one missed need.
  claim every blamed: Cause {
    if blamed.is_below(@items.size) and blamed.explains(@history()) {
      result.trials <= most_cause_trials(@items.size) + extra
    }
  }

  // After a hunch that failed, the limits are those for a list of its size.
  claim if @has_hunch_failed() and @hunch_subset() is some(first) {
    result.trials <= 1 + first.size * first.size
  }

  claim every culprit in 0..@items.size {
    if @has_hunch_failed()
        and @hunch_subset() is some(first)
        and is_lone_culprit(@history(), culprit) {
      result.trials <= 1 + 2 * ceil_log2(first.size) + if @is_plain() { 1 } else { 3 }
    }
  }

  claim every blamed: Cause {
    if @has_hunch_failed()
        and @hunch_subset() is some(first)
        and blamed.is_below(@items.size)
        and blamed.explains(@history()) {
      result.trials <= 1 + most_cause_trials(first.size)
    }
  }

  Progress {
    total: @items.size,
    remaining: @narrowing.search.current().size,
    trials: @narrowing.trials(),
    unresolved: @narrowing.unresolved_trials(),
  }
}

// The proposal as positions in `items`, for items that can't be copied or are too large to.
pub fn Minimiser.proposal_positions(self) -> List<Size>? {
  claim (result is none) == @is_finished()
  claim if result is some(subset) { is_in_order(subset, @items.size) }

  // It has all the kept changes, and everything that its changes need.
  claim if result is some(subset) { has_what_it_needs(subset, @ties().needs, @ties().kept) }

  // It only has items of the current set, and not all of them, so it's never the full list.
  claim if result is some(subset) {
    subset.size < @current_positions().size
      and subset.size < @items.size
      and every position in subset { @current_positions().has(position) }
  }

  // No subset is proposed twice.
  claim if result is some(subset) {
    every trial in @history() { trial.subset != subset }
  }

  // A hunch comes first, and once it has failed, nothing outside it is proposed.
  claim if @hunch_subset() is some(first) and @history().size == 0 {
    result is some(subset) and subset == first
  }

  claim if @has_hunch_failed() and @hunch_subset() is some(first) and result is some(subset) {
    is_inside(subset, first)
  }

  @narrowing.proposal()
}

// The current set as positions in `items`.
pub fn Minimiser.current_positions(self) -> [Size] {
  claim is_in_order(result, @items.size)
  claim has_what_it_needs(result, @ties().needs, @ties().kept)

  // It's the full list, or a subset that was reported to fail.
  claim is_full_list(result, @items.size)
    or any trial in @history() { trial.subset == result and trial.verdict is :failed }

  // No failure is wasted: nothing smaller has been reported to fail.
  claim every trial in @history() {
    if trial.verdict is :failed { result.size <= trial.subset.size }
  }

  // It has nothing from outside a hunch that failed.
  claim if @has_hunch_failed() and @hunch_subset() is some(first) { is_inside(result, first) }

  @narrowing.search.current()
}

// The changes in the current set's free groups, as positions in `items`.
pub fn Minimiser.free_positions(self) -> List<Size> {
  spec positions = @current_positions()

  claim is_in_order(result, @items.size)
  claim every at in 0..@items.size {
    result.has(at) == (positions.has(at) and @ties().is_free(at, positions))
  }

  @narrowing.search.free()
}

fn pick<T: Copy>(items: [T], positions: [Size]) -> List<T> {
  proved require every position in positions { position < items.size }

  // The `proved require` only covers the item types that were checked, and an importer may use any.
  positions.map(
    position => items.get(position) else panic("a search only holds its items' positions")
  )
}

// The rest of this file defines terms for the claims, which an importer's claims can use too.

// A proposal's positions, and the verdict that was reported for it.
pub type Trial = trials.Trial

// Every proposal that has had a verdict, oldest first.
pub spec fn Minimiser.history(self) -> [Trial] { @narrowing.history }

// The needs and the kept positions, and the groups that were found for them.
pub type Ties = ties.Ties

pub spec fn Minimiser.ties(self) -> Ties { @narrowing.search.ties() }

// The suspects, the kept changes and all that those need, or none if it's as if there were no
// hunch.
pub spec fn Minimiser.hunch_subset(self) -> [Size]? { @narrowing.subset() }

// This is only here for importers' claims. New claims use `hunch_subset`.
pub spec fn Minimiser.hunch(self) -> [Size] { @hunch_subset() else [] }

// There's a hunch, and the first verdict was `:failed`.
pub spec fn Minimiser.has_hunch_failed(self) -> Bool { @narrowing.has_failed() }

// No change is kept, or needs another. So each is a free group by itself.
pub spec fn Minimiser.is_plain(self) -> Bool { @narrowing.search is :plain(_) }

// The subset is the items at these positions.
pub spec fn is_picked<T: Exact>(subset: [T], items: [T], positions: [Size]) -> Bool {
  subset.size == positions.size and every at, position in positions {
    position < items.size and identical(subset[at], items[position])
  }
}
