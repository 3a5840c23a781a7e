// Runs whichever of the two searches suits the list. With no needs and nothing kept, each subset is
// the current set without one range, so the plain search can do with far less time and memory.

part proofs/any_search

import ./cause { Cause, is_lone_culprit }
import ./given {
  Need, NoSuchPosition, are_all_inside, are_positions_inside, check_needs, check_positions,
  is_bad_position, is_outside,
}
import ./group_search { GroupSearch }
import ./groups { Groups }
import ./plain_search { PlainSearch }
import ./positions { is_full_list, is_in_order, sorted_set, sorted_set_below }
import ./ties { Ties, has_same_ties, has_what_it_needs }
import ./trial_limits { ceil_log2, most_cause_trials }
import ./trials { Trial, Verdict }

pub type AnySearch = plain(PlainSearch) | grouped(GroupSearch)

pub fn AnySearch.new(size: Size, needs: [Need], kept: [Int]) -> AnySearch fails NoSuchPosition {
  claim succeeds == are_all_inside(needs, kept, size)
  claim if fails problem { is_outside(problem, needs, kept, size) }
  claim if succeeds {
    result.total() == size
      and result.ties().are_for(needs, kept)
      and result.history().size == 0
      and is_full_list(result.current(), size)
      and result.start() == result.current()
  }

  check_needs(needs, size)
  check_positions(kept, size)

  // The search never sees how these were listed, so that can't affect what it proposes.
  real_needs = sorted_needs(needs)
  if real_needs.is_empty() and kept.is_empty() { return :plain(PlainSearch.new(size)) }
  :grouped(GroupSearch.new(Groups.find(size, real_needs, sorted_set(copy kept))))
}

// A change that needs itself is the same as one that needs nothing.
fn sorted_needs(needs: [Need]) -> List<Need> {
  sorted_set(needs.filter(((needer, needed)) => needer != needed))
}

// Returns the suspects, the kept changes and all that those need, in their original order.
pub fn AnySearch.subset_for(self, suspects: [Int]) -> List<Size> fails NoSuchPosition {
  claim succeeds == are_positions_inside(suspects, @total())
  claim if fails problem { is_bad_position(problem, suspects, @total()) }
  claim if succeeds { @ties().allows(result) and result.size <= @total() }
  claim if succeeds { @ties().is_just_for_all(suspects, result) }

  check_positions(suspects, @total())
  changes = sorted_set_below(suspects, @total())
  match self {
    :plain(_) => changes
    :grouped(search) => search.groups.with_all_needed(changes)
  }
}

// Before any trial, moves the start to a subset that's known to fail.
pub fn AnySearch.start_inside(edit self, subset: [Size]) {
  proved require @history().size == 0, @ties().allows(subset), subset.size <= @total()
  claim @start() == subset and @current() == subset and @history().size == 0
  claim @total() == (old self).total() and identical(@ties(), (old self).ties())
  claim (self is :plain(_)) == (old self is :plain(_))

  match edit self {
    :plain(search) => search = PlainSearch.inside(subset, search.total)
    :grouped(search) => search.start_inside(subset)
  }
}

pub fn AnySearch.is_finished(self) -> Bool {
  claim if result { @ties().is_minimal(@current(), @history()) }
  claim every culprit in @start() {
    if result and is_lone_culprit(@history(), culprit) { @ties().is_just_for(culprit, @current()) }
  }

  match self {
    :plain(search) => search.is_finished()
    :grouped(search) => search.is_finished()
  }
}

pub fn AnySearch.proposal(self) -> List<Size>? {
  claim (result is none) == @is_finished()
  claim if result is some(subset) {
    is_in_order(subset, @total())
      and has_what_it_needs(subset, @ties().needs, @ties().kept)
      and subset.size < @current().size
      and (every position in subset { @current().has(position) })
      and every trial in @history() { trial.subset != subset }
  }

  match self {
    :plain(search) => search.proposal()
    :grouped(search) => search.proposal()
  }
}

pub fn AnySearch.report(edit self, verdict: Verdict) {
  require not @is_finished()
  claim (old self).proposal() is some(subset)
    and @history() == (old self).history() + [Trial { subset, verdict }]
    and @current() == if verdict is :failed { subset } else { (old self).current() }
  claim @start() == (old self).start()
  claim @total() == (old self).total() and identical(@ties(), (old self).ties())
  claim (self is :plain(_)) == (old self is :plain(_))
  claim terminates

  match edit self {
    :plain(search) => search.report(verdict)
    :grouped(search) => search.report(verdict)
  }
}

pub fn AnySearch.total(self) -> Size {
  match self {
    :plain(search) => search.total
    :grouped(search) => search.groups.group_of.size
  }
}

pub fn AnySearch.current(self) -> [Size] {
  match self {
    :plain(search) => search.current
    :grouped(search) => search.current
  }
}

pub fn AnySearch.free(self) -> List<Size> {
  match self {
    :plain(search) => search.current
    :grouped(search) => search.free()
  }
}

pub fn AnySearch.trials(self) -> Int {
  claim result == @history().size and result <= @start().size * @start().size
  claim every culprit in @start() {
    if is_lone_culprit(@history(), culprit) { result <= 2 * ceil_log2(@start().size) + 3 }
  }

  claim every blamed: Cause {
    if blamed.is_possible(@history(), @start(), @total()) {
      result <= most_cause_trials(@start().size)
    }
  }

  match self {
    :plain(search) => search.trials
    :grouped(search) => search.trials
  }
}

pub fn AnySearch.unresolved_trials(self) -> Int {
  match self {
    :plain(search) => search.unresolved_trials
    :grouped(search) => search.unresolved_trials
  }
}

// The rest of this file defines terms for the claims.

pub spec fn AnySearch.start(self) -> [Size] {
  match self {
    :plain(search) => search.start
    :grouped(search) => search.start
  }
}

pub spec fn AnySearch.history(self) -> [Trial] {
  match self {
    :plain(search) => search.history
    :grouped(search) => search.history
  }
}

pub spec fn AnySearch.ties(self) -> Ties {
  match self {
    :plain(search) => Ties { needs: [], kept: [], group_of: range_list(0, search.total) }
    :grouped(search) => search.groups.ties()
  }
}
