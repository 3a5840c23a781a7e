// Runs whichever of the two searches suits the list. With no needs and nothing kept, each subset is
// the current set without one range, so the plain search can do with far less time and memory.

import ./group_search { GroupSearch }
import ./groups { Groups, Need, NoSuchPosition }
import ./search { Search, Trial, Verdict }

pub type AnySearch = plain(Search) | grouped(GroupSearch)

pub fn AnySearch.new(size: Size, needs: [Need], kept: [Int]) -> AnySearch fails NoSuchPosition {
  // A change that needs itself is the same as one that needs nothing.
  if kept.is_empty() and needs.all(((needer, needed)) => needer == needed and 0 <= needer < size) {
    return :plain(Search.new(size))
  }

  :grouped(GroupSearch.new(Groups.find(size, needs, kept)))
}

pub fn AnySearch.is_finished(self) -> Bool {
  match self {
    :plain(search) => search.is_finished()
    :grouped(search) => search.is_finished()
  }
}

pub fn AnySearch.proposal(self) -> List<Size>? {
  match self {
    :plain(search) => search.proposal()
    :grouped(search) => search.proposal()
  }
}

pub fn AnySearch.report(edit self, verdict: Verdict) {
  require not @is_finished()

  match edit self {
    :plain(search) => search.report(verdict)
    :grouped(search) => search.report(verdict)
  }
}

pub fn AnySearch.current(self) -> [Size] {
  match self {
    :plain(search) => search.current
    :grouped(search) => search.current
  }
}

pub fn AnySearch.free(self) -> List<Size> {
  match self {
    :plain(search) => search.current
    :grouped(search) => search.free()
  }
}

pub fn AnySearch.trials(self) -> Int {
  match self {
    :plain(search) => search.trials
    :grouped(search) => search.trials
  }
}

pub fn AnySearch.unresolved_trials(self) -> Int {
  match self {
    :plain(search) => search.unresolved_trials
    :grouped(search) => search.unresolved_trials
  }
}

// The rest of this file defines terms for the claims.

pub spec fn AnySearch.total(self) -> Int {
  match self {
    :plain(search) => search.total
    :grouped(search) => search.total()
  }
}

pub spec fn AnySearch.history(self) -> [Trial] {
  match self {
    :plain(search) => search.history
    :grouped(search) => search.history
  }
}
