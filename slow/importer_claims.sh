#!/bin/sh
# An importer's own claims can use every term that minimiser.stet offers, including the methods of
# Ties. This proves a program that does, so that none of them changes its name or its meaning.
# Run it from the project's top.
set -eu

package=$PWD
work=$(mktemp -d)
trap 'rm -rf "$work"' EXIT

stet new "$work/importer" tool empty
cd "$work/importer"
stet add "$package" local/minimiser

cat >src/main.stet <<'END'
must only panic explicitly

import local/minimiser { Minimiser, Need, Ties, Trial, Verdict, is_picked, minimise, minimise_with_needs }

fn blame_7(subset: [Int]) -> Verdict {
  if subset.has(7) { :failed } else { :passed }
}

fn find_7(items: [Int]) -> List<Int> {
  claim if items.has(7) { result.has(7) }
  claim terminates

  minimise(items, subset => blame_7(subset))
}

fn find_7_under_header(items: [Int]) -> List<Int> {
  claim if succeeds { result.size >= 1 }

  minimise_with_needs(items, subset => blame_7(subset), kept: [0])
}

fn start_plain(take items: List<Int>) -> Minimiser<Int> {
  claim result.is_plain() and result.hunch().size == 0 and not result.has_hunch_failed()
  claim result.ties().is_hunch_for([], [])

  Minimiser.new(items)
}

fn start(take items: List<Int>, needs: [Need], kept: [Int], hunch: [Int]) -> Minimiser<Int> {
  claim if succeeds { result.ties().are_for(needs, kept) and result.history().size == 0 }
  claim if succeeds { result.ties().is_hunch_for(suspects: hunch, subset: result.hunch()) }
  claim if succeeds and hunch.is_empty() { result.hunch().size == 0 }
  claim if succeeds and result.hunch().size > 0 {
    result.ties().allows(result.hunch()) and result.ties().is_just_for_all(hunch, result.hunch())
  }

  Minimiser.with_needs(items, needs, kept, hunch)
}

fn next(search: Minimiser<Int>) -> List<Size>? {
  claim if search.hunch().size > 0 and search.history().size == 0 {
    result is some(subset) and subset == search.hunch()
  }

  claim if search.has_hunch_failed() and result is some(subset) {
    every position in subset { search.hunch().has(position) }
  }

  search.proposal_positions()
}

fn answer(edit search: Minimiser<Int>, verdict: Verdict) {
  require not search.is_finished()
  claim search.hunch() == (old search).hunch()
  claim (old search).proposal_positions() is some(subset)
    and search.history() == (old search).history() + [Trial { subset, verdict }]
  claim if (old search).history().size == 0 {
    search.has_hunch_failed() == (search.hunch().size > 0 and verdict is :failed)
  }

  search.report(verdict)
}

fn trials(search: Minimiser<Int>) -> Int {
  claim if search.hunch().size == 0 { result <= search.items.size * search.items.size }
  claim if search.has_hunch_failed() { result <= 1 + search.hunch().size * search.hunch().size }

  search.progress().trials
}

spec fn ties_of(search: Minimiser<Int>) -> Ties { search.ties() }

fn outcome(search: Minimiser<Int>) -> List<Int> {
  spec positions = search.current_positions()

  claim is_picked(result, search.items, positions)
  claim if search.is_finished() { ties_of(search).is_minimal(positions, search.history()) }
  claim if search.has_hunch_failed() { result.size <= search.hunch().size }

  search.current()
}

fn main() {
  Console.print("{find_7([6, 7])} {find_7_under_header([6, 7])}")
  var search = start([10, 20, 30], [(2, 1)], [], [2])
  while next(search) is some(subset) { answer(edit search, if subset.has(1) { :failed } else { :passed }) }
  Console.print("{outcome(search)} {trials(search)} {trials(start_plain([10]))}")
}
END

stet prove
