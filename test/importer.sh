#!/bin/sh
# Generic code is checked again for each importer's own types and judges, and the package's checks
# only cover the ones that it uses itself. So this proves and builds a program that uses others, and
# runs it on a large list.
set -eu

package=$PWD
work=$(mktemp -d)
trap 'rm -rf "$work"' EXIT

stet new "$work/importer" tool empty
cd "$work/importer"
stet add "$package" local/minimiser

cat >src/main.stet <<'END'
import local/minimiser { Minimiser, Need, NoSuchPosition, Progress, Verdict, minimise, minimise_with_needs }

data Patch { file: Text, weight: F64 }
unique type Fixture { is_broken: Bool }
data OutOfTime {}

fn fails_if(condition: Bool) -> Verdict {
  if condition { :failed } else { :passed }
}

// This judge uses a port, and can fail.
fn narrow_patches(max_trials: Int) -> Text {
  patches = List.filled_by(4, at => Patch { file: "f{at}", weight: F64(at) })
  var trials = 0
  left = minimise(patches, subset => {
    if trials == max_trials { fail OutOfTime {} }
    trials += 1
    Log.line("trying {subset.size} patches")
    fails_if(subset.any(patch => patch.weight == 2.0))
  }) catch _ { return "out of time" }

  left.map(patch => patch.file).join(" ")
}

// The items are borrowed, and the judge runs a search of its own.
fn narrow_lines(text: Str) -> Text {
  left = minimise(text.lines(), lines => {
    words = lines.flat_map(line => line.words().list())
    fails_if(minimise(words, subset => fails_if(subset.has("crash"))).has("crash"))
  })

  left.join(" / ")
}

fn narrow_fixtures() -> List<Size> {
  var search = Minimiser.new(List.filled_by(6, at => Fixture { is_broken: at == 4 }))
  while not search.is_finished() {
    positions = search.proposal_positions() else panic("it hasn't finished")
    search.report(fails_if(positions.any(at => search.items[at].is_broken)))
  }

  search.current_positions()
}

fn narrow_a_million(culprit: Int) -> (List<Int>, Progress) {
  var search = Minimiser.new(List.filled_by(1_000_000, item => item))
  while search.proposal() is some(subset) { search.report(fails_if(subset.has(culprit))) }
  (search.current(), search.progress())
}

fn narrow_a_million_by_hunch(culprit: Int, hunch: [Int]) -> Text {
  var search = Minimiser.with_needs(List<Int>.filled_by(1_000_000, item => item), [], [], hunch)
  while search.proposal() is some(subset) { search.report(fails_if(subset.has(culprit))) }
  "{search.current()}: {search.progress()}"
}

// The caller can tell a position that's refused from its judge's own failure.
fn narrow_tied_patches(need: Need, max_trials: Int) -> Text {
  patches = List.filled_by(4, at => Patch { file: "f{at}", weight: F64(at) })
  var trials = 0
  left = minimise_with_needs(patches, subset => {
    if trials == max_trials { fail OutOfTime {} }
    trials += 1
    fails_if(subset.any(patch => patch.weight == 2.0))
  }, needs: [need]) catch problem {
    return match problem {
      NoSuchPosition(refusal) => "{refusal}"
      OutOfTime(_) => "out of time"
    }
  }

  left.map(patch => patch.file).join(" ")
}

// Each change needs the next two in one direction, as far as there are any.
fn narrow_a_chain(direction: Int, culprit: Int, hunch: [Int] = []) -> Text {
  started = Clock.monotonic()
  changes = List<Int>.filled_by(100_000, change => change)
  needs = changes.flat_map(at => [(at, at + direction), (at, at + 2 * direction)])
  inside = needs.filter(need => 0 <= need.1 < changes.size)
  var search = Minimiser.with_needs(changes, inside, [], hunch)
  while search.proposal() is some(subset) { search.report(fails_if(subset.has(culprit))) }
  free = search.free()
  if Clock.monotonic() - started >= 10s { return "too slow" }
  "{free}: {search.progress()}"
}

fn main() {
  Console.print(narrow_patches(100))
  Console.print(narrow_patches(1))
  Console.print(narrow_lines("open it\nthen crash\nclose it"))
  Console.print("{narrow_fixtures()}")
  (left, progress) = narrow_a_million(999_999)
  Console.print("{left}: {progress}")
  Console.print(narrow_tied_patches((2, 3), 100))
  Console.print(narrow_tied_patches((2, 3), 1))
  Console.print(narrow_tied_patches((2, 4), 100))
  Console.print(narrow_a_chain(-1, 61_803))
  Console.print(narrow_a_chain(1, 3))
  Console.print(narrow_a_million_by_hunch(999_999, List<Int>.filled_by(8, at => 999_999 - at)))
  Console.print(narrow_a_million_by_hunch(999_999, List<Int>.filled_by(499_999, at => 2 * at)))
  Console.print(narrow_a_chain(-1, 61_803, hunch: [70_000]))
  Console.print(narrow_a_chain(-1, 61_803, hunch: [7]))
}
END

cat >expected <<'END'
f2
out of time
then crash
[4]
[999999]: 1 of 1000000 left after 41 trials
f2 f3
out of time
there's no position 4 in a list of size 4
[61803]: 61804 of 100000 left after 17 trials
[3]: 99997 of 100000 left after 17 trials
[999999]: 1 of 1000000 left after 8 trials
[999999]: 1 of 1000000 left after 42 trials
[61803]: 61804 of 100000 left after 17 trials
[61803]: 61804 of 100000 left after 18 trials
END

stet prove
stet build
tmp/main >printed
diff expected printed
