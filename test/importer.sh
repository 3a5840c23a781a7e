#!/bin/sh
# Generic code is checked again for each importer's own types and judges, and the package's checks
# only cover the ones that it uses itself. So this proves and builds a program that uses others, and
# runs it on a large list.
set -eu

package=$PWD
work=$(mktemp -d)
trap 'rm -rf "$work"' EXIT

stet new "$work/importer" tool empty
cd "$work/importer"
stet add "$package" local/minimiser

cat >src/main.stet <<'END'
import local/minimiser { Minimiser, Progress, Verdict, minimise }

data Patch { file: Text, weight: F64 }
unique type Fixture { is_broken: Bool }
data OutOfTime {}

fn fails_if(condition: Bool) -> Verdict {
  if condition { :failed } else { :passed }
}

// This judge uses a port, and can fail.
fn narrow_patches(max_trials: Int) -> Text {
  patches = List.filled_by(4, at => Patch { file: "f{at}", weight: F64(at) })
  var trials = 0
  left = minimise(patches, subset => {
    if trials == max_trials { fail OutOfTime {} }
    trials += 1
    Log.line("trying {subset.size} patches")
    fails_if(subset.any(patch => patch.weight == 2.0))
  }) catch _ { return "out of time" }

  left.map(patch => patch.file).join(" ")
}

// The items are borrowed, and the judge runs a search of its own.
fn narrow_lines(text: Str) -> Text {
  left = minimise(text.lines(), lines => {
    words = lines.flat_map(line => line.words().list())
    fails_if(minimise(words, kept => fails_if(kept.has("crash"))).has("crash"))
  })

  left.join(" / ")
}

fn narrow_fixtures() -> List<Size> {
  var search = Minimiser.new(List.filled_by(6, at => Fixture { is_broken: at == 4 }))
  while not search.is_finished() {
    positions = search.proposal_positions() else panic("it hasn't finished")
    search.report(fails_if(positions.any(at => search.items[at].is_broken)))
  }

  search.current_positions()
}

fn narrow_a_million(culprit: Int) -> (List<Int>, Progress) {
  var search = Minimiser.new(List.filled_by(1_000_000, item => item))
  while search.proposal() is some(subset) { search.report(fails_if(subset.has(culprit))) }
  (search.current(), search.progress())
}

fn main() {
  Console.print(narrow_patches(100))
  Console.print(narrow_patches(1))
  Console.print(narrow_lines("open it\nthen crash\nclose it"))
  Console.print("{narrow_fixtures()}")
  (left, progress) = narrow_a_million(999_999)
  Console.print("{left}: {progress}")
}
END

cat >expected <<'END'
f2
out of time
then crash
[4]
[999999]: 1 of 1000000 left after 41 trials
END

# The package's claims have to be provable without proofs/found, which `stet add` leaves behind.
stet prove deps
stet prove
stet build
tmp/main >printed
diff expected printed
